// A rise that lasts is followed, and then becomes the level.

import ./traffic {
  FewTimes, HugeTimes, LongHours, Service, TimeOfWeek, day, doubled_office, hour, is_within, rhythm,
  rhythm_of_hour, rush, time, week,
}

test "a rise is in the band at once, followed after two hours, and normal after a day" {
  var service = Service.trained()
  start = 4 * week + each(0, rush, 4 * day + 20 * hour)
  times = each(1.5, 3.0, 100.0)
  service.run_until(start)

  service.run_until(start + 1, times)
  expect service.expects(1.0, percent: 0.1)
  expect service.forecast().high > 0.99 * times * rhythm_of_hour(service.now)

  service.run_until(start + 2 * hour - 1, times)
  expect service.expects(1.0, percent: 0.1)
  service.run_until(start + 2 * hour, times)
  expect service.expects(times, percent: 0.1)

  service.run_until(start + day, times)
  expect service.last_verdicts_are(1, :new_normal)
  service.track_until(start + week + 2 * day, times, percent: 0.1)
  expect service.last_verdicts_are(week, :ordinary)
}

test "a rise of any size is accepted through noise" {
  var service = Service.trained(noise: each(0.03, 0.1))
  times = each(1.1, 1.25, 1.35, 1.5, 1.7, 2.0, 10.0)
  service.run_until(4 * week + day, times)

  // No day of the next two weeks is forecast more than 5% short, or 10% over.
  while service.now < 6 * week {
    var ratios = 0.0
    for _ in 0..24 {
      ratios += service.forecast().expected / (times * rhythm_of_hour(service.now))
      service.run_until(service.now + hour, times)
    }

    expect 0.95 < ratios / 24.0 < 1.1
  }
}

test "a surge that was accepted and then ends is gone by next week" {
  var service = Service.trained()
  service.run_until(4 * week + day + hour, times: each(3.0, 100.0))
  service.run_until(5 * week)
  service.track_until(6 * week, 1.0, percent: 0.1)
}

test "a gap doesn't count toward a rise's lasting" {
  var service = Service.trained()
  service.run_until(4 * week + 1, times: 5.0)
  service.now += 23 * hour
  service.run_until(service.now + hour, times: 5.0)
  expect service.expects(1.0, percent: 0.1)
}

test "a run goes on across a gap of under a day, and starts again after a longer one" {
  var service = Service.trained()
  service.run_until(4 * week + 2 * hour - 1, times: 5.0)
  gap = each(day - 1, day)
  service.now += gap
  service.run_until(service.now + 1, times: 5.0)
  expect service.expects(if gap < day { 5.0 } else { 1.0 }, percent: 0.1)
}

test "while a rise is followed, the band reaches down to the old load" {
  var service = Service.trained()
  service.run_until(4 * week + 3 * hour, times: 5.0)
  expect is_within(0.1, service.forecast().low, rhythm_of_hour(service.now))
}

test "the new level is the median of the day that earned it" {
  var service = Service.trained()
  service.run_until(4 * week + 13 * hour, times: 2.0)
  service.run_until(4 * week + day, times: 2.4)
  expect service.last_verdicts_are(1, :new_normal)
  expect service.expects(2.0, percent: 0.1)
}

test "a rise that's erratic at first is accepted once its last day has been steady" {
  var service = Service.trained()
  service.replay_until(4 * week + 2 * day, at => F64(10 + at % 3 * 40) * rhythm(at))
  expect service.last_verdicts_are(2 * day, :spike)
  service.run_until(4 * week + 3 * day, times: 3.0)
  expect service.verdicts.has(:new_normal)
  service.track_until(5 * week, 3.0, percent: 0.1)
  expect service.last_verdicts_are(4 * day, :ordinary)
}

test "a rise of any size multiplies every hour alike, whenever the service is closed" (
  drawn: LongHours,
  times: HugeTimes,
) {
  set_time_limit(120s)
  timetable = drawn.timetable()
  var service = Service()
  service.replay_until(3 * week, at => timetable.load(at))
  service.replay_until(4 * week, at => F64(times) * timetable.load(at))
  while service.now < 5 * week {
    wanted = F64(times) * timetable.load_of_hour(service.now)
    expect is_within(0.1, service.forecast().expected, wanted)
    service.replay_until(service.now + hour, at => F64(times) * timetable.load(at))
  }
}

test "a second rise is followed after two hours, and outlives the weekend if it goes on" {
  var service = Service()
  service.replay_until(time(6, :friday, 12), doubled_office)
  for now in [time(6, :friday, 14), time(7, :monday, 9)] {
    service.replay_until(now, at => 2.0 * doubled_office(at))
    expect service.expects_about(16_000.0)
  }
}

test "a second rise is followed, though the first has only just been learned" {
  var service = Service.trained()
  service.replay_until(6 * week, at => rhythm(at) + 22_000.0)
  service.replay_until(6 * week + 12 * hour, at => 3.0 * (rhythm(at) + 22_000.0))
  expect service.last_verdicts_are(12 * hour, :spike)
  expect is_within(1.0, service.forecast().expected, 3.0 * (rhythm_of_hour(service.now) + 88_000.0))
}

// What a service's load did for good, at the start of its fifth week.
type FirstChange =
  | none_at_all
  | launch
  | extra(Thousands)
  | busier_days(FewTimes)
  | multiplied(FewTimes)

type Thousands = Int where 5 <= it <= 100

fn changed(first: FirstChange, at: Int) -> F64 {
  if at < 4 * week {
    return if first is :launch { 0.0 } else { rhythm(at) }
  }

  match first {
    :none_at_all | :launch => rhythm(at)
    :extra(thousands) => rhythm(at) + F64(thousands * 1_000)
    :busier_days(times) => rhythm(at) + F64(times) * (rhythm(at) - 2_000.0)
    :multiplied(times) => F64(times) * rhythm(at)
  }
}

// Traffic that's some multiple of the usual load should be forecast to stay so. The rise starts
// just as the first change has been learned, which takes two weeks, or some time after.
test "whatever changed before it, a rise is in the band at once and followed after two hours" (
  first: FirstChange,
  offset: TimeOfWeek,
  drawn: FewTimes,
) {
  set_time_limit(120s)
  var service = Service()
  service.replay_until(6 * week + each(0, offset), at => changed(first, at))

  // No noise is measured before a launch, so on its first ordinary day a doubling is no spike.
  is_noise_unknown = first is :launch and 6 * week < service.now < 6 * week + day
  times = if is_noise_unknown { max(drawn, 3) } else { drawn }

  usual = List.filled_by(4 * hour, ahead => service.usual(service.now + ahead))
  for done in 1..=3 * hour {
    _ = service.report(F64(times) * usual[done - 1])
    lasting = F64(times) * usual[done..done + hour].sum()

    // A rise is only projected to add four times what it has so far, which a rush can outrun.
    if usual[done..done + hour].any(load => load > 4.0 * usual[done - 1]) { continue }
    expect service.forecast().high > 0.95 * lasting
    if done >= 2 * hour { expect is_within(5.0, service.forecast().expected, lasting) }
  }
}

test "a doubling that's ordinary, since a launch's noise isn't known yet, is followed within hours" {
  var service = Service()
  service.replay_until(6 * week + 1, at => changed(:launch, at))
  service.run_until(6 * week + rush, times: 2.0)
  while service.now < 8 * week {
    expect service.forecast().expected > 0.8 * 2.0 * rhythm_of_hour(service.now)
    service.run_until(service.now + hour, times: 2.0)
  }
}
