// Changes that come back each week, and so belong in the pattern.

import ./traffic {
  FewTimes, Service, TimeOfWeek, day, hour, is_within, rhythm, rhythm_of_hour, rush, wednesday_noon,
  week,
}

test "a peak that comes two weeks running is expected in the third" {
  var service = Service.trained()
  service.run_week(3.0)
  expect service.expects_at_noon(1.0)
  service.run_week(3.0)
  expect service.expects_at_noon(3.0)
  expect service.verdicts.count(verdict => verdict is :new_normal) == hour
  service.track_until(6 * week + wednesday_noon - hour, 1.0, percent: 0.1)
}

test "a spike on top of a new weekly peak is left out" {
  var service = Service.trained()
  for times in each([3.0, 500.0], [500.0, 3.0]) { service.run_week(times) }
  expect service.expects_at_noon(3.0)
}

test "spikes with an ordinary week between them stay freaks" {
  var service = Service.trained()
  for times in [3.0, 1.0, 3.0] { service.run_week(times) }
  expect service.expects_at_noon(1.0)
}

test "two holidays running don't lower the pattern, but a third week does" {
  var service = Service.trained()
  service.run_week(0.2)
  service.run_week(0.2)
  expect service.expects_at_noon(1.0)
  service.run_week(0.2)
  expect service.expects_at_noon(0.2)
}

test "a weekly dip is learned at its mildest" {
  var service = Service.trained()
  for times in each([0.5, 0.0, 0.2], [0.0, 0.5, 0.2], [0.2, 0.0, 0.5]) { service.run_week(times) }
  expect service.expects_at_noon(0.5)
}

test "a spike and a dip a week apart are both freaks" {
  var service = Service.trained()
  for times in each([0.2, 3.0], [3.0, 0.2], [0.2, 0.2, 3.0], [0.2, 3.0, 0.2]) {
    service.run_week(times)
  }

  expect service.expects_at_noon(1.0)
}

test "weeks running skip a week in which that time wasn't measured" {
  var service = Service.trained()
  service.run_week(3.0)
  service.run_until(5 * week + wednesday_noon)
  service.now += hour
  service.run_until(6 * week)
  service.run_week(3.0)
  expect service.expects_at_noon(3.0)
}

test "a spike in the very first week is outvoted, and never forecast" {
  var service = Service()
  for times in [10.0, 1.0, 1.0] {
    service.run_week(times)
    expect service.forecast_at(service.now + wednesday_noon) fails :not_enough_history
  }

  service.run_week(1.0)
  expect service.expects_at_noon(1.0)
}

test "a service that had no traffic learns the rhythm that it launches with" {
  var service = Service()
  service.run_until(3 * week, times: 0.0)
  service.run_until(5 * week)
  service.track_until(6 * week, 1.0, percent: 5.0)
}

test "a constant extra load is followed meanwhile, and then learned" {
  var service = Service.trained(noise: 0.05)
  extra = each(1_000.0, 5_000.0, 50_000.0)

  // This is the mean error that's allowed in each week, as a share of the load.
  for allowed in [0.2, 0.2, 0.07, 0.04] {
    var errors = 0.0
    for _ in 0..week / hour {
      errors += (
        service.forecast().expected / (rhythm_of_hour(service.now) + 4.0 * extra) - 1.0
      ).abs()
      service.replay_until(service.now + hour, at => rhythm(at) + extra)
    }

    expect errors / F64(week / hour) < allowed
  }
}

test "days that change every week are learned, though they look like a new level at first" {
  var service = Service.trained()
  days = each(1..=6)
  times = each(0.3, 3.0)
  for start in 4 * week..10 * week by week {
    if start < 8 * week {
      service.run_until(start + days * day, times)
      service.run_until(start + week)
    } else {
      service.track_until(start + days * day - hour, times, percent: 1.0)
      service.run_until(start + days * day, times)
      service.track_until(start + week - hour, 1.0, percent: 1.0)
      service.run_until(start + week)
    }
  }
}

test "a second rise is followed, though the first has only just been learned" {
  var service = Service.trained()
  service.replay_until(6 * week, at => rhythm(at) + 22_000.0)
  service.replay_until(6 * week + 12 * hour, at => 3.0 * (rhythm(at) + 22_000.0))
  expect service.last_verdicts_are(12 * hour, :spike)
  expect is_within(1.0, service.forecast().expected, 3.0 * (rhythm_of_hour(service.now) + 88_000.0))
}

// What a service's load did for good, at the start of its fifth week.
type FirstChange =
  | none_at_all
  | launch
  | extra(Thousands)
  | busier_days(FewTimes)
  | multiplied(FewTimes)

type Thousands = Int where 5 <= it <= 100

fn changed(first: FirstChange, at: Int) -> F64 {
  if at < 4 * week {
    return if first is :launch { 0.0 } else { rhythm(at) }
  }

  match first {
    :none_at_all | :launch => rhythm(at)
    :extra(thousands) => rhythm(at) + F64(thousands * 1_000)
    :busier_days(times) => rhythm(at) + F64(times) * (rhythm(at) - 2_000.0)
    :multiplied(times) => F64(times) * rhythm(at)
  }
}

// Traffic that's some multiple of the usual load should be forecast to stay so. The rise starts
// just as the first change has been learned, which takes two weeks, or some time after.
test "whatever changed before it, a rise is in the band at once and followed after two hours" (
  first: FirstChange,
  offset: TimeOfWeek,
  drawn: FewTimes,
) {
  set_time_limit(120s)
  var service = Service()
  service.replay_until(6 * week + each(0, offset), at => changed(first, at))

  // No noise is measured before a launch, so on its first ordinary day a doubling is no spike.
  is_noise_unknown = first is :launch and 6 * week < service.now < 6 * week + day
  times = if is_noise_unknown { max(drawn, 3) } else { drawn }

  usual = List.filled_by(4 * hour, ahead => service.usual(service.now + ahead))
  for done in 1..=3 * hour {
    _ = service.report(F64(times) * usual[done - 1])
    lasting = F64(times) * usual[done..done + hour].sum()

    // A rise is only projected to add four times what it has so far, which a rush can outrun.
    if usual[done..done + hour].any(load => load > 4.0 * usual[done - 1]) { continue }
    expect service.forecast().high > 0.95 * lasting
    if done >= 2 * hour { expect is_within(5.0, service.forecast().expected, lasting) }
  }
}

test "a doubling that's ordinary, since a launch's noise isn't known yet, is followed within hours" {
  var service = Service()
  service.replay_until(6 * week + 1, at => changed(:launch, at))
  service.run_until(6 * week + rush, times: 2.0)
  while service.now < 8 * week {
    expect service.forecast().expected > 0.8 * 2.0 * rhythm_of_hour(service.now)
    service.run_until(service.now + hour, times: 2.0)
  }
}
