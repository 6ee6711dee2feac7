// Rises and falls that last, and what's forecast while it's too early to tell.

import ./traffic { Service, Timetable, day, hour, is_within, rhythm, rhythm_of_hour, rush, week }

test "a rise is in the band at once, followed after two hours, and normal after a day" {
  var service = Service.trained()
  start = 4 * week + each(0, rush, 4 * day + 20 * hour)
  times = each(1.5, 3.0, 100.0)
  service.run_until(start)

  service.run_until(start + 1, times)
  expect service.expects(1.0, percent: 0.1)
  expect service.forecast().high > 0.99 * times * rhythm_of_hour(service.now)

  service.run_until(start + 2 * hour - 1, times)
  expect service.expects(1.0, percent: 0.1)
  service.run_until(start + 2 * hour, times)
  expect service.expects(times, percent: 0.1)

  service.run_until(start + day, times)
  expect service.last_verdicts_are(1, :new_normal)
  service.track_until(start + week + 2 * day, times, percent: 0.1)
  expect service.last_verdicts_are(week, :ordinary)
}

test "a rise of any size is accepted through noise" {
  var service = Service.trained(noise: each(0.03, 0.1))
  times = each(1.1, 1.25, 1.35, 1.5, 1.7, 2.0, 10.0)
  service.run_until(4 * week + day, times)

  // No day of the next two weeks is forecast more than 5% short, or 10% over.
  while service.now < 6 * week {
    var ratios = 0.0
    for _ in 0..24 {
      ratios += service.forecast().expected / (times * rhythm_of_hour(service.now))
      service.run_until(service.now + hour, times)
    }

    expect 0.95 < ratios / 24.0 < 1.1
  }
}

test "a surge that was accepted and then ends is gone by next week" {
  var service = Service.trained()
  service.run_until(4 * week + day + hour, times: each(3.0, 100.0))
  service.run_until(5 * week)
  service.track_until(6 * week, 1.0, percent: 0.1)
}

test "a gap doesn't count toward a rise's lasting" {
  var service = Service.trained()
  service.run_until(4 * week + 1, times: 5.0)
  service.now += 23 * hour
  service.run_until(service.now + hour, times: 5.0)
  expect service.expects(1.0, percent: 0.1)
}

test "a run goes on across a gap of under a day, and starts again after a longer one" {
  var service = Service.trained()
  service.run_until(4 * week + 2 * hour - 1, times: 5.0)
  gap = each(day - 1, day)
  service.now += gap
  service.run_until(service.now + 1, times: 5.0)
  expect service.expects(if gap < day { 5.0 } else { 1.0 }, percent: 0.1)
}

test "while a rise is followed, the band reaches down to the old load" {
  var service = Service.trained()
  service.run_until(4 * week + 3 * hour, times: 5.0)
  expect is_within(0.1, service.forecast().low, rhythm_of_hour(service.now))
}

test "the new level is the median of the day that earned it" {
  var service = Service.trained()
  service.run_until(4 * week + 13 * hour, times: 2.0)
  service.run_until(4 * week + day, times: 2.4)
  expect service.last_verdicts_are(1, :new_normal)
  expect service.expects(2.0, percent: 0.1)
}

test "a rise that's erratic at first is accepted once its last day has been steady" {
  var service = Service.trained()
  service.replay_until(4 * week + 2 * day, at => F64(10 + at % 3 * 40) * rhythm(at))
  expect service.last_verdicts_are(2 * day, :spike)
  service.run_until(4 * week + 3 * day, times: 3.0)
  expect service.verdicts.has(:new_normal)
  service.track_until(5 * week, 3.0, percent: 0.1)
  expect service.last_verdicts_are(4 * day, :ordinary)
}

test "a few busy hours fade from the forecast, and aren't multiplied into a new level" {
  var service = Service.trained()
  service.run_until(4 * week + 10 * hour)
  service.run_until(4 * week + 14 * hour, times: 1.2)
  expect service.expects(1.2, percent: 3.0)
  later = service.now + 2 * day
  expect is_within(4.0, service.forecast_at(later).expected, rhythm_of_hour(later))

  service.run_until(service.now + day, times: 3.0)
  expect service.expects(3.0, percent: 1.0)
}

test "nights with no traffic don't interrupt a rise" {
  var service = Service()
  service.replay_until(4 * week, at => every_day.load(at))
  service.replay_until(4 * week + 3 * day, at => 2.0 * every_day.load(at))
  expect service.verdicts.has(:new_normal)
  expect is_within(0.1, service.forecast_at(5 * week + rush).expected, 8_000.0)
  expect service.forecast_at(5 * week).expected < 5.0
}

const every_day = Timetable { days: 7, hours: 8 }

test "a night at half its load hardly lowers the morning's forecast" {
  var service = Service()
  service.replay_until(4 * week, at => every_day.load(at) + 20.0)
  service.replay_until(4 * week + 9 * hour, _ => 10.0)
  expect is_within(5.0, service.forecast().expected, 4_080.0)
}

test "a crowd at a dead hour isn't multiplied into the morning" {
  var service = Service()
  service.replay_until(4 * week + 6 * hour, at => every_day.load(at))
  service.replay_until(4 * week + 9 * hour, _ => 100.0)
  expect 4_400.0 <= service.forecast().expected < 6_000.0
}

test "a fall only lowers the band, until it has lasted two days" {
  var service = Service.trained()
  service.run_until(4 * week + 2 * day - 1, times: 0.4)
  expect service.expects(1.0, percent: 0.1)
  expect is_within(0.1, service.forecast().low, 0.4 * rhythm_of_hour(service.now))

  service.run_until(4 * week + 2 * day, times: 0.4)
  service.track_until(6 * week, 0.4, percent: 0.1)
}

test "the pattern survives three days of true zeros" {
  var service = Service.trained()
  service.run_until(4 * week + 3 * day, times: 0.0)
  service.run_until(service.now + 2 * hour)
  service.track_until(6 * week, 1.0, percent: 1.0)
}

test "a large rise is accepted, though the nights have no traffic" {
  var service = Service()
  service.replay_until(4 * week, at => every_day.load(at))
  service.replay_until(5 * week + rush, at => 20.0 * every_day.load(at))
  expect is_within(0.1, service.forecast().expected, 80_000.0)
}

test "a weekend with no traffic doesn't undo a large rise" {
  var service = Service()
  service.replay_until(4 * week, at => no_weekends.load(at))
  service.replay_until(5 * week, at => 20.0 * no_weekends.load(at))
  expect service.expects(20.0, percent: 0.1)
}

const no_weekends = Timetable { days: 5, hours: 24, opens: 0, has_rhythm: true }

test "a few requests are learned after a decline and half a year of none" {
  var service = Service()
  service.replay_until(10 * week, at => 1_000.0 * 0.8.pow(F64(at) / F64(week)))
  service.replay_until(36 * week, _ => 0.0)
  service.replay_until(44 * week, _ => 5.0)
  expect is_within(20.0, service.forecast().expected, 20.0)
}
