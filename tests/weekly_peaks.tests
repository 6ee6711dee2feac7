// Peaks and dips that come back each week, and so belong in the pattern.

import ./traffic { Service, day, event, hour, rhythm, rhythm_of_hour, time, wednesday_noon, week }

test "a peak that comes two weeks running is expected in the third" {
  var service = Service.trained()
  service.run_week(3.0)
  expect service.expects_at_noon(1.0)
  service.run_week(3.0)
  expect service.expects_at_noon(3.0)
  expect service.verdicts.count(verdict => verdict is :new_normal) == hour
  service.track_until(6 * week + wednesday_noon - hour, 1.0, percent: 0.1)
}

test "a spike on top of a new weekly peak is left out" {
  var service = Service.trained()
  for times in each([3.0, 500.0], [500.0, 3.0]) { service.run_week(times) }
  expect service.expects_at_noon(3.0)
}

test "spikes with an ordinary week between them stay freaks" {
  var service = Service.trained()
  for times in [3.0, 1.0, 3.0] { service.run_week(times) }
  expect service.expects_at_noon(1.0)
}

test "two holidays running don't lower the pattern, but a third week does" {
  var service = Service.trained()
  service.run_week(0.2)
  service.run_week(0.2)
  expect service.expects_at_noon(1.0)
  service.run_week(0.2)
  expect service.expects_at_noon(0.2)
}

test "a weekly dip is learned at its mildest" {
  var service = Service.trained()
  for times in each([0.5, 0.0, 0.2], [0.0, 0.5, 0.2], [0.2, 0.0, 0.5]) { service.run_week(times) }
  expect service.expects_at_noon(0.5)
}

test "a spike and a dip a week apart are both freaks" {
  var service = Service.trained()
  for times in each([0.2, 3.0], [3.0, 0.2], [0.2, 0.2, 3.0], [0.2, 3.0, 0.2]) {
    service.run_week(times)
  }

  expect service.expects_at_noon(1.0)
}

test "weeks running skip a week in which that time wasn't measured" {
  var service = Service.trained()
  service.run_week(3.0)
  service.run_until(5 * week + wednesday_noon)
  service.now += hour
  service.run_until(6 * week)
  service.run_week(3.0)
  expect service.expects_at_noon(3.0)
}

test "a spike in the very first week is outvoted, and never forecast" {
  var service = Service()
  for times in [10.0, 1.0, 1.0] {
    service.run_week(times)
    expect service.forecast_at(service.now + wednesday_noon) fails :not_enough_history
  }

  service.run_week(1.0)
  expect service.expects_at_noon(1.0)
}

test "a service that had no traffic learns the rhythm that it launches with" {
  var service = Service()
  service.run_until(3 * week, times: 0.0)
  service.run_until(5 * week)
  service.track_until(6 * week, 1.0, percent: 5.0)
}

test "a constant extra load is followed meanwhile, and then learned" {
  var service = Service.trained(noise: 0.05)
  extra = each(1_000.0, 5_000.0, 50_000.0)

  // This is the mean error that's allowed in each week, as a share of the load.
  for allowed in [0.2, 0.2, 0.07, 0.04] {
    var errors = 0.0
    for _ in 0..week / hour {
      errors += (
        service.forecast().expected / (rhythm_of_hour(service.now) + 4.0 * extra) - 1.0
      ).abs()
      service.replay_until(service.now + hour, at => rhythm(at) + extra)
    }

    expect errors / F64(week / hour) < allowed
  }
}

test "days that change every week are learned, though they look like a new level at first" {
  var service = Service.trained()
  days = each(1..=6)
  times = each(0.3, 3.0)
  for start in 4 * week..10 * week by week {
    if start < 8 * week {
      service.run_until(start + days * day, times)
      service.run_until(start + week)
    } else {
      service.track_until(start + days * day - hour, times, percent: 1.0)
      service.run_until(start + days * day, times)
      service.track_until(start + week - hour, 1.0, percent: 1.0)
      service.run_until(start + week)
    }
  }
}

test "freaks on each side of a long event are taken for a weekly peak, for three weeks" {
  has_event = each(true, false)
  var service = Service()
  if has_event {
    service.forecaster.announce(event(time(6, :monday), time(9, :monday), 1.0))
  }

  for number in [5, 9] {
    service.work_until(time(number, :tuesday, 10))
    _ = service.report(20_000.0)
  }

  for number in 10..=13 {
    service.work_until(time(number, :tuesday, 10))
    expect service.expects_about(if has_event and number < 13 { 23_000.0 } else { 4_000.0 })
  }
}
