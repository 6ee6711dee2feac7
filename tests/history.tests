// Gaps in the metrics, and forecasts that there's too little history for.

import ./traffic {
  Service, Timetable, day, hour, is_within, moment, rhythm, rhythm_of_hour, rush, time, week,
}

test "there's no forecast for the first two weeks" {
  var service = Service(noise: 0.05)
  while service.now < 2 * week {
    expect service.forecast() fails :not_enough_history
    service.run_until(service.now + 1)
  }

  expect service.expects(1.0, percent: 10.0)
}

test "time that passes in a gap isn't history" {
  var service = Service()
  service.run_until(day)
  service.now = 3 * week
  service.run_until(3 * week + 2 * day)
  expect service.forecast() fails :not_enough_history
}

test "an hour is unknown until each of its quarters has been seen in two weeks" {
  var service = Service()
  service.run_until(rush)
  service.now += 1
  service.run_until(2 * week)
  expect service.forecast_at(2 * week + rush - 3) fails :not_enough_history
  expect service.forecast_at(2 * week + rush - 4).expected > 0.0
  expect service.forecast_at(2 * week + rush + 1).expected > 0.0

  service.run_until(3 * week)
  service.track_until(3 * week + day, 1.0, percent: 0.1)
}

test "the hour that comes twice when the clocks go back isn't two weeks" {
  var service = Service(zone_name: "Europe/London")
  repeated = 42 * week - day
  service.now = repeated
  service.run_until(repeated + 2 * week - 2 * hour)
  service.now = repeated + 2 * week
  expect service.forecast_at(repeated + 2 * week + hour).expected > 0.0

  service = Service(zone_name: "Europe/London")
  service.now = repeated - 2 * day
  service.run_until(repeated + week)
  expect service.forecast_at(repeated + week + hour) fails :not_enough_history
}

test "the week that's an hour short when the clocks go forward is still a week" {
  // London's clocks go forward 23 hours before week 12.
  var service = Service(zone_name: "Europe/London")
  service.now = 11 * week - day
  service.run_until(12 * week - 23 * hour)
  service.replay_until(13 * week, at => rhythm(at + hour))
  expect service.last_verdicts_are(week, :ordinary)
  expect is_within(0.1, service.forecast_at(13 * week + rush - hour).expected, rhythm_of_hour(rush))
}

test "a gap neither lowers the forecast nor shifts it" {
  var service = Service.trained()
  service.run_until(4 * week + each(0, rush + 1, 3 * day + 7))
  gap_end = service.now + each(1, 7, 5 * hour, 3 * day + 1, week + 13, 3 * week + 50)

  blind_end = min(gap_end, service.now + week)
  while service.now < blind_end {
    expect service.expects(1.0, percent: 0.1)
    service.now += 1
  }

  service.now = gap_end
  service.run_until(gap_end + 1)
  service.track_until(gap_end + 2 * week, 1.0, percent: 0.1)
}

test "after a week of silence there's no forecast, until readings come again" {
  var service = Service.trained()
  service.now += week
  expect service.forecast() fails :history_too_old
  service.run_until(service.now + 1)
  expect service.expects(1.0, percent: 0.1)
}

test "a week of silence ends the forecasts, even if a run of spikes or dips was open" {
  var service = Service.trained()
  times = each(0.0, 5.0)
  service.run_until(4 * week + each(1, 3 * hour), times)
  expect service.last_verdicts_are(1, if times > 1.0 { :spike } else { :dip })

  service.now += week - 1
  expect service.expects(1.0, percent: 0.1)
  service.now += 1
  expect service.forecast() fails :history_too_old
}

test "a pattern that hasn't been seen for five weeks is learned again" {
  var service = Service.trained()
  service.now = 9 * week
  service.run_until(11 * week - 1, times: 3.0)
  expect service.forecast_at(11 * week - 1) fails :not_enough_history
  service.run_until(11 * week, times: 3.0)
  service.track_until(12 * week, 3.0, percent: 0.1)
}

test "a time of the week is forgotten after five weeks unmeasured, though the rest is read" {
  var service = Service.trained()
  for start in 4 * week..8 * week by week {
    service.run_until(start + rush)
    service.now += 1
  }

  service.run_until(8 * week + rush)
  expect service.expects(1.0, percent: 0.1)
  service.now += 1
  service.run_until(9 * week + rush)
  expect service.forecast() fails :not_enough_history
}

test "a time of the week that's measured isn't forgotten, even if its load was a freak" {
  var service = Service.trained()
  service.run_until(4 * week + rush)
  service.now += 1
  for start in 5 * week..10 * week by week {
    service.run_until(start + rush)
    if start == 7 * week {
      service.run_until(service.now + 1, times: 9.0)
    } else {
      service.now += 1
    }
  }

  service.run_until(10 * week + rush)
  expect service.expects(1.0, percent: 0.1)
}

test "an hour that's over isn't forecast" {
  service = Service.trained()
  expect service.forecast_at(service.now - hour - 1) fails :hour_is_past
  expect service.forecaster.forecast(moment(service.now - hour) - 1us) fails :hour_is_past
  expect service.forecast_at(service.now - hour).expected > 0.0
}

const monday_mornings = Timetable { days: 1, hours: 2 }

test "a service that's seldom or never open is still forecast from the third week" {
  times = each(1.0, 0.0)
  var service = Service()
  service.replay_until(time(2, :monday, 9), at => monday_mornings.load(at, times))
  expect service.forecast() fails :not_enough_history
  service.replay_until(time(3, :monday, 9), at => monday_mornings.load(at, times))
  expect service.expects_about(times * 4_000.0)
}
