// A fall takes longer to believe than a rise.

import ./traffic { Service, day, event, hour, is_within, rhythm_of_hour, time, week, weekdays }

test "a fall only lowers the band, until it has lasted two days" {
  var service = Service.trained()
  service.run_until(4 * week + 2 * day - 1, times: 0.4)
  expect service.expects(1.0, percent: 0.1)
  expect is_within(0.1, service.forecast().low, 0.4 * rhythm_of_hour(service.now))

  service.run_until(4 * week + 2 * day, times: 0.4)
  service.track_until(6 * week, 0.4, percent: 0.1)
}

test "the pattern survives three days of true zeros" {
  var service = Service.trained()
  service.run_until(4 * week + 3 * day, times: 0.0)
  service.run_until(service.now + 2 * hour)
  service.track_until(6 * week, 1.0, percent: 1.0)
}

test "a few requests are learned after a decline and half a year of none" {
  var service = Service()
  service.replay_until(10 * week, at => 1_000.0 * 0.8.pow(F64(at) / F64(week)))
  service.replay_until(36 * week, _ => 0.0)
  service.replay_until(44 * week, _ => 5.0)
  expect is_within(20.0, service.forecast().expected, 20.0)
}

test "a run of dips doesn't outlive the weekend" {
  var service = Service()
  service.work_until(time(6, :wednesday))
  service.work_until(time(7, :monday, 9), times: 0.4)
  expect is_within(5.0, service.forecast().low, 4_000.0)
}

test "an office's fall takes three weeks" {
  var service = Service()
  service.work_until(time(6, :monday))
  for number in 6..=9 {
    for weekday in weekdays {
      service.work_until(time(number, weekday, 9), times: 0.3)
      expect service.expects_about(if number < 9 { 4_000.0 } else { 1_200.0 })
    }
  }
}

test "a closure of three weeks costs two Mondays, unless it's announced" {
  is_announced = each(false, true)
  var service = Service()
  if is_announced {
    service.forecaster.announce(event(time(6, :monday), time(9, :monday), 0.0))
  }

  service.work_until(time(6, :monday))
  service.work_until(time(9, :monday), times: 0.0)
  for number in 9..=11 {
    service.work_until(time(number, :monday, 9))
    if is_announced or number == 11 {
      expect service.expects_about(4_000.0)
    } else {
      expect service.expects_band(0.0, 0.0)
    }
  }

  if is_announced { expect service.has_actual_factors([0.0]) }
}
