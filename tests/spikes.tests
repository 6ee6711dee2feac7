// Freak spikes and dips, which mustn't come back.

import ./traffic { Service, day, hour, rush, week }

test "ordinary noise is hardly ever judged a freak" {
  var service = Service(noise: each(0.02, 0.1, 0.3), seed: each(1, 2))
  service.run_until(8 * week)
  expect service.verdicts[..week].all(verdict => verdict is :unjudged)
  expect service.verdicts[week..].count(verdict => verdict is not :ordinary) < week / 20
  expect service.verdicts[2 * week..].count(verdict => verdict is not :ordinary) <= 4
}

test "a spike or a dip leaves next week's forecast and band just as a gap would" {
  var service = Service.trained(noise: 0.03)
  service.run_until(4 * week + each(3 * hour, rush, 5 * day + 12 * hour))
  start = service.now
  length = each(1, 3 * hour, day - 1)
  times = each(0.0, 3.0, 1e12)

  var with_gap = copy service
  service.run_until(start + length, times)
  expect service.last_verdicts_are(length, if times > 1.0 { :spike } else { :dip })
  with_gap.now = service.now
  with_gap.rng = service.rng

  service.run_until(start + week - hour)
  with_gap.run_until(start + week - hour)
  for at in service.now..service.now + day by hour {
    expect service.forecast_at(at) == with_gap.forecast_at(at)
  }
}

test "a spike in the first two weeks is never forecast" {
  var service = Service(noise: 0.02)
  start = each(0, week) + day + 10 * hour
  service.run_until(start)
  service.run_until(start + hour, times: 10.0)

  // The two weeks disagree, and it takes another to tell which was the freak.
  service.run_until(2 * week + day + 10 * hour)
  expect service.forecast() fails :not_enough_history
}

test "a third week settles which of the first two had the spike" {
  var service = Service(noise: 0.02)
  service.run_until(week + day + 10 * hour)
  service.run_until(service.now + hour, times: 10.0)
  service.run_until(3 * week)
  service.track_until(4 * week, 1.0, percent: 5.0)
}
