// Freak spikes and dips, which mustn't come back.

import ./traffic { Service, day, hour, is_within, rush, time, watched, week }

test "ordinary noise is hardly ever judged a freak" {
  var service = Service(noise: each(0.02, 0.1, 0.3), seed: each(1, 2))
  service.run_until(8 * week)
  expect service.verdicts[..week].all(verdict => verdict is :unjudged)
  expect service.verdicts[week..].count(verdict => verdict is not :ordinary) < week / 20
  expect service.verdicts[2 * week..].count(verdict => verdict is not :ordinary) <= 4
}

test "a spike or a dip leaves next week's forecast and band just as a gap would" {
  var service = Service.trained(noise: 0.03)
  service.run_until(4 * week + each(3 * hour, rush, 5 * day + 12 * hour))
  start = service.now
  length = each(1, 3 * hour, day - 1)
  times = each(0.0, 3.0, 1e12)

  var with_gap = copy service
  service.run_until(start + length, times)
  expect service.last_verdicts_are(length, if times > 1.0 { :spike } else { :dip })
  with_gap.now = service.now
  with_gap.rng = service.rng

  service.run_until(start + week - hour)
  with_gap.run_until(start + week - hour)
  for at in service.now..service.now + day by hour {
    expect service.forecast_at(at) == with_gap.forecast_at(at)
  }
}

test "a spike in the first two weeks is never forecast" {
  var service = Service(noise: 0.02)
  start = each(0, week) + day + 10 * hour
  service.run_until(start)
  service.run_until(start + hour, times: 10.0)

  // The two weeks disagree, and it takes another to tell which was the freak.
  service.run_until(2 * week + day + 10 * hour)
  expect service.forecast() fails :not_enough_history
}

test "a third week settles which of the first two had the spike" {
  var service = Service(noise: 0.02)
  service.run_until(week + day + 10 * hour)
  service.run_until(service.now + hour, times: 10.0)
  service.run_until(3 * week)
  service.track_until(4 * week, 1.0, percent: 5.0)
}

test "a surge that was followed is dropped as soon as it ends" {
  var service = Service.trained()
  service.run_until(4 * week + 6 * hour, times: 5.0)
  service.run_until(service.now + 1)
  service.track_until(5 * week + day, 1.0, percent: 0.1)
}

test "a surge that's cut off by a gap isn't next week's forecast" {
  var service = Service.trained()
  service.run_until(4 * week + 6 * hour, times: 5.0)
  service.now = 5 * week
  service.track_until(5 * week + day, 1.0, percent: 0.1)
}

test "a surge ends at an ordinary quarter as busy as its own, however slight it was" {
  var service = Service()
  service.replay_until(4 * week, _ => 1_000.0)

  // It tails off until the next quarter of it wouldn't have stood out.
  service.replay_until(service.now + 2 * hour, _ => 2_000.0)
  service.replay_until(service.now + 2 * hour, _ => 1_300.0)
  expect service.last_verdicts_are(4 * hour, :spike)
  service.replay_until(service.now + 1, _ => 1_000.0)
  expect is_within(0.1, service.forecast().expected, 4_000.0)
}

test "a freak that lasts all Friday is in neither Monday's forecast nor its band" {
  var service = Service()
  service.work_until(time(6, :friday))
  service.work_until(time(6, :saturday), times: 20.0)
  service.work_until(time(7, :monday, 9))
  expect service.expects_about(4_000.0)
  expect is_within(5.0, service.forecast().high, 4_000.0)
}

test "a freak that lasts until closing doesn't outlive a quiet weekend" {
  var service = Service()
  service.replay_until(time(6, :friday, 15), watched)
  service.replay_until(time(6, :friday, 17), _ => 20_000.0)
  for now in [time(7, :monday, 9), time(7, :friday, 15)] {
    service.replay_until(now, watched)
    expect service.expects_band(4_000.0, 4_000.0)
  }
}

test "a freak that lasts until closing in midweek is only expected until an ordinary quarter" {
  var service = Service()
  service.replay_until(time(6, :tuesday, 15), watched)
  service.replay_until(time(6, :tuesday, 17), _ => 20_000.0)
  service.replay_until(time(6, :wednesday, 9), watched)
  expect service.expects_band(4_000.0, 80_000.0)
  for now in [time(6, :wednesday, 9) + 1, time(7, :tuesday, 15)] {
    service.replay_until(now, watched)
    expect service.expects_band(4_000.0, 4_000.0)
  }
}
