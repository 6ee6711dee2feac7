// The band is as wide as the recent errors of the hours that have traffic.

import ./traffic { Service, Timetable, day, hour, office, rhythm, time, week }

// Runs for four weeks, and returns the share of hours that fell in their bands.
fn coverage(edit service: Service, load_at: fn(Int) -> F64) -> F64 {
  var inside = 0
  for _ in 0..4 * week / hour {
    forecast = service.forecast()
    var requests = 0
    for _ in 0..hour { requests += service.report(load_at(service.now)) }
    if forecast.low <= F64(requests) <= forecast.high { inside += 1 }
  }

  F64(inside) / F64(4 * week / hour)
}

fn Service.width(self, at: Int) -> F64 {
  forecast = @forecast_at(at)
  (forecast.high - forecast.low) / forecast.expected
}

test "about 95% of hours fall in the band, however noisy the service" {
  var service = Service.trained(noise: each(0.01, 0.1, 0.3), seed: each(1, 2))
  expect 0.92 <= coverage(edit service, rhythm) <= 0.98
}

test "the band suits both the nights and the days of a small service" {
  var service = Service(), arrivals = Service().rng
  small = List.filled_by(8 * week, at => {
    // Each of 400 users makes a request or doesn't, which comes to 2 a quarter at night.
    F64(List.filled_by(400, _ => arrivals.chance(rhythm(at) / 400_000.0)).count(came => came))
  })

  service.replay_until(4 * week, at => small[at])
  expect 0.92 <= coverage(edit service, at => small[at]) <= 0.98
}

test "the band widens with recent errors, and narrows once they're old" {
  var service = Service.trained(noise: 0.01)
  expect service.width(service.now) < 0.04
  service.noise = 0.08
  service.run_until(4 * week + 2 * day)
  expect service.width(service.now) > 0.1
  service.noise = 0.01
  service.run_until(6 * week + 3 * day)
  expect service.width(service.now) < 0.06
}

test "the band remembers errors for a week" {
  var service = Service.trained(noise: 0.01)
  service.noise = 0.08
  service.run_until(4 * week + 2 * day)
  service.noise = 0.01
  service.run_until(5 * week)
  expect service.width(service.now) > 0.1
}

test "the band widens in a gap" {
  service = Service.trained(noise: 0.05)
  expect service.width(service.now + 3 * day) > 1.8 * service.width(service.now)
}

test "there's no forecast until there are errors to draw a band from" {
  var service = Service()
  for start in [0, week] {
    service.now = start
    service.run_until(start + 12 * hour)
  }

  expect service.forecast_at(2 * week) fails :not_enough_history
}

test "quarters on two sides of a gap aren't scored as one hour" {
  // Every quarter is seen in at least two weeks, but no four in a row ever are.
  var service = Service()
  while service.now < 4 * week {
    missing = if service.now < 2 * week { 0 } else { 2 }
    if service.now % hour == missing {
      service.now += 1
    } else {
      service.run_until(service.now + 1)
    }
  }

  expect service.forecast() fails :not_enough_history

  // The first three quarters finish no hour.
  service.now += 1
  service.run_until(service.now + day + 2)
  expect service.forecast() fails :not_enough_history
  service.run_until(service.now + 1)
  expect service.expects(1.0, percent: 0.1)
}

test "a noisy office's band holds about 95% of its open hours, and its noise isn't judged freaks" {
  var service = Service(seed: each(1..=5))
  _ = service.scatter_until(time(5, :monday), office)
  record = service.keep_record_until(time(15, :monday), office)
  expect 0.9 <= record.held <= 0.98
  expect record.above <= 0.05
  expect record.ordinary >= 0.99
}

test "however long a noisy service is closed, its band holds its open hours, which are ordinary" {
  set_time_limit(120s)
  timetable = Timetable { days: each(1, 3, 5, 7), hours: each(2, 4, 8, 16, 23), opens: 0 }
  var service = Service()
  _ = service.scatter_until(timetable.settled(spare_weeks: 0), at => timetable.load(at))

  // Hours overlap, so it takes hundreds of them to measure a share.
  weeks = 300.ceil_div(timetable.days * timetable.hours)
  record = service.keep_record_until(service.now + weeks * week, at => timetable.load(at))

  // The band also allows for hours that are partly open, which are the noisier ones.
  expect 0.9 <= record.held <= 0.99 and record.above <= 0.05
  expect record.ordinary >= 0.99
}

test "an office's band widens with recent errors, and narrows once they're old" {
  timetable = Timetable { days: 5, hours: 8, opens: 0 }
  var service = Service()
  service.replay_until(4 * week, at => timetable.load(at))
  service.noise = 0.08
  service.replay_until(4 * week + 2 * day, at => timetable.load(at))
  service.noise = 0.0
  service.replay_until(5 * week, at => timetable.load(at))
  expect service.width(service.now) > 0.1
  service.replay_until(6 * week, at => timetable.load(at))
  expect service.width(service.now) < 0.06
}

test "a week of empty hours, with all the open ones missed, leaves the band its width" {
  timetable = Timetable { days: each(1, 5), hours: each(2, 8), opens: 0 }
  var service = Service()
  _ = service.scatter_until(6 * week, at => timetable.load(at))
  while service.now < 8 * week {
    if timetable.load(service.now) == 0.0 { _ = service.report(0.0) } else { service.now += 1 }
  }

  expect service.width(service.now) > 0.3
}
