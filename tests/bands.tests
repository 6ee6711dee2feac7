import ./traffic { Service, day, hour, rhythm, week }

// Runs for four weeks, and returns the share of hours that fell in their bands.
fn coverage(edit service: Service, load_at: fn(Int) -> F64) -> F64 {
  var inside = 0
  for _ in 0..4 * week / hour {
    forecast = service.forecast()
    var requests = 0
    for _ in 0..hour { requests += service.report(load_at(service.now)) }
    if forecast.low <= F64(requests) <= forecast.high { inside += 1 }
  }

  F64(inside) / F64(4 * week / hour)
}

fn Service.width(self, at: Int) -> F64 {
  forecast = @forecast_at(at)
  (forecast.high - forecast.low) / forecast.expected
}

test "about 95% of hours fall in the band, however noisy the service" {
  var service = Service.trained(noise: each(0.01, 0.1, 0.3), seed: each(1, 2))
  expect 0.92 <= coverage(edit service, rhythm) <= 0.98
}

test "the band suits both the nights and the days of a small service" {
  var service = Service(), arrivals = Service().rng
  small = List.filled_by(8 * week, at => {
    // Each of 400 users makes a request or doesn't, which comes to 2 a quarter at night.
    F64(List.filled_by(400, _ => arrivals.chance(rhythm(at) / 400_000.0)).count(came => came))
  })

  service.replay_until(4 * week, at => small[at])
  expect 0.92 <= coverage(edit service, at => small[at]) <= 0.98
}

test "the band widens with recent errors, and narrows once they're old" {
  var service = Service.trained(noise: 0.01)
  expect service.width(service.now) < 0.04
  service.noise = 0.08
  service.run_until(4 * week + 2 * day)
  expect service.width(service.now) > 0.1
  service.noise = 0.01
  service.run_until(6 * week + 3 * day)
  expect service.width(service.now) < 0.06
}

test "the band remembers errors for a week" {
  var service = Service.trained(noise: 0.01)
  service.noise = 0.08
  service.run_until(4 * week + 2 * day)
  service.noise = 0.01
  service.run_until(5 * week)
  expect service.width(service.now) > 0.1
}

test "the band widens in a gap" {
  service = Service.trained(noise: 0.05)
  expect service.width(service.now + 3 * day) > 1.8 * service.width(service.now)
}

test "there's no forecast until there are errors to draw a band from" {
  var service = Service()
  for start in [0, week] {
    service.now = start
    service.run_until(start + 12 * hour)
  }

  expect service.forecast_at(2 * week) fails :not_enough_history
}

test "quarters on two sides of a gap aren't scored as one hour" {
  // Every quarter is seen in at least two weeks, but no four in a row ever are.
  var service = Service()
  while service.now < 4 * week {
    missing = if service.now < 2 * week { 0 } else { 2 }
    if service.now % hour == missing {
      service.now += 1
    } else {
      service.run_until(service.now + 1)
    }
  }

  expect service.forecast() fails :not_enough_history

  // The first three quarters finish no hour.
  service.now += 1
  service.run_until(service.now + day + 2)
  expect service.forecast() fails :not_enough_history
  service.run_until(service.now + 1)
  expect service.expects(1.0, percent: 0.1)
}
