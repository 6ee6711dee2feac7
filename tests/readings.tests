// Readings that don't line up with the quarter hours, as a daemon's scrapes don't.

import ../forecaster { Forecaster, Judgment }
import ../model/meter { Reading }
import ./traffic { Service, hour, is_within, moment, rhythm, rhythm_of_hour, rush, week }

// Reports a request each millisecond, in readings of one length.
fn scrape(
  edit forecaster: Forecaster,
  from: Moment,
  until: Moment,
  length: Duration,
) -> List<Judgment> {
  var judgments = List<Judgment>(), start = from
  while start < until {
    end = min(start + length, until)
    judgments.append(forecaster.observe(Reading { start, end, requests: (end - start).ms() }, end))
    start = end
  }

  judgments
}

test "a quarter's load doesn't depend on how long the readings are" {
  var forecaster = Service().forecaster
  length = each(250ms, 1s, 17s, 1m, 119s, 7m, 16m, 1h)
  judgments = scrape(edit forecaster, moment(0) + 3m, moment(2 * hour), length)
  expect judgments.map(each => each.start) == List.filled_by(2 * hour, moment)
  expect judgments.all(each => is_within(1e-6, each.requests, 900_000.0))
}

test "the rhythm is learned from a reading each minute" {
  var forecaster = Service().forecaster
  for minute in 0..2 * week * 15 {
    start = moment(0) + minute * 1m
    requests = (rhythm(minute / 15) / 15.0).round().to_int_clamped()
    _ = forecaster.observe(Reading { start, end: start + 1m, requests }, start + 1m)
  }

  expect is_within(0.1, forecaster.forecast(moment(2 * week + rush)).expected, rhythm_of_hour(rush))
}

test "a reading that finishes an ordinary quarter and a spike only teaches the first" {
  var service = Service.trained(noise: 0.03)
  service.run_until(4 * week + rush - 1)
  start = moment(service.now)
  usual = Reading {
    start,
    end: start + 10m,
    requests: (rhythm(service.now) * 0.7).to_int_clamped(),
  }

  expect service.forecaster.observe(usual, usual.end) == []

  var with_gap = copy service
  spike = Reading { start: start + 15m, end: start + 30m, requests: 1_000_000 }
  expect service.forecaster.observe(spike, spike.end).map(each => each.verdict)
    == [:ordinary, :spike]

  service.now += 2
  with_gap.now += 2
  while service.now < 5 * week + rush {
    service.run_until(service.now + 1)
    with_gap.run_until(with_gap.now + 1)
    expect service.forecast() == with_gap.forecast()
  }
}
