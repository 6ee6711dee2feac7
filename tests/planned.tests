// An event's quarters are judged planned, and nothing is learned from them.

import ../model/meter { Reading }
import ./traffic { Service, day, event, hour, is_within, moment, office, shop, time }

const sale = event(time(6, :friday), time(7, :monday), 3.0)

test "a sale is judged planned, and isn't in the next Monday's forecast" {
  var service = Service.announcing([sale])
  service.replay_until(time(6, :friday), shop)
  service.replay_until(time(7, :monday), at => 3.0 * shop(at))
  expect service.last_verdicts_are(288, :planned)
  service.replay_until(time(7, :monday, 9), shop)
  expect service.verdicts.count(verdict => verdict is :planned) == 288
  expect service.expects_about(4_000.0)
  expect service.forecaster.events().is_empty()
}

test "an event's traffic makes no difference afterward, and it leaves just what a gap would" {
  (start, end) = (time(6, :tuesday, 9), time(6, :tuesday, 17))
  var gap = Service(noise: each(0.0, 0.1))
  gap.replay_until(start, shop)
  var busy = copy gap
  busy.forecaster.announce(event(start, end, 2.0))
  var quiet = copy busy
  busy.replay_until(end, at => 5.0 * shop(at))
  quiet.replay_until(end, shop)
  gap.now = end
  gap.rng = busy.rng
  for next in end + 1..=time(10, :monday) {
    expect busy.forecast() == quiet.forecast() and busy.forecast() == gap.forecast()
    busy.replay_until(next, shop)
    quiet.replay_until(next, shop)
    gap.replay_until(next, shop)
  }

  expect busy.verdicts == quiet.verdicts
  expect busy.verdicts.filter(verdict => verdict is not :planned) == gap.verdicts
}

test "a long holiday is only a silence if nothing is reported" {
  var service = Service.announcing([event(time(6, :monday), time(8, :monday), 0.4)])
  service.replay_until(time(6, :monday), shop)
  expect service.forecast_at(time(7, :friday, 9)) fails :history_too_old
  expect service.forecast_at(time(8, :monday)) fails :history_too_old
  service.replay_until(time(8, :monday), at => 0.4 * shop(at))
  expect service.expects_about(800.0)
}

test "two events a week apart aren't a weekly peak" {
  starts = [time(6, :tuesday, 10), time(7, :tuesday, 10)]
  var service = Service.announcing(starts.map(start => event(start, start + 2 * hour, 5.0)))
  for start in starts {
    service.replay_until(start, shop)
    service.replay_until(start + 2 * hour, at => 5.0 * shop(at))
  }

  service.replay_until(time(8, :tuesday, 10), shop)
  expect service.expects_about(4_000.0)
}

test "an event isn't one of the two weeks that a first forecast needs, even at a factor of 0" {
  var service = Service.announcing([event(time(2, :monday), time(2, :tuesday), 0.0)])
  service.replay_until(time(2, :monday), shop)
  service.replay_until(time(2, :monday, 9), _ => 0.0)
  expect service.forecast() fails :not_enough_history
  service.replay_until(time(2, :tuesday), _ => 0.0)
  service.replay_until(time(3, :monday, 9), shop)
  expect service.forecast() fails :not_enough_history
  for at in [time(3, :tuesday, 9), time(4, :monday, 9)] {
    service.replay_until(at, shop)
    expect service.expects_about(4_000.0)
  }
}

test "a time of the week lapses after five weeks of events" {
  weeks = each(4, 5)
  var service = Service()
  for number in 4..4 + weeks {
    service.forecaster.announce(event(time(number, :monday), time(number, :tuesday), 1.0))
  }

  service.replay_until(time(4 + weeks, :monday, 9), shop)
  if weeks == 4 {
    expect service.expects_about(4_000.0)
  } else {
    expect service.forecast() fails :not_enough_history
  }
}

test "cancelling a sale frees the rest of it" {
  var service = Service.announcing([sale])
  service.replay_until(time(6, :friday), shop)
  service.replay_until(time(6, :friday, 12), at => 3.0 * shop(at))
  service.forecaster.cancel(sale.start)
  expect service.expects_about(4_000.0)
  service.replay_until(service.now + 1, shop)
  expect service.verdicts.last_items(2) == [:planned, :ordinary]
  expect service.forecaster.cancel(sale.start) fails :unknown
}

test "a quarter is planned even if the reading that finishes it comes long after its event" {
  var forecaster = Service().forecaster
  _ = forecaster.observe(Reading { start: moment(0), end: moment(0) + 5m, requests: 9 }, moment(1))
  forecaster.announce(event(0, 1, 2.0))
  late = Reading { start: moment(day), end: moment(day + 1), requests: 9 }
  expect forecaster.observe(late, late.end).map(each => each.verdict) == [:planned, :unjudged]
}

// The shop's traffic has doubled for 32 hours by Monday of week 6. A gap in the middle has kept
// that from being the new level.
fn shop_with_a_rise() -> Service {
  var service = Service()
  service.replay_until(time(5, :saturday, 16), shop)
  service.replay_until(time(5, :saturday, 20), at => 2.0 * shop(at))
  service.now = time(5, :sunday, 16)
  service.replay_until(time(6, :monday), at => 2.0 * shop(at))
  service
}

test "an office's rise waits out a holiday, whether or not that's measured" {
  var service = Service.announcing([event(time(7, :monday), time(7, :friday), 0.0)])
  service.replay_until(time(6, :thursday), office)
  service.replay_until(time(7, :monday), at => 2.0 * office(at))
  expect is_within(5.0, service.forecast_at(time(7, :friday, 9)).expected, 8_000.0)
  if each(true, false) { service.now = time(7, :friday) }
  service.replay_until(time(7, :friday, 9), _ => 0.0)
  expect service.expects_about(8_000.0)
}

test "a rise has just a day outside events, whether they ended or were cancelled" {
  var service = shop_with_a_rise()
  is_cancelled = each(true, false)
  second = event(time(6, :thursday), time(8, if is_cancelled { :sunday } else { :tuesday }), 1.0)
  service.forecaster.announce(event(time(6, :monday), time(6, :wednesday, 18), 1.0))
  service.forecaster.announce(second)
  service.replay_until(time(6, :wednesday, 18), shop)
  service.now = time(6, :thursday)
  service.replay_until(time(8, :tuesday), shop)
  if is_cancelled { service.forecaster.cancel(second.start) }

  service.now = time(8, :tuesday, 18) - 1
  expect service.expects_about(1_600.0)
  service.now += 1
  expect service.expects_about(800.0)
}

test "a rise doesn't wait out an event that was cancelled before it began" {
  var service = shop_with_a_rise()
  service.forecaster.announce(event(time(6, :monday), time(6, :friday), 1.0))
  service.now = time(6, :friday)
  expect service.expects_about(1_600.0)
  service.forecaster.cancel(moment(time(6, :monday)))
  expect service.expects_about(800.0)
}

test "a closed time that's also in an event buys a rise no extra time" {
  var service = Service.announcing([event(time(6, :saturday), time(7, :tuesday), 0.0)])
  service.replay_until(time(6, :thursday), office)
  service.replay_until(time(7, :tuesday), at => 2.0 * office(at))
  service.now = time(7, :thursday, 17) - 1
  expect service.expects_about(2_000.0)
  service.now = time(7, :friday, 9)
  expect service.expects_about(4_000.0)
}

test "a short run isn't ended by an event's traffic, but is by a day of its time" {
  length = each(day - 1, day)
  start = time(6, :tuesday, 3)
  var service = Service.announcing([event(start, start + length, 1.0)])
  service.replay_until(start - 3 * hour, shop)
  service.replay_until(start, at => 3.0 * shop(at))
  service.replay_until(start + length, shop)
  expect service.expects_about(if length < day { 2_400.0 } else { 800.0 })
}
