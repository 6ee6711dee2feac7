// An event's quarters are judged planned, and nothing is learned from them.

import ../model/meter { Reading }
import ./traffic { Service, day, event, hour, moment, shop, time }

const sale = event(time(6, :friday), time(7, :monday), 3.0)

test "a sale is judged planned, and isn't in the next Monday's forecast" {
  var service = Service.announcing([sale])
  service.replay_until(time(6, :friday), shop)
  service.replay_until(time(7, :monday), at => 3.0 * shop(at))
  expect service.last_verdicts_are(288, :planned)
  service.replay_until(time(7, :monday, 9), shop)
  expect service.verdicts.count(verdict => verdict is :planned) == 288
  expect service.expects_about(4_000.0)
  expect service.forecaster.events().is_empty()
}

test "an event's traffic makes no difference afterward, and it leaves just what a gap would" {
  (start, end) = (time(6, :tuesday, 9), time(6, :tuesday, 17))
  var gap = Service(noise: each(0.0, 0.1))
  gap.replay_until(start, shop)
  var busy = copy gap
  busy.forecaster.announce(event(start, end, 2.0))
  var quiet = copy busy
  busy.replay_until(end, at => 5.0 * shop(at))
  quiet.replay_until(end, shop)
  gap.now = end
  gap.rng = busy.rng
  for next in end + 1..=time(10, :monday) {
    expect busy.forecast() == quiet.forecast() and busy.forecast() == gap.forecast()
    busy.replay_until(next, shop)
    quiet.replay_until(next, shop)
    gap.replay_until(next, shop)
  }

  expect busy.verdicts == quiet.verdicts
  expect busy.verdicts.filter(verdict => verdict is not :planned) == gap.verdicts
}

test "a long holiday is only a silence if nothing is reported" {
  var service = Service.announcing([event(time(6, :monday), time(8, :monday), 0.4)])
  service.replay_until(time(6, :monday), shop)
  expect service.forecast_at(time(7, :friday, 9)) fails :history_too_old
  expect service.forecast_at(time(8, :monday)) fails :history_too_old
  service.replay_until(time(8, :monday), at => 0.4 * shop(at))
  expect service.expects_about(800.0)
}

test "two events a week apart aren't a weekly peak" {
  starts = [time(6, :tuesday, 10), time(7, :tuesday, 10)]
  var service = Service.announcing(starts.map(start => event(start, start + 2 * hour, 5.0)))
  for start in starts {
    service.replay_until(start, shop)
    service.replay_until(start + 2 * hour, at => 5.0 * shop(at))
  }

  service.replay_until(time(8, :tuesday, 10), shop)
  expect service.expects_about(4_000.0)
}

test "an event isn't one of the two weeks that a first forecast needs, even at a factor of 0" {
  var service = Service.announcing([event(time(2, :monday), time(2, :tuesday), 0.0)])
  service.replay_until(time(2, :monday), shop)
  service.replay_until(time(2, :monday, 9), _ => 0.0)
  expect service.forecast() fails :not_enough_history
  service.replay_until(time(2, :tuesday), _ => 0.0)
  service.replay_until(time(3, :monday, 9), shop)
  expect service.forecast() fails :not_enough_history
  for at in [time(3, :tuesday, 9), time(4, :monday, 9)] {
    service.replay_until(at, shop)
    expect service.expects_about(4_000.0)
  }
}

test "a time of the week lapses after five weeks of events" {
  weeks = each(4, 5)
  var service = Service()
  for number in 4..4 + weeks {
    service.forecaster.announce(event(time(number, :monday), time(number, :tuesday), 1.0))
  }

  service.replay_until(time(4 + weeks, :monday, 9), shop)
  if weeks == 4 {
    expect service.expects_about(4_000.0)
  } else {
    expect service.forecast() fails :not_enough_history
  }
}

test "cancelling a sale frees the rest of it" {
  var service = Service.announcing([sale])
  service.replay_until(time(6, :friday), shop)
  service.replay_until(time(6, :friday, 12), at => 3.0 * shop(at))
  service.forecaster.cancel(sale.start)
  expect service.expects_about(4_000.0)
  service.replay_until(service.now + 1, shop)
  expect service.verdicts.last_items(2) == [:planned, :ordinary]
  expect service.forecaster.cancel(sale.start) fails :unknown
}

test "a quarter is planned even if the reading that finishes it comes long after its event" {
  var forecaster = Service().forecaster
  _ = forecaster.observe(Reading { start: moment(0), end: moment(0) + 5m, requests: 9 }, moment(1))
  forecaster.announce(event(0, 1, 2.0))
  late = Reading { start: moment(day), end: moment(day + 1), requests: 9 }
  expect forecaster.observe(late, late.end).map(each => each.verdict) == [:planned, :unjudged]
}
