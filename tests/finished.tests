// Which events are listed as finished, and when.

import ../model/calendar { Event }
import ../model/meter { Reading }
import ./traffic { Service, event, hour, moment, shop, time }

const friday = time(6, :friday)
const monday = time(7, :monday)
const sale = event(friday, monday, 6.0)

fn with_the_sale(at: Int) -> F64 {
  if friday <= at < monday { 3.0 * shop(at) } else { shop(at) }
}

fn Service.listed(self) -> List<Event> { @forecaster.finished_events().map(each => each.event) }

// The last reading is of the first five minutes of this quarter.
fn cancelled_in(quarter: Int) -> Service {
  var service = Service.announcing([sale])
  service.replay_until(quarter, with_the_sale)
  reading = Reading { start: moment(quarter), end: moment(quarter) + 5m, requests: 90_000 }
  _ = service.forecaster.observe(reading, reading.end)
  service.forecaster.cancel(sale.start)
  service.now += 1
  service
}

test "a sale is listed once readings reach its end, and its entry then stays as it is" {
  var service = Service.announcing([sale])
  service.replay_until(monday - 1, with_the_sale)
  expect service.listed().is_empty()
  service.replay_until(monday, with_the_sale)
  expect service.listed() == [sale] and service.forecaster.events().is_empty()
  expect service.has_actual_factors([3.0])

  entries = service.forecaster.finished_events()
  expect service.forecaster.cancel(sale.start) fails :unknown
  service.replay_until(time(9, :monday), shop)
  expect service.forecaster.finished_events() == entries
}

test "a cancelled sale is listed at once, up to its last finished quarter, and never again" {
  var service = cancelled_in(friday + 12 * hour)
  expect service.listed() == [event(friday, friday + 12 * hour, 6.0)]
  expect service.has_actual_factors([3.0])

  entries = service.forecaster.finished_events()
  service.replay_until(monday + 12 * hour, with_the_sale)
  expect service.forecaster.finished_events() == entries
}

test "a sale that's cancelled with no finished quarter is never listed" {
  var service = cancelled_in(each(time(6, :thursday, 12), friday))
  expect service.listed().is_empty()
  service.replay_until(monday + hour, with_the_sale)
  expect service.listed().is_empty()
}

test "an event that's cancelled before the first reading is never listed" {
  var service = Service.announcing([event(0, hour, 2.0)])
  service.forecaster.cancel(moment(0))
  service.replay_until(2 * hour, shop)
  expect service.listed().is_empty()
}

test "one reading can finish 1,000 events, and the 100 that are kept leave room for 1,000 more" {
  events = List.filled_by(1_000, at => event(at, at + 1, 2.0))
  var service = Service.announcing(events)
  service.now = 2_000
  _ = service.report(200.0)
  for at in 3_000..4_000 { service.forecaster.announce(event(at, at + 1, 2.0)) }
  expect service.listed() == events[900..]
}
