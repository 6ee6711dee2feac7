// Announcing, cancelling and listing events.

import ../model/calendar { Event }
import ../model/meter { Reading }
import ./traffic { Service, Weekday, day, event, hour, moment, shop, time }

const sale = event(time(6, :friday), time(7, :monday), 3.0)
const noon = time(6, :wednesday, 12)

// The sale is announced, and the last reading is of 12:00 to 12:05 on the Wednesday before.
fn before_the_sale() -> Service {
  var service = Service()
  service.forecaster.announce(sale)
  service.replay_until(noon, shop)
  reading = Reading { start: moment(noon), end: moment(noon) + 5m, requests: 333 }
  _ = service.forecaster.observe(reading, reading.end)
  service
}

test "an announcement is refused for the first rule that it breaks, and changes nothing" {
  var forecaster = before_the_sale().forecaster

  // This breaks six rules, which are mended one at a time.
  var bad = Event {
    start: moment(noon - 1) + 5m,
    end: moment(noon + 21 * day + 1),
    factor: -1.0,
    like: 7,
  }

  expect forecaster.announce(bad) fails :off_quarter
  bad.start = moment(noon - 1)
  expect forecaster.announce(bad) fails :bad_length
  bad.end = sale.start + 15m
  expect forecaster.announce(bad) fails :bad_factor
  bad.factor = 1.0
  expect forecaster.announce(bad) fails :bad_weekday
  bad.like = none
  expect forecaster.announce(bad) fails :too_late
  bad.start = sale.start - 1h
  expect forecaster.announce(bad) fails :overlap
  expect forecaster.events() == [sale]
}

test "an event is refused just past each limit, and accepted at it" {
  var forecaster = before_the_sale().forecaster
  good =
    event(time(8, :monday), time(11, :monday), each(0.0, 1_000.0), each(Weekday.saturday, :sunday))
  expect forecaster.announce(Event { ..good, start: moment(noon + hour) + 5m }) fails :off_quarter
  expect forecaster.announce(Event { ..good, end: good.end - 1us }) fails :off_quarter
  for end in [good.start - 15m, good.start, good.end + 15m] {
    expect forecaster.announce(Event { ..good, end }) fails :bad_length
  }

  for factor in [-1.0, 1_001.0, F64.infinity(), 0.0 / 0.0] {
    expect forecaster.announce(Event { ..good, factor }) fails :bad_factor
  }

  for like in [-1, 7] {
    expect forecaster.announce(Event { ..good, like }) fails :bad_weekday
  }

  forecaster.announce(good)
  expect forecaster.events() == [sale, good]
}

test "events may touch, or begin in the quarter that's being read, and are listed in order" {
  var forecaster = before_the_sale().forecaster
  thursday = event(time(6, :thursday, 23), time(6, :friday), 2.0)
  wednesday = event(noon, noon + 1, 2.0)
  forecaster.announce(thursday)
  forecaster.announce(wednesday)
  expect forecaster.events() == [wednesday, thursday, sale]
}

test "an event is too late, or is forgotten, just as readings reach the end of a quarter" {
  var service = Service()
  service.replay_until(1, shop)
  expect service.forecaster.announce(event(0, 3, 2.0)) fails :too_late
  service.forecaster.announce(event(1, 3, 2.0))
  service.replay_until(2, shop)
  expect service.forecaster.events().size == 1
  service.replay_until(3, shop)
  expect service.forecaster.events().is_empty()
  expect service.forecaster.cancel(moment(1)) fails :unknown
}

test "an event is only cancelled by its start, and only once" {
  var forecaster = before_the_sale().forecaster
  expect forecaster.cancel(sale.start + each(1us, 15m)) fails :unknown
  forecaster.cancel(sale.start)
  expect forecaster.events().is_empty()
  expect forecaster.cancel(sale.start) fails :unknown
}

test "there's room for 1,000 events, and one that's cancelled or over makes more" {
  var service = Service()
  for at in reverse 0..1_000 { service.forecaster.announce(event(at, at + 1, 2.0)) }
  expect service.forecaster.announce(event(999, 1_001, 2.0)) fails :overlap
  expect service.forecaster.announce(sale) fails :too_many
  if each(true, false) {
    service.forecaster.cancel(moment(500))
  } else {
    service.replay_until(1, shop)
  }

  service.forecaster.announce(sale)
  expect service.forecaster.events().size == 1_000
}
