// An event's factor is a guess, which its own traffic corrects.

import ./traffic { Service, day, event, hour, moment, office, shop, time }

const opening = time(6, :tuesday, 9)
const guess = event(opening, time(6, :tuesday, 17), 2.0)

fn at_opening() -> Service {
  var service = Service.announcing([guess])
  service.replay_until(opening, shop)
  service
}

test "a guess that's too low is corrected after one quarter, until the event ends" {
  var service = at_opening()
  expect service.expects_band(8_000.0, 8_000.0)
  _ = service.report(5_000.0)
  expect service.expects_band(8_000.0, 20_000.0)
  service.replay_until(time(6, :tuesday, 17) - 2, _ => 5_000.0)
  expect service.expects_about(10_400.0)
}

test "a guess that's too high is still expected, and the band reaches down" {
  var service = at_opening()
  _ = service.report(1_000.0)
  expect service.expects_band(4_000.0, 8_000.0)
}

test "the correction is by the totals of the last four judged quarters, across a gap" {
  var service = Service.announcing([event(opening - 2, opening + day, 1.0)])
  service.replay_until(opening - 2, shop)
  for load in [90_000.0, 4_000.0, 1_000.0] { _ = service.report(load) }
  service.now += 2 * hour
  for load in [2_000.0, 2_600.0] { _ = service.report(load) }
  expect service.expects_band(4_000.0, 12_000.0)
}

test "a crowd at a closed time is added to the plan" {
  var service = Service.announcing([event(time(6, :saturday), time(6, :sunday), 3.0)])
  service.replay_until(time(6, :saturday, 9), office)
  expect service.expects_about(0.0)
  _ = service.report(500.0)
  expect service.expects_about(500.0)
  service.replay_until(time(6, :saturday, 10), _ => 500.0)
  expect service.expects_about(2_000.0)
}

test "a total base of under 20 adds any excess over the plan, and one of 20 multiplies" {
  (night, load, low, high) = each(
    (19.0, 95.0, 8_000.0, 8_228.0),
    (19.0, 0.0, 8_000.0, 8_000.0),
    (20.0, 100.0, 8_000.0, 20_000.0),
    (20.0, 0.0, 0.0, 8_000.0),
  )

  start = time(3, :tuesday, 9) - 1
  var service = Service.announcing([event(start, start + day, 2.0)])
  service.replay_until(start, at => max(office(at), night))
  _ = service.report(load)
  band = service.forecast()
  expect (band.low.round(), band.expected.round()) == (low, high)
}

test "a holiday is corrected against the day that it borrows" {
  var service = Service.announcing([event(opening, opening + day, 1.0, like: :sunday)])
  service.replay_until(opening, shop)
  _ = service.report(800.0)
  expect service.expects_band(1_600.0, 3_200.0)
}

test "a rise that's in the base isn't counted again by the correction" {
  var service = Service.announcing([event(time(7, :monday), time(7, :friday), 3.0)])
  service.replay_until(time(6, :thursday), office)
  service.replay_until(time(7, :monday), at => 2.0 * office(at))
  service.replay_until(time(7, :thursday, 12), at => 6.0 * office(at))
  expect service.expects_band(24_000.0, 24_000.0)
}

test "an event doesn't correct one that touches it" {
  closing = time(6, :tuesday, 17)
  var service = at_opening()
  service.forecaster.announce(event(closing, closing + day, 3.0))
  service.replay_until(closing - 2, _ => 5_000.0)
  expect service.expects_band(5_200.0, 11_200.0)
  service.replay_until(closing, _ => 5_000.0)
  expect service.expects_band(2_400.0, 2_400.0)
  _ = service.report(200.0)
  expect service.expects_band(800.0, 2_400.0)
}

test "a cancelled event doesn't correct the one that replaces it" {
  var service = at_opening()
  service.replay_until(opening + hour, _ => 5_000.0)
  service.forecaster.cancel(moment(opening))
  service.forecaster.announce(event(service.now, opening + day, 3.0))
  expect service.expects_band(12_000.0, 12_000.0)
}

test "a night that has never been measured isn't a base of zero" {
  var service = Service.announcing([event(time(6, :monday), time(6, :tuesday), 3.0)])
  for midnight in 0..time(6, :monday) by day {
    service.now = midnight + 9 * hour
    service.replay_until(midnight + 17 * hour, shop)
  }

  service.now = time(6, :monday)
  service.replay_until(time(6, :monday, 9) + each(0..=hour), at => 3.0 * shop(at))
  expect service.expects_band(12_000.0, 12_000.0)
}
