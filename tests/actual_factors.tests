// A finished event's actual factor is its total requests over its total base.

import ../model/calendar { Event }
import ../model/meter { Reading }
import ./traffic { Service, Weekday, day, event, hour, moment, office, shop, time }

const monday = time(6, :monday)
const tuesday = time(6, :tuesday)

// Returns a service whose readings have just reached the end of its one event.
fn after(announced: Event, usual: fn(Int) -> F64, during: fn(Int) -> F64) -> Service {
  var service = Service.announcing([announced])
  while moment(service.now) < announced.start { _ = service.report(usual(service.now)) }
  while moment(service.now) < announced.end { _ = service.report(during(service.now)) }
  expect service.forecaster.finished_events().map(each => each.event) == [announced]
  service
}

fn Service.read_for(edit self, length: Duration, requests: Int) {
  reading = Reading { start: moment(@now), end: moment(@now) + length, requests }
  _ = @forecaster.observe(reading, reading.end)
}

test "an uneven day's factor is by its totals" {
  service = after(event(tuesday, tuesday + day, 2.0), shop, at => max(4.0 * office(at), 200.0))
  expect service.has_actual_factors([140_800.0 / 44_800.0])
}

test "a holiday's base is the day that it borrows" {
  (like, wanted) = each((some(Weekday.sunday), 0.5), (none, 0.286))
  service = after(event(monday, tuesday, 1.0, like), shop, at => shop(at - day) / 2.0)
  expect service.has_actual_factors([wanted])
}

test "maintenance with no traffic has a factor of 0" {
  start = time(6, :wednesday, 2)
  expect after(event(start, start + hour, 0.0), shop, _ => 0.0).has_actual_factors([0.0])
}

test "a crowd at a closed time has no factor" {
  service = after(event(time(6, :saturday), time(6, :sunday), 3.0), office, _ => 500.0)
  expect service.has_actual_factors([none])
}

test "a total base of under 20 gives no factor, and one of 20 does" {
  (usual, enough) = each((6.0, 4), (5.0, 4), (1.0, 20), (19.0, 2), (10.0, 2))
  length = each(enough - 1, enough)
  service = after(event(monday, monday + length, 1.0), _ => usual, _ => 2.0 * usual)
  expect service.has_actual_factors([if length == enough { some(2.0) } else { none }])
}

test "a rise that's in the base isn't in the factor" {
  doubled = time(6, :thursday)
  service = after(
    event(time(7, :monday), time(7, :tuesday), 1.0),
    at => if at < doubled { office(at) } else { 2.0 * office(at) },
    at => 6.0 * office(at),
  )

  expect service.has_actual_factors([3.0])
}

test "one reading finishes four events, and the 101st pushes out the first" {
  events = List.filled_by(101, at => event(monday + at, monday + at + 1, 1.0))
  var service = Service.announcing(events)
  service.replay_until(monday, shop)
  service.read_for(1h, 1_600)
  expect service.has_actual_factors([2.0, 2.0, 2.0, 2.0])

  service.now += hour
  service.replay_until(tuesday + hour + 1, shop)
  expect service.forecaster.finished_events().map(each => each.event) == events[1..]
  expect service.has_actual_factors(List.filled(3, some(2.0)) + List.filled(97, some(1.0)))
}

test "a gap isn't taken for zero traffic, even one that starts in a quarter and outlasts events" {
  var service =
    Service.announcing([event(monday, tuesday, 6.0), event(tuesday, tuesday + day, 6.0)])
  service.replay_until(monday, shop)
  _ = service.report(1_800.0)
  service.now = monday + 12 * hour
  service.read_for(5m, 1_000)
  service.now += hour
  service.read_for(each(1us, 4m), 90_000)
  service.now += hour
  service.read_for(10m, 4_000)
  service.now += 3 * day
  _ = service.report(1_000.0)
  expect service.has_actual_factors([(1_800.0 + 3_000.0 + 6_000.0) / 2_200.0, none])
}

test "an event has no factor without two weeks of history" {
  number = each(1, 2, 3)
  start = time(number, :tuesday)
  service = after(event(start, start + day, 6.0), shop, at => 3.0 * shop(at))
  expect service.has_actual_factors([if number == 3 { some(3.0) } else { none }])
}

test "a night that has never been measured is in neither total" {
  var service = Service.announcing([event(monday, tuesday, 6.0)])
  for midnight in 0..monday by day {
    service.now = midnight + 9 * hour
    service.replay_until(midnight + 17 * hour, shop)
  }

  service.now = monday
  service.replay_until(tuesday, _ => 3_000.0)
  expect service.has_actual_factors([3.0])
}

test "a cancelled event's traffic isn't in the factor of the one that replaces it" {
  var service = Service.announcing([event(monday, tuesday, 6.0)])
  service.replay_until(monday, shop)
  service.replay_until(monday + hour, at => 2_000.0 * shop(at))
  service.forecaster.cancel(moment(monday))
  service.forecaster.announce(event(service.now, tuesday, 6.0))
  service.replay_until(tuesday, at => 3.0 * shop(at))
  expect service.has_actual_factors([2_000.0, 3.0])
}

// README.md warns of this. The night's excess is 400 a quarter, and a rise is projected to add at
// most four times that, so the second day's base is 2,600.
test "a crowd that spills past one event a day is in the second day's base, unlike with one event" {
  (opening, closing) = (time(6, :tuesday, 9), time(6, :tuesday, 17))
  is_daily = each(true, false)
  var service =
    Service.announcing([event(opening, if is_daily { closing } else { closing + day }, 3.0)])
  if is_daily {
    service.forecaster.announce(event(opening + day, closing + day, 3.0))
  }

  service.replay_until(opening - 3 * hour, shop)
  service.replay_until(opening + day, at => 3.0 * shop(at))
  expect service.expects_about(if is_daily { 4.0 * 3.0 * 2_600.0 } else { 12_000.0 })
  service.replay_until(closing + day, at => 3.0 * shop(at))
  expect service.has_actual_factors(if is_daily { [3.0, 3_000.0 / 2_600.0] } else { [3.0] })
}
