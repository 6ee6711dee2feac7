// A few requests out of hours, which say nothing of the open ones.

import ./traffic {
  OfficeHours, Service, Times, Timetable, day, doubled_office, event, hour, is_within, mondays_sale,
  office, time, week,
}

const saturday = time(6, :saturday, 16)

test "a few requests on Saturday don't bring Friday's freak back" {
  var service = Service()
  service.replay_until(time(6, :friday, 15), office)
  service.replay_until(saturday, at => 20.0 * office(at))
  _ = service.report(each(3.0, 10.0))

  var with_sale = copy service
  service.replay_until(time(7, :monday, 9), office)
  expect service.expects_band(4_000.0, 4_000.0)

  with_sale.forecaster.announce(mondays_sale)
  for hours in [9, 16] {
    with_sale.replay_until(time(7, :monday, hours), at => 3.0 * office(at))
    expect with_sale.expects_about(12_000.0)
  }

  with_sale.replay_until(time(7, :tuesday, 9), at => 3.0 * office(at))
  expect with_sale.has_actual_factors([3.0])
  expect with_sale.expects_about(4_000.0)
}

test "a few requests on Saturday leave a rise as it was" {
  var service = Service()
  service.replay_until(saturday, doubled_office)
  requests = each(3.0, 10.0)
  service.replay_until(saturday + each(1, 12), _ => requests)
  service.replay_until(time(7, :monday, 9), doubled_office)
  expect service.expects_about(8_000.0)
}

type FreakLength = Int where 1 <= it <= 2 * hour

// All weekend, the first `length` quarters of each `period` have a few more requests than usual.
data Strays {
  requests: Int where 1 <= it <= 10,
  length: Int where 1 <= it <= 4 * hour,
  period: Int where 1 <= it <= 2 * day,
}

// Requests in every quarter are only strays at a closed time. At any other, they're a new level.
fn Strays.load(self, timetable: Timetable, at: Int) -> F64 {
  length = if timetable.check == 0 { Int(@length) } else { min(@length, @period - 1) }
  timetable.load(at) + if at % @period < length { F64(@requests) } else { 0.0 }
}

// Returns the forecast of next week's first open hour, and then its base in an event.
fn Service.next_opening(take self, timetable: Timetable, strays: Strays) -> [F64; 2] {
  opening = @now.round_up(week) + 9 * hour
  @replay_until(opening, at => strays.load(timetable, at))
  expected = @forecast().expected
  @forecaster.announce(event(opening, opening + day, 1.0))
  [expected, @forecast().expected]
}

test "whatever strays come at the weekend, next week opens without the last one's freak" (
  drawn: OfficeHours,
  strays: Strays,
  length: FreakLength,
  times: Times,
) {
  set_time_limit(120s)
  timetable = drawn.timetable()
  closing = timetable.settled() + timetable.closing()
  var service = Service()
  service.replay_until(closing - length, at => timetable.load(at))
  var without = copy service
  without.replay_until(closing, at => timetable.load(at))
  service.replay_until(closing, at => timetable.load(at, F64(times)))
  wanted = without.next_opening(timetable, strays)
  for at, given in service.next_opening(timetable, strays) {
    expect is_within(1.0, given, wanted[at])
  }
}

test "whatever strays come at the weekend, next week opens with the last one's rise" (
  drawn: OfficeHours,
  strays: Strays,
  times: Times,
) {
  set_time_limit(120s)
  timetable = drawn.timetable()
  if timetable.days < 2 { return }
  closing = timetable.settled() + timetable.closing()
  var service = Service()
  service.replay_until(closing - day - hour, at => timetable.load(at))
  service.replay_until(closing, at => timetable.load(at, F64(times)))
  for given in service.next_opening(timetable, strays) {
    expect is_within(1.0, given, F64(times) * 4_000.0)
  }
}
