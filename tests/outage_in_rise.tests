// A short outage doesn't undo a rise, and a long one does.

import ./traffic {
  OfficeHours, Service, TimeOfWeek, Times, Timetable, doubled_office, hour, is_within, mondays_sale,
  time, week,
}

const noon = time(6, :friday, 12)

test "a rise is still expected after an outage of up to two hours, and after the weekend" {
  var service = Service()
  service.replay_until(noon, doubled_office)
  service.replay_until(noon + each(1, 2 * hour), _ => 0.0)
  expect service.expects_about(8_000.0)

  var with_sale = copy service
  service.replay_until(time(7, :monday, 9), doubled_office)
  expect service.expects_about(8_000.0)

  with_sale.forecaster.announce(mondays_sale)
  with_sale.replay_until(time(7, :monday, 9), doubled_office)
  expect with_sale.expects_about(24_000.0)
  with_sale.replay_until(time(7, :tuesday), at => 3.0 * doubled_office(at))
  expect with_sale.has_actual_factors([3.0])
}

test "an outage of over two hours ends a rise" {
  var service = Service()
  service.replay_until(noon, doubled_office)
  service.replay_until(noon + 2 * hour + 1, _ => 0.0)
  expect service.expects_about(4_000.0)
}

test "the band covers both a spike and the dip that follows it" {
  var service = Service()
  service.replay_until(time(6, :thursday, 9) + 1, doubled_office)
  _ = service.report(100.0)
  expect service.expects_about(4_000.0)
  expect service.forecast().low < 420.0 and service.forecast().high > 7_600.0
}

// It comes after this many open quarters of the rise, and leaves a few requests in each of its own.
data Outage {
  lead: Int where 1 <= it <= 12 * hour,
  length: Int where 1 <= it <= 2 * hour,
  requests: Int where 0 <= it <= 300,
}

test "short outages, and any dips at quiet times, leave a rise as gaps would" (
  drawn: OfficeHours,
  start: TimeOfWeek,
  times: Times,
  outages: [Outage; 3],
  is_check_off: Bool,
) {
  set_time_limit(120s)
  timetable = drawn.timetable()
  var service = Service()
  service.replay_until(timetable.settled() + start, at => timetable.load(at))
  var with_gaps = copy service

  var down = List<Int?>()
  for outage in outages {
    down.grow_by(outage.lead, none)
    down.grow_by(outage.length, outage.requests)
  }

  var opened = 0
  for at in service.now..service.now + week - hour {
    var dip: Int? = if is_check_off and not timetable.is_open(at) { 0 } else { none }
    if timetable.is_open(at) {
      if opened < down.size { dip = down[opened] }
      opened += 1
    }

    if timetable.is_open_for_hour(at) {
      expect is_within(1.0, service.forecast().expected, with_gaps.forecast().expected)
    }

    // The loss of a tiny health check is no dip, so both are told of that.
    load = dip.map(requests => F64(requests)) else timetable.load(at, F64(times))
    _ = service.report(load)
    if service.last_verdicts_are(1, :dip) { with_gaps.now += 1 } else { _ = with_gaps.report(load) }
  }
}

const two_days = Timetable { days: 2, hours: 8 }

test "an outage in a rise's second week doesn't cost its hour the rise in later ones" {
  var service = Service()
  service.replay_until(time(7, :monday), at => two_days.load(at))
  service.replay_until(time(8, :monday, 12), at => 2.0 * two_days.load(at))
  service.replay_until(time(8, :monday, 14), _ => 0.0)
  for number in 9..=11 {
    service.replay_until(time(number, :monday, 12), at => 2.0 * two_days.load(at))
    expect service.expects_about(8_000.0)
  }
}

test "open hours that have yet to learn a tenfold rise don't pass for quiet ones" {
  timetable = Timetable { days: 3, hours: 8, check: 2 }
  var service = Service()
  service.replay_until(time(7, :monday), at => timetable.load(at))
  service.replay_until(time(7, :tuesday, 10), at => timetable.load(at, 10.0))
  _ = service.report(0.0)
  service.replay_until(time(9, :tuesday, 10), at => timetable.load(at, 10.0))
  expect service.expects_about(40_000.0)
}

test "whichever week of a rise an outage comes in, every open hour is forecast with the rise" (
  drawn: OfficeHours,
  start: TimeOfWeek,
  times: Times,
  lead: TimeOfWeek,
  outage: Outage,
) {
  set_time_limit(120s)
  timetable = drawn.timetable()
  if timetable.days < 2 { return }
  rises_at = timetable.settled() + start
  over_a_day = timetable.over_a_day_by(rises_at)
  down = timetable.next_open(over_a_day + lead) + each(0, week)

  var service = Service()
  for at in 0..down + 3 * week {
    if at >= over_a_day and at % hour == 0 and timetable.is_open_for_hour(at) {
      expect service.expects_about(F64(times) * 4_000.0)
    }

    is_down = down <= at < down + outage.length and timetable.is_open(at)
    load = timetable.load(at, if at < rises_at { 1.0 } else { F64(times) })
    _ = service.report(if is_down { F64(outage.requests) } else { load })
  }
}
