// An event is forecast at its factor times the load that would be expected without it.

import ./traffic { Service, Weekday, day, event, hour, is_within, office, shop, time, week }

const sale = event(time(6, :friday), time(7, :monday), 3.0)
const holiday = event(time(6, :monday), time(6, :tuesday), 1.0, like: :sunday)

fn tripled_from(start: Int, at: Int) -> F64 {
  if at >= start { 3.0 * shop(at) } else { shop(at) }
}

test "a sale is forecast from its first minute to its last" {
  var service = Service.announcing([sale])
  for (now, wanted) in [
    (time(6, :friday) - 2, 1_600.0),
    (time(6, :friday, 9), 12_000.0),
    (time(7, :monday) - 2, 1_600.0),
  ] {
    service.replay_until(now, at => tripled_from(time(6, :friday), at))
    expect service.expects_about(wanted)
  }

  expect is_within(0.1, service.forecaster.forecast(sale.end - 3m).expected, 880.0)
}

test "a crowd that comes early is followed until the sale, and isn't multiplied by it" {
  var service = Service.announcing([sale])
  service.replay_until(time(6, :friday) - 2, at => tripled_from(time(6, :thursday, 21), at))
  expect service.expects_band(1_600.0, 2_400.0)
  service.replay_until(time(6, :friday), at => 3.0 * shop(at))
  expect service.expects_band(2_400.0, 2_400.0)
}

test "a run of dips is left out of a sale, however long it has gone on" {
  var service = Service.announcing([sale])
  service.replay_until(time(6, :wednesday, 12), shop)
  service.replay_until(time(6, :friday), at => 0.2 * shop(at))
  expect service.expects_band(2_400.0, 2_400.0)
}

test "a holiday borrows Sunday's pattern by the local clock" {
  (zone_name, behind) = each(("UTC", 0), ("America/New_York", 5 * hour))
  local = event(time(6, :monday) + behind, time(6, :tuesday) + behind, 1.0, like: :sunday)
  var service = Service.announcing([local], zone_name)
  service.now = behind
  for (now, wanted) in [
    (time(6, :monday, 9) - 2, 1_200.0),
    (time(6, :monday, 9), 1_600.0),
    (time(6, :tuesday, 9), 4_000.0),
    (time(7, :monday, 9), 4_000.0),
  ] {
    service.replay_until(now + behind, at => with_a_holiday(at - behind))
    expect service.expects_about(wanted)
  }
}

fn with_a_holiday(at: Int) -> F64 {
  if time(6, :monday) <= at < time(6, :tuesday) { shop(at - day) } else { shop(at) }
}

// New York's clocks go forward on Sunday of week 9, and its evening is the next day in UTC.
test "any weekday can be borrowed, even after the clocks change" {
  like = each(Weekday.all)
  events = [event(time(9, :saturday), time(10, :friday), 2.0, like)]
  var service = Service.announcing(events, "America/New_York")
  service.now = time(6, :monday)
  service.replay_until(time(9, :saturday), at => evenings(at - 5 * hour))
  service.now = time(10, :tuesday, 21) + 4 * hour
  expect service.expects_about(8_000.0 * F64(Int(like) + 1))
}

fn evenings(at: Int) -> F64 {
  if at % day / hour == 21 { 1_000.0 * F64(at % week / day + 1) } else { 100.0 }
}

test "a holiday needs history for the borrowed day, and for its own" {
  unreported = each(Weekday.sunday, :monday)
  var service = Service.announcing([holiday])
  for number in 1..=5 {
    service.replay_until(time(number, unreported), shop)
    service.now += day
  }

  service.replay_until(time(6, :monday, 9), shop)
  expect service.forecast() fails :not_enough_history
  expect service.forecast_at(time(6, :tuesday, 9)) succeeds
}

test "a long holiday is still forecast in its second week" {
  var service = Service.announcing([event(time(6, :monday), time(8, :monday), 0.4)])
  service.replay_until(time(6, :monday), shop)
  service.replay_until(time(7, :friday, 9), at => 0.4 * shop(at))
  expect service.expects_about(1_600.0)
}

test "an event multiplies a rise that has gone on for over 24 hours" {
  (factor, wanted) = each((0.0, 0.0), (3.0, 24_000.0))
  var service = Service.announcing([event(time(7, :monday), time(7, :friday), factor)])
  service.replay_until(time(6, :thursday), office)
  service.replay_until(time(7, :monday), at => 2.0 * office(at))
  service.replay_until(time(7, :monday, 9), _ => 0.0)
  expect service.expects_about(wanted)
}

test "an event leaves out a rise of just 24 hours, and one that's over" {
  (span, start) = each((day, time(6, :friday, 17)), (day + 1, time(7, :friday, 9)))
  var service = Service.announcing([event(start, start + day, 3.0, like: :monday)])
  service.replay_until(time(6, :friday, 17) - 1 - span, office)
  service.replay_until(time(6, :saturday), at => 2.0 * office(at))
  service.now = max(start, time(6, :saturday, 9))
  expect service.expects_about(12_000.0)
}

test "a few spikes that gaps have spread over more than a day aren't a rise to multiply" {
  var service = Service.announcing([sale])
  service.replay_until(time(6, :wednesday), shop)
  for at in [time(6, :wednesday, 12), time(6, :thursday), time(6, :thursday, 16)] {
    service.now = at
    _ = service.report(5.0 * shop(at))
  }

  service.now = time(6, :friday)
  expect service.expects_about(2_400.0)
}
