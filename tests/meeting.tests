// Freaks that come before or during a rise, and mustn't change what's made of it.

import ./traffic { Service, doubled_office, event, hour, mondays_sale, time }

const closing = time(6, :friday, 17)

// Returns the doubled office as it closes on Friday of week 6, after a freak.
fn after_fridays_freak() -> Service {
  var service = Service()
  service.replay_until(closing - each(1, 2 * hour), doubled_office)
  service.replay_until(closing, _ => 40_000.0)
  service
}

test "a freak at the end of Friday isn't the size of Monday's rise" {
  var service = after_fridays_freak()
  for now in time(7, :monday, 9)..time(7, :monday, 11) {
    service.replay_until(now, doubled_office)
    expect service.expects_about(8_000.0) and service.forecast().high < 8_400.0
  }
}

test "a freak during a rise isn't in a sale's base" {
  var service = after_fridays_freak()
  service.forecaster.announce(mondays_sale)
  for hours in [9, 16] {
    service.replay_until(time(7, :monday, hours), at => 3.0 * doubled_office(at))
    expect service.expects_about(24_000.0)
  }

  service.replay_until(time(7, :tuesday), at => 3.0 * doubled_office(at))
  expect service.has_actual_factors([3.0])
}

test "a freak during a rise is in no week of a long event" {
  var service = after_fridays_freak()
  service.forecaster.announce(event(time(7, :monday), time(10, :monday), 1.0))
  for number in 7..=9 {
    service.replay_until(time(number, :friday, 16), doubled_office)
    expect service.expects_about(8_000.0)
  }

  service.replay_until(time(10, :monday), doubled_office)
  expect service.has_actual_factors([1.0])
}

test "a second rise is followed after two hours, and outlives the weekend if it goes on" {
  var service = Service()
  service.replay_until(time(6, :friday, 12), doubled_office)
  for now in [time(6, :friday, 14), time(7, :monday, 9)] {
    service.replay_until(now, at => 2.0 * doubled_office(at))
    expect service.expects_about(16_000.0)
  }
}
