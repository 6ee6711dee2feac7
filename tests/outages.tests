// Dips that come during a rise.

import ./traffic { Service, doubled_office, hour, mondays_sale, time }

const noon = time(6, :friday, 12)

test "a rise is still expected after an outage of up to two hours, and after the weekend" {
  var service = Service()
  service.replay_until(noon, doubled_office)
  service.replay_until(noon + each(1, 2 * hour), _ => 0.0)
  expect service.expects_about(8_000.0)

  var with_sale = copy service
  service.replay_until(time(7, :monday, 9), doubled_office)
  expect service.expects_about(8_000.0)

  with_sale.forecaster.announce(mondays_sale)
  with_sale.replay_until(time(7, :monday, 9), doubled_office)
  expect with_sale.expects_about(24_000.0)
  with_sale.replay_until(time(7, :tuesday), at => 3.0 * doubled_office(at))
  expect with_sale.has_actual_factors([3.0])
}

test "an outage of over two hours ends a rise" {
  var service = Service()
  service.replay_until(noon, doubled_office)
  service.replay_until(noon + 2 * hour + 1, _ => 0.0)
  expect service.expects_about(4_000.0)
}

test "the band covers both a spike and the dip that follows it" {
  var service = Service()
  service.replay_until(time(6, :thursday, 9) + 1, doubled_office)
  _ = service.report(100.0)
  expect service.expects_about(4_000.0)
  expect service.forecast().low < 420.0 and service.forecast().high > 7_600.0
}
