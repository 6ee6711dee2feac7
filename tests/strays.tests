// A few requests out of hours, which say nothing of the open ones.

import ./traffic { Service, doubled_office, mondays_sale, office, time }

const saturday = time(6, :saturday, 16)

test "a few requests on Saturday don't bring Friday's freak back" {
  var service = Service()
  service.replay_until(time(6, :friday, 15), office)
  service.replay_until(saturday, at => 20.0 * office(at))
  _ = service.report(each(3.0, 10.0))

  var with_sale = copy service
  service.replay_until(time(7, :monday, 9), office)
  expect service.expects_band(4_000.0, 4_000.0)

  with_sale.forecaster.announce(mondays_sale)
  for hours in [9, 16] {
    with_sale.replay_until(time(7, :monday, hours), at => 3.0 * office(at))
    expect with_sale.expects_about(12_000.0)
  }

  with_sale.replay_until(time(7, :tuesday, 9), at => 3.0 * office(at))
  expect with_sale.has_actual_factors([3.0])
  expect with_sale.expects_about(4_000.0)
}

test "a few requests on Saturday leave a rise as it was" {
  var service = Service()
  service.replay_until(saturday, doubled_office)
  requests = each(3.0, 10.0)
  service.replay_until(saturday + each(1, 12), _ => requests)
  service.replay_until(time(7, :monday, 9), doubled_office)
  expect service.expects_about(8_000.0)
}
