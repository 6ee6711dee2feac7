// Services whose nights and weekends have a little traffic, which says little about their days.

import ./traffic { Service, Weekday, event, office, time, watched }

const weekdays = Weekday.all[..5]

// From week 6 on, the watched office's days are multiplied, and its health check is `check`.
fn changed(at: Int, times: F64, check: F64) -> F64 {
  if at < time(6, :monday) { watched(at) } else { max(times * office(at), check) }
}

test "a slower health check lowers no morning, and is learned" {
  check = each(15.0, 0.0, 30.0)
  var service = Service()
  for number in 6..=10 {
    for weekday in weekdays {
      service.replay_until(time(number, weekday, 9), at => changed(at, 1.0, check))
      expect service.expects_about(4_000.0)
    }
  }

  // Half the load is no dip at these counts, so it's smoothed in, which takes longer.
  learned = time(if check == 30.0 { 18 } else { 11 }, :saturday, 12)
  service.replay_until(learned, at => changed(at, 1.0, check))
  expect service.expects_about(4.0 * check)
}

test "a slower health check isn't in a sale's base" {
  check = each(15.0, 0.0)
  (start, end) = (time(7, :wednesday, 9), time(7, :wednesday, 17))
  var service = Service.announcing([event(start, end, 3.0)])
  service.replay_until(start, at => changed(at, 1.0, check))
  expect service.expects_about(12_000.0)
  service.replay_until(end, _ => 3_000.0)
  expect service.has_actual_factors([3.0])
}

test "a fall of both days and nights is still the level after two days" {
  var service = Service()
  for weekday in [Weekday.wednesday, :thursday] {
    service.replay_until(time(6, weekday, 9), at => changed(at, 0.25, 15.0))
    expect service.expects_about(1_000.0)
  }
}
