// A rise waits out closed times and events, once it has gone on for over a day.

import ./traffic {
  AnyHours, HugeTimes, Service, TimeOfWeek, Timetable, day, doubled_office, event, every_day, hour,
  is_within, moment, office, rush, shop, time, week,
}

test "nights with no traffic don't interrupt a rise" {
  var service = Service()
  service.replay_until(4 * week, at => every_day.load(at))
  service.replay_until(4 * week + 3 * day, at => 2.0 * every_day.load(at))
  expect service.verdicts.has(:new_normal)
  expect is_within(0.1, service.forecast_at(5 * week + rush).expected, 8_000.0)
  expect service.forecast_at(5 * week).expected < 5.0
}

test "a large rise is accepted, though the nights have no traffic" {
  var service = Service()
  service.replay_until(4 * week, at => every_day.load(at))
  service.replay_until(5 * week + rush, at => 20.0 * every_day.load(at))
  expect is_within(0.1, service.forecast().expected, 80_000.0)
}

const no_weekends = Timetable { days: 5, hours: 24, opens: 0, has_rhythm: true }

test "a weekend with no traffic doesn't undo a large rise" {
  var service = Service()
  service.replay_until(4 * week, at => no_weekends.load(at))
  service.replay_until(5 * week, at => 20.0 * no_weekends.load(at))
  expect service.expects(20.0, percent: 0.1)
}

test "a rise from Thursday is still expected on Monday, whether or not the weekend is measured" {
  var service = Service()
  service.work_until(time(6, :thursday))
  service.work_until(time(6, :saturday), times: 2.0)
  if each(true, false) {
    service.work_until(time(6, :saturday, 10))
    expect service.forecast().expected == 0.0
  } else {
    service.now = time(7, :monday)
  }

  service.work_until(time(7, :monday, 9))
  expect service.expects_about(8_000.0)
}

test "a rise that outlived the weekend ends as soon as traffic is back to usual" {
  var service = Service()
  service.work_until(time(6, :thursday))
  service.work_until(time(6, :saturday), times: 2.0)
  service.work_until(time(7, :monday, 9) + 1)
  expect service.expects_about(4_000.0)
  service.work_until(time(7, :thursday, 10))
  expect service.expects_about(4_000.0)
}

test "a run outlives the weekend only if its last quarter begins over 24 hours after its first" {
  last = time(6, :friday, 17) - 1
  span = each(day, day + 1)
  var service = Service()
  service.work_until(last - span)
  service.work_until(time(7, :monday, 9), times: 2.0)
  expect service.expects_about(if span > day { 8_000.0 } else { 4_000.0 })
}

test "a rise that outlived the weekend is over after a day of open hours with no metrics" {
  var service = Service()
  service.work_until(time(6, :thursday))
  service.work_until(time(7, :monday), times: 2.0)
  service.now = time(7, :wednesday, 17) - 1
  expect service.expects_about(2_000.0)
  service.now = time(7, :thursday, 9)
  expect service.expects_about(4_000.0)
}

test "a weekend that has never been measured isn't taken to be closed" {
  var service = Service()
  for week_number in 1..=6 {
    service.work_until(time(week_number, :thursday))
    service.work_until(time(week_number, :saturday), if week_number == 6 { 2.0 } else { 1.0 })
    service.now = time(week_number + 1, :monday)
  }

  service.work_until(time(7, :monday, 9))
  expect service.expects_about(4_000.0)
}

test "once a rise has gone on for over a day, no closing time makes a forecast miss it" (
  drawn: AnyHours,
  start: TimeOfWeek,
  times: HugeTimes,
  reports_when_closed: Bool,
) {
  set_time_limit(120s)
  timetable = drawn.timetable()
  var service = Service()
  settled = timetable.settled(spare_weeks: 0)
  service.replay_until(settled + start, at => timetable.load(at))

  // These are the open quarters since the rise began, or since a day's closure cut it short.
  var risen = List<Int>()
  while service.now < settled + 4 * week {
    load = F64(times) * timetable.load(service.now)
    if risen.last() is some(latest) {
      if latest - risen[0] > day and risen.size >= 2 * hour {
        wanted = F64(times) * timetable.load_of_hour(service.now)
        if load > 0.0 { expect is_within(1.0, service.forecast().expected, wanted) }
      } else if service.now - latest > day and latest - risen[0] <= day {
        risen.clear()
      }
    }

    if load > 0.0 { risen.push(service.now) }
    if load > 0.0 or reports_when_closed { _ = service.report(load) } else { service.now += 1 }
  }
}

// The shop's traffic has doubled for 32 hours by Monday of week 6. A gap in the middle has kept
// that from being the new level.
fn shop_with_a_rise() -> Service {
  var service = Service()
  service.replay_until(time(5, :saturday, 16), shop)
  service.replay_until(time(5, :saturday, 20), at => 2.0 * shop(at))
  service.now = time(5, :sunday, 16)
  service.replay_until(time(6, :monday), at => 2.0 * shop(at))
  service
}

test "an office's rise waits out a holiday, whether or not that's measured" {
  var service = Service.announcing([event(time(7, :monday), time(7, :friday), 0.0)])
  service.replay_until(time(6, :thursday), office)
  service.replay_until(time(7, :monday), at => 2.0 * office(at))
  expect is_within(5.0, service.forecast_at(time(7, :friday, 9)).expected, 8_000.0)
  if each(true, false) { service.now = time(7, :friday) }
  service.replay_until(time(7, :friday, 9), _ => 0.0)
  expect service.expects_about(8_000.0)
}

test "a rise has just a day outside events, whether they ended or were cancelled" {
  var service = shop_with_a_rise()
  is_cancelled = each(true, false)
  second = event(time(6, :thursday), time(8, if is_cancelled { :sunday } else { :tuesday }), 1.0)
  service.forecaster.announce(event(time(6, :monday), time(6, :wednesday, 18), 1.0))
  service.forecaster.announce(second)
  service.replay_until(time(6, :wednesday, 18), shop)
  service.now = time(6, :thursday)
  service.replay_until(time(8, :tuesday), shop)
  if is_cancelled { service.forecaster.cancel(second.start) }

  service.now = time(8, :tuesday, 18) - 1
  expect service.expects_about(1_600.0)
  service.now += 1
  expect service.expects_about(800.0)
}

test "a rise doesn't wait out an event that was cancelled before it began" {
  var service = shop_with_a_rise()
  service.forecaster.announce(event(time(6, :monday), time(6, :friday), 1.0))
  service.now = time(6, :friday)
  expect service.expects_about(1_600.0)
  service.forecaster.cancel(moment(time(6, :monday)))
  expect service.expects_about(800.0)
}

test "a closed time that's also in an event buys a rise no extra time" {
  var service = Service.announcing([event(time(6, :saturday), time(7, :tuesday), 0.0)])
  service.replay_until(time(6, :thursday), office)
  service.replay_until(time(7, :tuesday), at => 2.0 * office(at))
  service.now = time(7, :thursday, 17) - 1
  expect service.expects_about(2_000.0)
  service.now = time(7, :friday, 9)
  expect service.expects_about(4_000.0)
}

test "a short run isn't ended by an event's traffic, but is by a day of its time" {
  length = each(day - 1, day)
  start = time(6, :tuesday, 3)
  var service = Service.announcing([event(start, start + length, 1.0)])
  service.replay_until(start - 3 * hour, shop)
  service.replay_until(start, at => 3.0 * shop(at))
  service.replay_until(start + length, shop)
  expect service.expects_about(if length < day { 2_400.0 } else { 800.0 })
}

test "a second rise needs ten quarters to be carried over the weekend" {
  (quarters, wanted) = each((10, 16_000.0), (9, 8_000.0))
  var service = Service()
  service.replay_until(time(6, :friday, 17) - quarters, doubled_office)
  service.work_until(time(7, :monday, 9), times: 4.0)
  expect service.expects_about(wanted)
  service.work_until(service.now + 1, times: 4.0)
  expect service.expects_about(16_000.0)
}
