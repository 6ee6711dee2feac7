// Nights and weekends that have little traffic say little about the days.

import ./traffic {
  OfficeHours, Service, TimeOfWeek, Times, Weekday, day, event, every_day, hour, is_within, office,
  time, watched, week, weekdays,
}

// From week 6 on, the watched office's days are multiplied, and its health check is `check`.
fn changed(at: Int, times: F64, check: F64) -> F64 {
  if at < time(6, :monday) { watched(at) } else { max(times * office(at), check) }
}

test "a slower health check lowers no morning, and is learned" {
  check = each(15.0, 0.0, 30.0)
  var service = Service()
  for number in 6..=10 {
    for weekday in weekdays {
      service.replay_until(time(number, weekday, 9), at => changed(at, 1.0, check))
      expect service.expects_about(4_000.0)
    }
  }

  // Half the load is no dip at these counts, so it's smoothed in, which takes longer.
  learned = time(if check == 30.0 { 18 } else { 11 }, :saturday, 12)
  service.replay_until(learned, at => changed(at, 1.0, check))
  expect service.expects_about(4.0 * check)
}

test "a slower health check isn't in a sale's base" {
  check = each(15.0, 0.0)
  (start, end) = (time(7, :wednesday, 9), time(7, :wednesday, 17))
  var service = Service.announcing([event(start, end, 3.0)])
  service.replay_until(start, at => changed(at, 1.0, check))
  expect service.expects_about(12_000.0)
  service.replay_until(end, _ => 3_000.0)
  expect service.has_actual_factors([3.0])
}

test "a fall of both days and nights is still the level after two days" {
  var service = Service()
  for weekday in [Weekday.wednesday, :thursday] {
    service.replay_until(time(6, weekday, 9), at => changed(at, 0.25, 15.0))
    expect service.expects_about(1_000.0)
  }
}

test "a rise by day alone is only missed on its first morning, and its nights are learned" {
  var service = Service()
  for midnight in time(6, :tuesday)..time(11, :monday) by day {
    service.replay_until(midnight + 9 * hour, at => changed(at, 3.0, 60.0))
    if office(service.now) > 0.0 { expect service.expects_about(12_000.0) }
  }

  service.replay_until(time(11, :saturday, 12), at => changed(at, 3.0, 60.0))
  expect service.expects_about(240.0)
}

type Percent = Int where 0 <= it <= 100
type Outage = Int where 0 <= it <= 2 * hour

// The outage comes as the office opens after a weekend, so it joins any run of quiet dips.
test "however far the quiet times fall, no open hour is forecast under its own traffic" (
  drawn: OfficeHours,
  start: TimeOfWeek,
  nights: Percent,
  outage: Outage,
) {
  set_time_limit(120s)
  timetable = drawn.timetable()
  days = each(1.0, 0.35)
  down = time(7, :monday, 9)
  var service = Service()
  service.replay_until(time(5, :monday) + start, at => timetable.load(at))

  // A fall of the days themselves is only checked for two weeks. Once it's learned, the nights may
  // no longer be quiet, and their own fall can then leave mornings up to 40% too low. README.md
  // lists that limit.
  for at in service.now..service.now + (if days < 1.0 { 2 } else { 5 }) * week {
    if at % hour == 0 and timetable.is_open_for_hour(at) {
      expect service.forecast().expected >= 0.99 * days * 4_000.0
    }

    share = if timetable.is_open(at) { days } else { F64(nights) / 100.0 }
    _ = service.report(if down <= at < down + outage { 0.0 } else { share * timetable.load(at) })
  }
}

test "once a rise by day has gone on for over a day, every open hour is forecast with it" (
  drawn: OfficeHours,
  start: TimeOfWeek,
  times: Times,
) {
  set_time_limit(120s)
  timetable = drawn.timetable()
  if timetable.days < 2 { return }
  var service = Service()
  service.replay_until(timetable.settled() + start, at => timetable.load(at))
  service.replay_until(timetable.over_a_day_by(service.now), at => timetable.load(at, F64(times)))
  for at in service.now..service.now + 4 * week {
    if at % hour == 0 and timetable.is_open_for_hour(at) {
      expect service.expects_about(F64(times) * 4_000.0)
    }

    _ = service.report(timetable.load(at, F64(times)))
  }
}

test "a night at half its load hardly lowers the morning's forecast" {
  var service = Service()
  service.replay_until(4 * week, at => every_day.load(at) + 20.0)
  service.replay_until(4 * week + 9 * hour, _ => 10.0)
  expect is_within(5.0, service.forecast().expected, 4_080.0)
}

test "a crowd at a dead hour isn't multiplied into the morning" {
  var service = Service()
  service.replay_until(4 * week + 6 * hour, at => every_day.load(at))
  service.replay_until(4 * week + 9 * hour, _ => 100.0)
  expect 4_400.0 <= service.forecast().expected < 6_000.0
}

// From week 6 on, the office's days are multiplied by `times`, and its `check` by `nights`.
fn Service.change_until(edit self, end: Int, check: F64, times: F64, nights: F64) {
  @replay_until(time(6, :monday), at => max(office(at), check))
  @replay_until(end, at => max(times * office(at), nights * check))
}

test "nights of under an eighth of the day don't end a rise by day, and busier ones do" {
  (check, wanted) = each((124.0, 12_000.0), (128.0, 4_000.0))
  var service = Service()
  service.change_until(time(6, :tuesday, 9), check, times: 3.0, nights: 1.0)
  expect service.expects_about(wanted)
}

test "a fall of nights that had under an eighth of the day lowers no morning, unlike busier ones" {
  (check, wanted) = each((124.0, 4_000.0), (128.0, 1_000.0))
  var service = Service()
  service.change_until(time(7, :monday, 9), check, times: 1.0, nights: 0.25)
  expect service.expects_about(wanted)
}

test "a weekly batch job only makes the open hours quiet if it fills the busiest eight hours" {
  (hours, wanted) = each((7, 12_000.0), (9, 4_000.0))
  var service = Service()
  service.replay_until(time(6, :tuesday, 9), at => {
    is_in_job = time(1, :saturday) <= at % week < time(1, :saturday, hours)
    if is_in_job { 20_000.0 } else { changed(at, 3.0, 60.0) }
  })

  expect service.expects_about(wanted)
}
