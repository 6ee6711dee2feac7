// A freak that comes during a rise, or just after it's learned, doesn't change its size.

import ./traffic {
  AnyHours, OfficeHours, PartOfDay, Service, TimeOfWeek, Times, Timetable, day, doubled_office,
  event, hour, is_within, mondays_sale, rush, time, wednesday_noon, week,
}

const closing = time(6, :friday, 17)

// Returns the doubled office as it closes on Friday of week 6, after a freak.
fn after_fridays_freak() -> Service {
  var service = Service()
  service.replay_until(closing - each(1, 2 * hour), doubled_office)
  service.replay_until(closing, _ => 40_000.0)
  service
}

test "a freak at the end of Friday isn't the size of Monday's rise" {
  var service = after_fridays_freak()
  for now in time(7, :monday, 9)..time(7, :monday, 11) {
    service.replay_until(now, doubled_office)
    expect service.expects_about(8_000.0) and service.forecast().high < 8_400.0
  }
}

test "a freak during a rise isn't in a sale's base" {
  var service = after_fridays_freak()
  service.forecaster.announce(mondays_sale)
  for hours in [9, 16] {
    service.replay_until(time(7, :monday, hours), at => 3.0 * doubled_office(at))
    expect service.expects_about(24_000.0)
  }

  service.replay_until(time(7, :tuesday), at => 3.0 * doubled_office(at))
  expect service.has_actual_factors([3.0])
}

test "a freak during a rise is in no week of a long event" {
  var service = after_fridays_freak()
  service.forecaster.announce(event(time(7, :monday), time(10, :monday), 1.0))
  for number in 7..=9 {
    service.replay_until(time(number, :friday, 16), doubled_office)
    expect service.expects_about(8_000.0)
  }

  service.replay_until(time(10, :monday), doubled_office)
  expect service.has_actual_factors([1.0])
}

test "a freak doesn't tilt the size of a noisy rise either" {
  var ratios = 0.0
  for seed in 1..=20 {
    var service = Service(noise: 0.08, seed)
    service.replay_until(closing - 2 * hour, doubled_office)
    service.replay_until(closing, _ => 40_000.0)
    service.replay_until(time(7, :monday, 9), doubled_office)
    ratios += service.forecast().expected / 8_000.0
  }

  expect is_within(3.0, ratios / 20.0, 1.0)
}

test "a freak in a rise's second week isn't multiplied in when that becomes the level" {
  var service = Service.announcing([event(time(7, :monday), time(7, :thursday), 1.0)])
  service.replay_until(time(7, :thursday, 10), doubled_office)
  freak = each(4_000.0, 40_000.0)
  service.replay_until(time(7, :thursday, 11), _ => freak)
  for number in 8..=10 {
    service.replay_until(time(number, :thursday, 10), doubled_office)
    expect service.expects_about(8_000.0)
  }
}

type Quarters = Int where 0 <= it <= 2 * day

// Two hours touch nine quarters, unless they begin on one.
data Freak { length: Int where 1 <= it <= 2 * hour + 1, times: Times }

fn Freak.times_at(self, start: Int, at: Int) -> F64 {
  if start <= at < start + @length { F64(@times) } else { 1.0 }
}

// The rise has lasted by the freak's end, and then waits out either the weekend or an event.
test "wherever a freak comes in a rise, the rise is carried on at its own size" (
  drawn: OfficeHours,
  times: Times,
  lead: Quarters,
  freak: Freak,
  lull: Quarters,
) {
  set_time_limit(120s)
  timetable = drawn.timetable()
  if timetable.days < 2 { return }
  closes = timetable.settled() + timetable.closing()
  rises_at = closes - day - 2 - lead
  freak_at = closes - freak.length - each(0, lull)
  if freak_at < max(rises_at, timetable.settled()) { return }

  var service = Service()
  service.replay_until(max(rises_at, timetable.settled()), at => timetable.load(at))
  service.replay_until(closes, at => timetable.load(at, F64(times) * freak.times_at(freak_at, at)))

  opens = closes.round_up(week) + 9 * hour
  has_event = each(false, true)
  if has_event {
    service.forecaster.announce(event(closes, opens + 2 * week, 1.0))
  }

  for at in closes..opens + 2 * week {
    if at % hour == 0 and timetable.is_open_for_hour(at) {
      expect service.expects_about(F64(times) * 4_000.0)
    }

    _ = service.report(timetable.load(at, F64(times)))
  }

  // A health check that didn't rise may be forecast too high, and that's in an event's base.
  if has_event and timetable.check == 0 { expect service.has_actual_factors([1.0]) }
}

// The freak comes a week before the rise first reaches its time, or a week or two after.
test "whichever week a freak meets a rise in, every other week is forecast with just the rise" (
  drawn: OfficeHours,
  start: TimeOfWeek,
  times: Times,
  lead: TimeOfWeek,
  freak: Freak,
) {
  set_time_limit(120s)
  timetable = drawn.timetable()
  if timetable.days < 2 { return }
  rises_at = timetable.settled() + week + start
  freak_at = timetable.next_open(rises_at + lead) + each(-1, 1, 2) * week
  over_a_day = timetable.over_a_day_by(rises_at)

  var service = Service()
  for at in 0..rises_at + 4 * week {
    is_freaks_week = at / week == freak_at / week and at >= freak_at
    if at >= over_a_day
        and at % hour == 0
        and timetable.is_open_for_hour(at)
        and not is_freaks_week {
      expect service.expects_about(F64(times) * 4_000.0)
    }

    rise = if at < rises_at { 1.0 } else { F64(times) }
    _ = service.report(timetable.load(at, rise * freak.times_at(freak_at, at)))
  }
}

test "a spike on top of a lasting rise is left out of the new normal" {
  var service = Service.trained()
  service.run_until(4 * week + rush, times: 2.0)
  service.run_until(4 * week + rush + 3 * hour, times: 500.0)
  service.run_until(5 * week, times: 2.0)
  service.track_until(5 * week + day, 2.0, percent: 0.1)
}

test "a spike a week after the level rose isn't taken for a weekly peak" {
  var service = Service.trained()
  service.run_until(4 * week + wednesday_noon)
  service.run_until(5 * week + wednesday_noon, times: 2.0)
  service.run_until(service.now + hour, times: 20.0)
  expect service.last_verdicts_are(hour, :spike)
  service.run_until(6 * week, times: 2.0)
  expect service.expects_at_noon(2.0)
}

const mornings = Timetable { days: 5, hours: 4 }

test "a freak doesn't double the level of a half-day office whose rise has just been learned" {
  var service = Service()
  service.replay_until(time(4, :monday), at => mornings.load(at))
  service.replay_until(time(6, :monday), at => 2.0 * mornings.load(at))
  service.replay_until(time(6, :tuesday), at => 40.0 * mornings.load(at))
  service.replay_until(time(7, :monday, 9), at => 2.0 * mornings.load(at))
  expect service.expects_about(8_000.0)
}

test "a freak doesn't come back when it follows straight on from a rise that was just learned" (
  drawn: AnyHours,
  length: PartOfDay,
) {
  set_time_limit(120s)
  timetable = drawn.timetable()
  var service = Service()
  settled = timetable.settled(spare_weeks: 0)
  service.replay_until(settled, at => timetable.load(at))
  service.replay_until(settled + 2 * week, at => 2.0 * timetable.load(at))
  service.replay_until(service.now + length, at => 40.0 * timetable.load(at))
  service.replay_until(settled + 3 * week, at => 2.0 * timetable.load(at))
  expect is_within(1.0, service.forecast().expected, 2.0 * timetable.load_of_hour(service.now))
}
