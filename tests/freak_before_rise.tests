// A freak a week before a rise passes for a weekly peak, but isn't multiplied by the rise. A real
// peak is.

import ./traffic {
  FewTimes, HugeTimes, LongHours, PartOfDay, Service, TimeOfWeek, Timetable, day, hour, is_within,
  rhythm, time, week, weekdays,
}

test "a spike doesn't come back on top of a rise that begins a week later" {
  var service = Service.trained()
  service.run_week(3.0)
  service.run_until(5 * week + 2 * day)
  service.run_until(6 * week, times: 5.0)
  expect service.expects_at_noon(5.0)
}

test "a freak doesn't come back on top of a rise, whichever day that begins on" {
  weekday = each(weekdays)
  (freak, rise) = each((20.0, 2.0), (3.0, 5.0))
  var service = Service()
  service.work_until(time(5, weekday, 10))
  service.work_until(time(5, weekday, 11), freak)
  expect service.last_verdicts_are(hour, :spike)
  service.work_until(time(6, weekday))
  for week_number in 7..=11 {
    service.work_until(time(week_number, weekday, 10), rise)
    expect service.expects_about(rise * 4_000.0)
  }
}

const three_days = Timetable { days: 3, hours: 8 }

test "a freak a week before a rise is in no later week of an office that opens on three days" {
  freak = each(3_000.0, 4_500.0, 20_000.0)
  var service = Service()
  service.replay_until(time(5, :monday, 10), at => three_days.load(at))
  service.replay_until(time(5, :monday, 11), _ => freak)
  service.replay_until(time(6, :monday), at => three_days.load(at))
  for number in 7..=10 {
    for hours in 9..=12 {
      service.replay_until(time(number, :monday, hours), at => 5.0 * three_days.load(at))
      expect service.expects_about(20_000.0)
    }
  }
}

test "noise in an hour that learned a rise early, after a freak, doesn't end the rise" {
  var service = Service()
  service.replay_until(time(5, :monday, 9), at => three_days.load(at))
  service.replay_until(time(5, :monday, 10), _ => 20_000.0)
  service.replay_until(time(6, :monday), at => three_days.load(at))
  low = time(6, :monday, 9) + each(0..hour)
  service.replay_until(
    time(7, :monday, 10),
    at => three_days.load(at) * if at == low { 4.0 } else { 5.0 },
  )
  expect service.expects_about(20_000.0)
}

type Quarters = Int where 0 <= it <= 4 * hour

// What may cut a run of spikes short, other than closing time.
type Break = unbroken | lull | outage | gap(Days)
type Days = Int where 1 <= it <= 6

fn Service.take_break(edit self, timetable: Timetable, kind: Break) {
  match kind {
    :unbroken => {}
    :lull => @replay_until(@now + hour, at => timetable.load(at))
    :outage => @replay_until(@now + 6 * hour, _ => 0.0)
    :gap(days) => @now += days * day + hour
  }
}

// The freak's time of the week comes `lead` open quarters into the rise.
fn expect_rise_alone(
  timetable: Timetable,
  start: Int,
  lead: Int,
  freak: Int,
  rise: Int,
  kind: Break,
) {
  rises_at = 4 * week + start
  odd = timetable.next_open(rises_at, skipping: lead)

  var service = Service()
  service.replay_until(odd - week, at => timetable.load(at))
  _ = service.report(F64(freak) * timetable.load(odd))
  expect service.last_verdicts_are(1, :spike)
  service.replay_until(rises_at, at => timetable.load(at))
  service.replay_until(timetable.next_open(odd, 2 * hour), at => F64(rise) * timetable.load(at))
  service.take_break(timetable, kind)

  // A break can put off the new level for weeks, but never adds to it.
  wanted = F64(rise) * timetable.load_of_hour(odd)
  for end in odd + week..=odd + 4 * week by week {
    service.replay_until(end, at => F64(rise) * timetable.load(at))
    expect service.forecast().expected <= 1.05 * wanted
  }

  expect service.forecast().expected >= 0.95 * wanted
}

test "a freak adds nothing to a rise a week later, whenever that begins and whatever breaks it" (
  drawn: LongHours,
  start: TimeOfWeek,
  lead: Quarters,
  freak: HugeTimes,
  rise: HugeTimes,
  kind: Break,
) {
  set_time_limit(120s)
  timetable = drawn.timetable()
  expect_rise_alone(timetable, start, lead, freak, rise, kind)
}

test "a freak adds nothing to a rise that isn't the level until its own time has come again" {
  (start, kind) = each((0, Break.gap(3)), (2 * day, Break.unbroken))
  expect_rise_alone(
    Timetable { days: 5, hours: 8, has_rhythm: true },
    start,
    lead: 0,
    freak: 2,
    rise: 2,
    kind,
  )
}

test "a weekly peak that's learned before a rise begins is multiplied like any other hour" (
  drawn: LongHours,
  start: TimeOfWeek,
  between: Quarters,
) {
  set_time_limit(120s)
  timetable = drawn.timetable()
  (peak, rise) = each((2.0, 2.0), (2.0, 5.0), (5.0, 2.0))
  odd = timetable.next_open(4 * week + start)

  // With no busy quarter between them, a peak of the rise's own size can't be told from its start.
  var busy = odd + 1
  while timetable.load(busy) < rhythm(13 * hour) / 8.0 { busy += 1 }
  rises_at = timetable.next_open(if peak == rise { busy + 1 } else { odd + 1 }, skipping: between)

  [plain, peaked] = [1.0, peak].map(times => {
    var service = Service()
    for end in [odd - week, odd] {
      service.replay_until(end, at => timetable.load(at))
      _ = service.report(times * timetable.load(end))
    }

    // A gap keeps the peak's run from going straight on into the rise's.
    service.replay_until(rises_at, at => timetable.load(at))
    service.take_break(timetable, :gap(1))
    service.replay_until(odd + week, at => rise * timetable.load(at))
    service.usual(service.now)
  }) else panic("two loads were asked for")

  expect is_within(0.1, peaked, peak * plain)
}

// What some hours were like, in as many weeks as it takes for the next to be learned.
type Earlier = freaks(FewTimes) | start_of_peak(FewTimes) | never_measured

// Returns what to multiply those hours by in this week, or none for a gap. The change is in week 5.
fn oddity(earlier: Earlier, is_rise: Bool, week_number: Int) -> F64? {
  has_begun = week_number >= if is_rise { 4 } else { 3 }
  size = match earlier {
    :freaks(times) if has_begun and week_number < 5 => F64(times)
    :start_of_peak(times) if has_begun => F64(times)
    :never_measured if week_number < 5 => return none
    else => 1.0
  }

  if is_rise { size } else { 1.0 / size }
}

test "a lasting change is counted once, whatever its first hours were like in earlier weeks" (
  earlier: Earlier,
  start: PartOfDay,
  length: PartOfDay,
  times: FewTimes,
) {
  set_time_limit(120s)
  is_rise = each(true, false)
  change = if is_rise { F64(times) } else { 1.0 / F64(times) }

  // If the change begins in hours that are new, nothing shows that they had it.
  is_unknowable = earlier is :never_measured and start == 0 and length > 0

  var service = Service()
  while service.now < 7 * week {
    at = service.now
    odd = if start <= at % week < start + length {
      oddity(earlier, is_rise, at / week)
    } else {
      1.0
    }

    if odd is some(size) {
      load = size * rhythm(at) * if at < 5 * week { 1.0 } else { change }
      is_known = at >= 6 * week + if is_unknowable { length } else { 0 }
      if is_known { expect is_within(1.0, service.usual(at), load) }
      _ = service.report(load)
    } else {
      service.now += 1
    }
  }

  if is_unknowable { expect service.forecast() fails :not_enough_history }
}
