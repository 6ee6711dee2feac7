// Services that have no traffic at all outside their opening hours.

import ./traffic { Service, day, hour, is_within, rhythm, week }

data Opening { days: Int where 5 <= it <= 7, hours: Int where 8 <= it <= 24 }

type Times = Int where 2 <= it <= 1_000
type WeeklyPercent = Int where -40 <= it <= 50
type TimeOfWeek = Int where 0 <= it < week
type Quarters = Int where 0 <= it <= 4 * hour
type PartOfDay = Int where 0 <= it < day

fn Opening.load(self, at: Int) -> F64 {
  is_open = at % week < @days * day and (at - 9 * hour).floor_mod(day) < @hours * hour
  if is_open { rhythm(at) } else { 0.0 }
}

fn Opening.load_of_hour(self, at: Int) -> F64 {
  @load(at) + @load(at + 1) + @load(at + 2) + @load(at + 3)
}

// Returns the first open quarter from `start` on, after skipping this many of them.
fn Opening.next_open(self, start: Int, skipping: Int = 0) -> Int {
  var at = start
  for _ in 0..=skipping {
    while @load(at) == 0.0 { at += 1 }
    at += 1
  }

  at - 1
}

test "a rise of any size multiplies every hour alike, whenever the service is closed" (
  opening: Opening,
  times: Times,
) {
  set_time_limit(120s)
  var service = Service()
  service.replay_until(3 * week, at => opening.load(at))
  service.replay_until(4 * week, at => F64(times) * opening.load(at))
  while service.now < 5 * week {
    wanted = F64(times) * opening.load_of_hour(service.now)
    expect is_within(0.1, service.forecast().expected, wanted)
    service.replay_until(service.now + hour, at => F64(times) * opening.load(at))
  }
}

test "however traffic grows or shrinks, a closed hour is forecast none until it has some" (
  opening: Opening,
  percent: WeeklyPercent,
) {
  set_time_limit(120s)
  weekly = 1.0 + F64(percent) / 100.0
  var service = Service()
  service.replay_until(10 * week, at => weekly.pow(F64(at) / F64(week)) * opening.load(at))

  // From here the traffic is steady, and the closed hours have too few requests to be spikes. They
  // move the pattern a quarter of the way, as any ordinary load does.
  reached = weekly.pow(10.0)
  while service.now < 11 * week {
    is_closed = opening.load_of_hour(service.now) == 0.0
    if is_closed { expect service.forecast().expected < 0.5 }
    service.replay_until(service.now + hour, at => max(reached * opening.load(at), 5.0))
    if is_closed {
      expect is_within(1.0, service.usual(service.now - 1), 5.0 / 4.0)
    }
  }
}

// What may cut a run of spikes short, other than closing time.
type Break = unbroken | lull | outage | gap(Days)
type Days = Int where 1 <= it <= 6

fn Service.take_break(edit self, opening: Opening, kind: Break) {
  match kind {
    :unbroken => {}
    :lull => @replay_until(@now + hour, at => opening.load(at))
    :outage => @replay_until(@now + 6 * hour, _ => 0.0)
    :gap(days) => @now += days * day + hour
  }
}

// The freak's time of the week comes `lead` open quarters into the rise.
fn expect_rise_alone(opening: Opening, start: Int, lead: Int, freak: Int, rise: Int, kind: Break) {
  rises_at = 4 * week + start
  odd = opening.next_open(rises_at, skipping: lead)

  var service = Service()
  service.replay_until(odd - week, at => opening.load(at))
  _ = service.report(F64(freak) * opening.load(odd))
  expect service.last_verdicts_are(1, :spike)
  service.replay_until(rises_at, at => opening.load(at))
  service.replay_until(opening.next_open(odd, 2 * hour), at => F64(rise) * opening.load(at))
  service.take_break(opening, kind)

  // A break can put off the new level for weeks, but never adds to it.
  wanted = F64(rise) * opening.load_of_hour(odd)
  for end in odd + week..=odd + 4 * week by week {
    service.replay_until(end, at => F64(rise) * opening.load(at))
    expect service.forecast().expected <= 1.05 * wanted
  }

  expect service.forecast().expected >= 0.95 * wanted
}

test "a freak adds nothing to a rise a week later, whenever that begins and whatever breaks it" (
  opening: Opening,
  start: TimeOfWeek,
  lead: Quarters,
  freak: Times,
  rise: Times,
  kind: Break,
) {
  set_time_limit(120s)
  expect_rise_alone(opening, start, lead, freak, rise, kind)
}

test "a freak adds nothing to a rise that isn't the level until its own time has come again" {
  (start, kind) = each((0, Break.gap(3)), (2 * day, Break.unbroken))
  expect_rise_alone(Opening { days: 5, hours: 8 }, start, lead: 0, freak: 2, rise: 2, kind)
}

test "a weekly peak that's learned before a rise begins is multiplied like any other hour" (
  opening: Opening,
  start: TimeOfWeek,
  calm: Quarters,
) {
  set_time_limit(120s)
  (peak, rise) = each((2.0, 2.0), (2.0, 5.0), (5.0, 2.0))
  odd = opening.next_open(4 * week + start)

  // With no busy quarter between them, a peak of the rise's own size can't be told from its start.
  var busy = odd + 1
  while opening.load(busy) < rhythm(13 * hour) / 8.0 { busy += 1 }
  rises_at = opening.next_open(if peak == rise { busy + 1 } else { odd + 1 }, skipping: calm)

  [plain, peaked] = [1.0, peak].map(times => {
    var service = Service()
    for end in [odd - week, odd] {
      service.replay_until(end, at => opening.load(at))
      _ = service.report(times * opening.load(end))
    }

    // A gap keeps the peak's run from going straight on into the rise's.
    service.replay_until(rises_at, at => opening.load(at))
    service.take_break(opening, :gap(1))
    service.replay_until(odd + week, at => rise * opening.load(at))
    service.usual(service.now)
  }) else panic("two loads were asked for")

  expect is_within(0.1, peaked, peak * plain)
}

// A service that has 1,000 requests a quarter, for the first hours of the week's first days.
data Schedule { days: Int where 1 <= it <= 7, hours: Int where 1 <= it <= 24 }

fn Schedule.load(self, at: Int) -> F64 {
  if at % week < @days * day and at % day < @hours * hour { 1_000.0 } else { 0.0 }
}

fn Schedule.load_of_hour(self, at: Int) -> F64 {
  @load(at) + @load(at + 1) + @load(at + 2) + @load(at + 3)
}

// Returns the weeks that it takes for the measure of noise to be learned from open quarters alone.
fn Schedule.weeks_to_settle(self) -> Int { 2 + 200.ceil_div(@days * @hours * hour) }

test "once a rise has gone on for over a day, no closing time makes a forecast miss it" (
  schedule: Schedule,
  start: TimeOfWeek,
  times: Times,
  reports_when_closed: Bool,
) {
  set_time_limit(120s)
  var service = Service()
  settled = schedule.weeks_to_settle() * week
  service.replay_until(settled + start, at => schedule.load(at))

  // These are the open quarters since the rise began, or since a day's closure cut it short.
  var risen = List<Int>()
  while service.now < settled + 4 * week {
    load = F64(times) * schedule.load(service.now)
    if risen.last() is some(latest) {
      if latest - risen[0] > day and risen.size >= 2 * hour {
        wanted = F64(times) * schedule.load_of_hour(service.now)
        if load > 0.0 { expect is_within(1.0, service.forecast().expected, wanted) }
      } else if service.now - latest > day and latest - risen[0] <= day {
        risen.clear()
      }
    }

    if load > 0.0 { risen.push(service.now) }
    if load > 0.0 or reports_when_closed { _ = service.report(load) } else { service.now += 1 }
  }
}

test "a freak doesn't come back when it follows straight on from a rise that was just learned" (
  schedule: Schedule,
  length: PartOfDay,
) {
  set_time_limit(120s)
  var service = Service()
  settled = schedule.weeks_to_settle() * week
  service.replay_until(settled, at => schedule.load(at))
  service.replay_until(settled + 2 * week, at => 2.0 * schedule.load(at))
  service.replay_until(service.now + length, at => 40.0 * schedule.load(at))
  service.replay_until(settled + 3 * week, at => 2.0 * schedule.load(at))
  expect is_within(1.0, service.forecast().expected, 2.0 * schedule.load_of_hour(service.now))
}

test "however long a noisy service is closed, its band holds its open hours, which are ordinary" {
  set_time_limit(120s)
  schedule = Schedule { days: each(1, 3, 5, 7), hours: each(2, 4, 8, 16, 23) }
  var service = Service()
  _ = service.scatter_until(schedule.weeks_to_settle() * week, at => schedule.load(at))

  // Hours overlap, so it takes hundreds of them to measure a share.
  weeks = 300.ceil_div(schedule.days * schedule.hours)
  record = service.keep_record_until(service.now + weeks * week, at => schedule.load(at))

  // The band also allows for hours that are partly open, which are the noisier ones.
  expect 0.9 <= record.held <= 0.99 and record.above <= 0.05
  expect record.ordinary >= 0.99
}

fn Service.width_when_open(self) -> F64 {
  forecast = @forecast()
  (forecast.high - forecast.low) / forecast.expected
}

test "an office's band widens with recent errors, and narrows once they're old" {
  schedule = Schedule { days: 5, hours: 8 }
  var service = Service()
  service.replay_until(4 * week, at => schedule.load(at))
  service.noise = 0.08
  service.replay_until(4 * week + 2 * day, at => schedule.load(at))
  service.noise = 0.0
  service.replay_until(5 * week, at => schedule.load(at))
  expect service.width_when_open() > 0.1
  service.replay_until(6 * week, at => schedule.load(at))
  expect service.width_when_open() < 0.06
}

test "a week of empty hours, with all the open ones missed, leaves the band its width" {
  schedule = Schedule { days: each(1, 5), hours: each(2, 8) }
  var service = Service()
  _ = service.scatter_until(6 * week, at => schedule.load(at))
  while service.now < 8 * week {
    if schedule.load(service.now) == 0.0 { _ = service.report(0.0) } else { service.now += 1 }
  }

  expect service.width_when_open() > 0.3
}
