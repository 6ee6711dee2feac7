// What has been seen of one slot, week after week.

import ./normal { Activity, Direction, slight_departure }
import ./quarters { Load, Quarter }
import ./unusual { Unusual }

// A slot's pattern is the mean of its first four weeks, and then moves a quarter of the way.
const pattern_weeks = 4

// A slot that hasn't been seen for this long has to be learned again.
const lifetime = 5 * quarters.per_week

// Two sightings of a slot only count as different weeks if they're this far apart. When the clocks
// go back, a slot comes twice in a night.
const least_spacing = 6 * quarters.per_day

// How many weeks running make an unusual load a part of the pattern. Two aren't enough for a dip,
// since Christmas and New Year's Day are a week apart.
table weeks_to_recur(direction: Direction) -> Int {
  :above => 2
  :below => 3
}

// The latest weeks in a row that were unusual in the same way, and the least unusual of their
// loads.
data Streak {
  direction: Direction,
  weeks: Int where 1 <= it <= 3,
  mildest: Load,
  activity: Activity,
}

fn Streak.new(week: Unusual) -> Streak {
  Streak { direction: week.direction, weeks: 1, mildest: week.load, activity: week.activity }
}

pub type Sightings {
  pub readonly last: Quarter,
  pub readonly last_load: Load,
  agreeing_weeks: Int where 1 <= it <= pattern_weeks = 1,
  streak: Streak? = none,

  // When it had the latest load that the pattern has taken in.
  learned: Quarter,

  // The week that was taken for a weekly peak or dip, while it may yet turn out to have been the
  // start of a change to all traffic.
  pub readonly recurred: Unusual? = none,
}
  claim @learned <= @last
  claim if @streak is some(streak) { streak.weeks < weeks_to_recur(streak.direction) }

pub fn Sightings.new(quarter: Quarter, load: Load) -> Sightings {
  Sightings { last: quarter, last_load: load, learned: quarter }
}

pub fn Sightings.has_lapsed(self, now: Quarter) -> Bool { now - @last > lifetime }

pub fn Sightings.is_new_week(self, now: Quarter) -> Bool { now - @last >= least_spacing }

// One week alone can't be trusted, since its load may have been the freak.
pub fn Sightings.is_trusted(self) -> Bool { @agreeing_weeks >= 2 }

// Returns true if the pattern has taken in a load that was seen at or after this quarter.
pub fn Sightings.has_learned_since(self, quarter: Quarter) -> Bool { @learned >= quarter }

pub fn Sightings.settle(edit self) { @recurred = none }

// Whether they only differ in what's settled.
pub spec fn Sightings.is_alike(self, other: Sightings) -> Bool {
  identical(Sightings { ..self, recurred: none }, Sightings { ..other, recurred: none })
}

pub fn Sightings.was_freak(self, direction: Direction) -> Bool { @streak?.direction == direction }

pub fn Sightings.was_any_freak(self) -> Bool { @streak is not none }

pub fn Sightings.was_busy_freak(self) -> Bool { @streak?.activity == :busy }

pub spec fn Sightings.was_spike_of(self, load: Load) -> Bool {
  @streak is some(streak)
    and streak.direction is :above
    and streak.weeks == 1
    and identical(streak.mildest, load)
}

// Whether this is `earlier` after an ordinary week, whatever has been settled meanwhile.
pub spec fn Sightings.is_after_ordinary(
  self,
  earlier: Sightings,
  quarter: Quarter,
  load: Load,
) -> Bool {
  @last == quarter
    and @learned == quarter
    and identical(@last_load, load)
    and @streak is none
    and @agreeing_weeks == min(earlier.agreeing_weeks + 1, 4)
}

pub fn Sightings.is_like_last_week(self, load: Load, tolerance: F64) -> Bool {
  slight_departure(@last_load, load, tolerance) is none
}

// Returns the share of the way that the pattern should move toward this week's load.
pub fn Sightings.add_ordinary(edit self, quarter: Quarter, load: Load) -> F64 {
  claim 0.0 <= result <= 0.6

  agreeing_weeks = min(@agreeing_weeks + 1, pattern_weeks)
  self = Sightings {
    last: quarter,
    last_load: load,
    agreeing_weeks,
    learned: quarter,
    recurred: @recurred,
  }

  1.0 / F64(@agreeing_weeks)
}

// Returns the slot's new usual load if it has now been unusual for enough weeks running.
pub fn Sightings.add_unusual(edit self, week: Unusual, is_in_rise: Bool) -> Load? {
  proved require week.quarter >= @last

  // Like a gap, an outage doesn't make the slot start learning a rise again.
  if is_in_rise and week.direction is :below and @was_freak(:above) {
    @last = week.quarter
    return none
  }

  streak = match @streak {
    some(earlier) if earlier.is_continued_by(week) => earlier.extended(week.load)
    else => Streak(week)
  }

  if streak.weeks >= weeks_to_recur(week.direction) { return @recur(week, streak.mildest) }

  @last = week.quarter
  @last_load = week.load
  @streak = streak
  none
}

// Returns the load to learn, which is the mildest week of a dip, and usually this week of a peak.
// But if this week is a spike even on top of the mildest, either of them may be the freak, since
// this one may be a rise. Then only the mildest is learned, and this week starts a streak of its
// own.
fn Sightings.recur(edit self, week: Unusual, mildest: Load) -> Load {
  proved require week.quarter >= @last

  is_higher = slight_departure(mildest, week.load, week.tolerance) == :above
  self = Sightings {
    last: week.quarter,
    last_load: week.load,
    agreeing_weeks: 2,
    streak: if is_higher { Streak(week) } else { none },
    learned: if is_higher { @last } else { week.quarter },
    recurred: week,
  }

  if week.direction is :above and not is_higher { week.load } else { mildest }
}

// The earlier weeks don't count if a change of level has since explained them.
fn Streak.is_continued_by(self, week: Unusual) -> Bool {
  @direction == week.direction
    and slight_departure(week.usual, @mildest, week.tolerance) == @direction
}

fn Streak.extended(self, load: Load) -> Streak {
  mildest = if @direction is :above { min(@mildest, load) } else { max(@mildest, load) }
  Streak { ..self, weeks: @weeks + 1, mildest }
}
