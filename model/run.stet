// A run of spikes, or of dips. It's kept apart from what's normal, so if it ends it leaves no
// trace, and if it lasts it becomes the new level.

import ./normal { Activity, Direction, departure }
import ./quarters { Load, Quarter }
import ./sightings { Sightings }
import ./stretch { Stretch }
import ./unusual { Unusual, median_ratio }

// The forecast follows a rise after this many quarters, which is more than one reading can touch.
const followed_after = 2 * quarters.per_hour

// A fall takes longer to believe than a rise, since acting on it means shutting servers down.
table accepted_after(direction: Direction) -> Int {
  :above => quarters.per_day
  :below => 2 * quarters.per_day
}

// Up to this many dips at busy times are a short outage, which says nothing of a rise or a fall.
const longest_outage = 2 * quarters.per_hour

// The level falls to no less than this share at a time, since a level of zero could never rise.
const deepest_fall = 0.05

pub type Run {
  pub readonly direction: Direction,
  pub readonly first: Quarter,
  pub readonly last: Quarter,
  pub readonly length: Int = 0,

  // When traffic last changed, as each kind of time saw it. A slot that has learned a load since
  // then already has the change in its pattern. The level goes by the busy times.
  changes: [Quarter; 3],

  // There's at most one for each kind of time.
  pub readonly stretches: List<Stretch> = [],

  // The latest quarters that point to a change of level, up to as many as it takes to accept one.
  pub readonly evidence: List<Unusual> = [],
}
  claim @evidence.size <= accepted_after(@direction) and @evidence.size <= @length
  claim @length <= @last - @first + 1 and @first <= @last
  claim every quarter in @changes { @first <= quarter }
  claim every each in @stretches {
    each.direction == @direction and @first <= each.first and each.last <= @last
  }

// Starts a run at this quarter, which then has to be added like any other.
pub fn Run.new(first: Unusual) -> Run {
  Run {
    direction: first.direction,
    first: first.quarter,
    last: first.quarter,
    changes: [first.quarter; 3],
  }
}

pub fn Run.changed_at(self, activity: Activity) -> Quarter { @changes[Int(activity)] }

// A quarter that the weekly pattern has been changed to explain doesn't also count toward a change
// of level. Nor does that time last week, if the run is still short of evidence, as it stays for a
// service that's seldom open. A later freak could make up the rest. `seen` is the quarter's slot as
// it was before it.
pub fn Run.add(edit self, next: Unusual, seen: Sightings, is_explained: Bool) {
  proved require next.quarter >= max(@first + @length, @last) and next.direction == @direction

  @last = next.quarter
  @length += 1
  @measure(next, seen)
  if is_explained {
    if @evidence.size < accepted_after(@direction) {
      @evidence.retain(each => each.slot != next.slot)
    }

    return
  }

  @evidence.push(next)
  if @evidence.size > accepted_after(@direction) { _ = @evidence.remove(0) }
}

// Traffic has changed again if a slot that has learned the run is still unusual. The run goes on,
// but it's measured from here, and no slot has learned it yet. A quiet time only speaks for its own
// stretch, since it may just have stayed as usual all through a rise.
fn Run.measure(edit self, next: Unusual, seen: Sightings) {
  proved require next.quarter == @last and next.direction == @direction
  claim @has_latest_stretch()

  // A new stretch joins the change that the busy times last saw.
  found = @stretches.find_where(each => each.activity == next.activity)
  changed_at = @changed_at(if found is none { :busy } else { next.activity })
  has_changed_again = seen.has_learned_since(changed_at)
  @changes[Int(next.activity)] = if has_changed_again { next.quarter } else { changed_at }

  match found {
    none => @stretches.push(Stretch(next))
    some(at) if has_changed_again => @stretches[at] = Stretch(next)
    some(at) => @stretches[at].add(next)
  }
}

pub fn Run.can_wait(self) -> Bool { @stretches.any(each => each.can_wait()) }

// Returns what's left of the run by this quarter, or none if it's over.
pub fn Run.as_of(take self, now: Quarter, has_lapsed: fn(Stretch) -> Bool) -> Run? {
  @stretches.retain(each => not has_lapsed(each))
  for edit each in @stretches {
    if now - each.last > stretch.lifetime { each.leave_out_freaks() }
  }

  if @stretches.is_empty() and now - @last > stretch.lifetime { none } else { self }
}

// Returns what's left of the run after an ordinary quarter, or none if that ends it.
pub fn Run.after_ordinary(take self, usual: Load, activity: Activity, tolerance: F64) -> Run? {
  claim if result is some(left) { left.last == (old self).last }

  @stretches.retain(each => each.is_hidden_in(usual, activity, tolerance))
  @evidence.retain(quarter => @stretches.any(each => each.activity == quarter.activity))
  if @stretches.is_empty() { none } else { self }
}

// Returns the part of the run that an event's base includes, if there is one.
pub fn Run.in_event(take self) -> Run? {
  @stretches.retain(each => each.can_wait())
  for edit each in @stretches { each.leave_out_freaks() }
  if @is_followed() and not @stretches.is_empty() { self } else { none }
}

pub fn Run.is_followed(self) -> Bool { @direction is :above and @length >= followed_after }

// Any spike ends a fall, but it takes a long outage to end a rise.
pub fn Run.ends_opposite_run(self) -> Bool {
  @direction is :above or @evidence.count(each => each.activity is :busy) > longest_outage
}

// Returns true if the run mostly differs from the same time last week.
pub fn Run.is_novel(self) -> Bool {
  @evidence.count(each => each.is_like_last_week) < @evidence.size / 2
}

// Returns what to multiply the level by, once the run has enough evidence. It's the median, so that
// a freak spike on top of a rise is left out. If one factor doesn't explain most of the run, the
// traffic has changed its shape, and that's for the pattern to learn.
pub fn Run.level_factor(self) -> F64? {
  claim if result is some(factor) { 0.01 <= factor <= 1e30 }

  if @evidence.size < accepted_after(@direction) { return none }

  factor = if @direction is :above { median_ratio(@evidence) } else { try @fall_when_busy() }

  if misfits(@evidence, factor) > @evidence.size / 4 { none } else { max(factor, deepest_fall) }
}

// Only busy times show how far traffic has fallen, and it takes more of them than a short outage.
fn Run.fall_when_busy(self) -> F64? {
  claim if result is some(factor) { 0.0 <= factor <= 1e30 }

  busy = @evidence.filter(each => each.activity is :busy)
  if busy.is_empty() { return none }

  factor = median_ratio(busy)
  if busy.size - misfits(busy, factor) > longest_outage { factor } else { none }
}

// Counts the quarters that would still be unusual if the level were multiplied by this.
fn misfits(evidence: [Unusual], factor: F64) -> Int {
  proved require 0.0 <= factor <= 1e30

  evidence.count(each => departure(factor * each.usual, each.load, each.tolerance) is not none)
}

// Whether they only differ in their stretches.
pub spec fn Run.is_like(self, other: Run) -> Bool {
  identical(self, Run { ..other, stretches: @stretches })
}

// Whether the stretch that its latest quarter was added to is still going on.
pub spec fn Run.has_latest_stretch(self) -> Bool {
  any each in @stretches { each.last == @last }
}

// Whether a rise has a day of quarters, most of them unlike last week, and one factor explains
// three in four of them.
pub spec fn Run.is_new_level(self) -> Bool {
  @evidence.size >= 24 * 4
    and @evidence.count(each => each.is_like_last_week) < 48
    and misfits(@evidence, median_ratio(@evidence)) <= 24
}
