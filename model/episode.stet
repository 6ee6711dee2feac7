// A run of spikes, or of dips. It's kept apart from what's normal, so if it ends it leaves no
// trace, and if it lasts it becomes the new level.

import ./calendar { Calendar }
import ./functions
import ./normal { Direction, departure }
import ./quarters { Load, Quarter }
import ./sightings { Unusual }
import ./week { Slot }

// The forecast follows a rise after this many quarters, which is more than one reading can touch.
const followed_after = 2 * quarters.per_hour

// A fall takes longer to believe than a rise, since acting on it means shutting servers down.
table accepted_after(direction: Direction) -> Int {
  :above => quarters.per_day
  :below => 2 * quarters.per_day
}

// Up to this many dips at busy times are a short outage, which says nothing of a rise or a fall.
const longest_outage = 2 * quarters.per_hour

// The level falls to no less than this share at a time, since a level of zero could never rise.
const deepest_fall = 0.05

// A quarter's ratio to its usual load is taken as if that were at least this, since it may be zero.
const least_usual = 0.1

// A run is over if a day passes with nothing added to it.
const lifetime = quarters.per_day

// A small crowd at a dead hour is a huge ratio, and mustn't be multiplied into the morning's rush.
// So a rise is projected to add at most this many times the most that it has added so far.
const most_growth = 4.0

pub type Episode {
  pub readonly direction: Direction,
  pub readonly first: Quarter,
  pub readonly last: Quarter,
  last_slot: Slot,
  pub readonly length: Int = 0,

  // A slot that has learned a load since this quarter already has the run's change in its pattern.
  pub readonly changed_at: Quarter,

  // The usual and the actual load of the last few quarters, smoothed.
  recent_usual: Load,
  recent_load: Load,

  highest_usual: Load = 0.0,
  highest_excess: Load = 0.0,
  was_busy: Bool = false,

  // The latest quarters that point to a change of level, up to as many as it takes to accept one.
  pub readonly evidence: List<Unusual> = [],
}
  claim @evidence.size <= accepted_after(@direction) and @evidence.size <= @length
  claim @length <= @last - @first + 1 and @first <= @last and @first <= @changed_at

// Starts a run at this quarter, which then has to be added like any other.
pub fn Episode.new(first: Unusual) -> Episode {
  Episode {
    direction: first.direction,
    first: first.quarter,
    last: first.quarter,
    last_slot: first.slot,
    changed_at: first.quarter,
    recent_usual: first.usual,
    recent_load: first.load,
  }
}

// A quarter that the weekly pattern has been changed to explain doesn't also count toward a change
// of level. Nor does that time last week, if the run is still short of evidence, as it stays for a
// service that's seldom open. A later freak could make up the rest.
pub fn Episode.add(edit self, next: Unusual, is_explained: Bool) {
  proved require next.quarter >= @first + @length

  @last = next.quarter
  @last_slot = next.slot
  @length += 1
  @recent_usual = (@recent_usual + next.usual) / 2.0
  @recent_load = (@recent_load + next.load) / 2.0
  @highest_usual = max(@highest_usual, next.usual)
  @highest_excess = max(@highest_excess, next.load - next.usual)
  @was_busy = @was_busy or not next.is_quiet
  if is_explained {
    if @evidence.size < accepted_after(@direction) {
      @evidence.retain(each => each.slot != next.slot)
    }

    return
  }

  @evidence.push(next)
  if @evidence.size > accepted_after(@direction) { _ = @evidence.remove(0) }
}

// Traffic has changed again if a slot that has learned the run is still unusual. The run goes on,
// but it's measured from here, and no slot has learned it yet.
pub fn Episode.change_again(edit self, next: Unusual) {
  proved require next.quarter >= @first

  @changed_at = next.quarter
  @recent_usual = next.usual
  @recent_load = next.load
}

// A rise that has gone on for over a day is no freak, so it waits out quiet times and events.
pub fn Episode.outlasts_closing(self) -> Bool {
  @direction is :above and @last - @first > quarters.per_day
}

pub fn Episode.has_lapsed(
  self,
  now: Quarter,
  announced: Calendar,
  is_quiet: fn(Slot) -> Bool,
) -> Bool {
  spec is_all_busy = (every slot: Slot { not is_quiet(slot) }) and announced.is_free(@last, now)
  claim if now - @last <= 24 * 4 { not result } else if not @outlasts_closing() { result }
  claim if now - @last > 24 * 4 and is_all_busy { result }

  passed = now - @last
  if passed <= lifetime { return false }
  if not @outlasts_closing() { return true }

  var busy = 0
  for ahead in 1..=min(passed, quarters.per_week) {
    invariant busy <= lifetime

    if is_quiet((@last_slot + ahead) % quarters.per_week) { continue }
    for weeks in 0..1 + (passed - ahead) / quarters.per_week {
      invariant if is_all_busy { busy >= ahead - 1 + weeks }

      if not announced.is_planned(@last + ahead + weeks * quarters.per_week) { busy += 1 }
      if busy > lifetime { return true }
    }
  }

  false
}

pub fn Episode.is_followed(self) -> Bool { @direction is :above and @length >= followed_after }

pub fn Episode.is_long_outage(self) -> Bool {
  @evidence.count(each => not each.is_quiet) > longest_outage
}

// Returns the load that a quarter will have if the run goes on. Where under one request was usual,
// the run is no multiple of that, so the rest of it is taken to be added to every quarter.
pub fn Episode.projected(self, usual: Load) -> F64 {
  claim 0.0 <= result <= 1e29

  base = max(@recent_usual, 1.0)
  scaled = usual + (@recent_load - @recent_usual) * (usual + (base - @recent_usual)) / base
  scaled.clamp(0.0, usual + most_growth * @highest_excess)
}

pub fn Episode.recent_ratio(self) -> F64 { ratio(@recent_load, @recent_usual) }

pub fn ratio(load: Load, usual: Load) -> F64 {
  claim 0.0 <= result <= 1e30

  load / max(usual, least_usual)
}

// Returns true if an ordinary quarter doesn't end the run. A quiet time says nothing of a rise at
// busy ones, and any load may be too small for the run to show in it.
pub fn Episode.is_hidden_in(self, usual: Load, is_quiet: Bool, tolerance: F64) -> Bool {
  if is_quiet and @was_busy and @direction is :above { return true }
  usual < @highest_usual / 4.0 and departure(usual, @projected(usual), tolerance) is none
}

// Returns true if the run mostly differs from the same time last week.
pub fn Episode.is_novel(self) -> Bool {
  @evidence.count(each => each.is_like_last_week) < @evidence.size / 2
}

// Returns what to multiply the level by, once the run has lasted. It's the median, so that a freak
// spike on top of a lasting rise is left out. If one factor doesn't explain most of the run, the
// traffic has changed its shape, and that's for the pattern to learn.
pub fn Episode.lasting_change(self) -> F64? {
  claim if result is some(factor) { 0.01 <= factor <= 1e30 }

  if @evidence.size < accepted_after(@direction) { return none }

  factor = if @direction is :above { median_ratio(@evidence) } else { try @fall_when_busy() }
  if misfits(@evidence, factor) > @evidence.size / 4 { none } else { max(factor, deepest_fall) }
}

// Only busy times show how far traffic has fallen, and it takes more of them than a short outage.
fn Episode.fall_when_busy(self) -> F64? {
  claim if result is some(factor) { 0.0 <= factor <= 1e30 }

  busy = @evidence.filter(each => not each.is_quiet)
  if busy.is_empty() { return none }

  factor = median_ratio(busy)
  if busy.size - misfits(busy, factor) > longest_outage { factor } else { none }
}

fn median_ratio(evidence: [Unusual]) -> F64 {
  proved require not evidence.is_empty()
  claim 0.0 <= result <= 1e30

  ratios = evidence.map(each => ratio(each.load, each.usual))
  functions.quantiles(ratios, [0.5], 0.0, 1e30)[0]
}

// Counts the quarters that would still be unusual if the level were multiplied by this.
fn misfits(evidence: [Unusual], factor: F64) -> Int {
  proved require 0.0 <= factor <= 1e30

  evidence.count(each => departure(factor * each.usual, each.load, each.tolerance) is not none)
}

// Whether a rise has a day of quarters, most of them unlike last week, and one factor explains
// three in four of them.
pub spec fn Episode.is_new_level(self) -> Bool {
  @evidence.size >= 24 * 4
    and @evidence.count(each => each.is_like_last_week) < 48
    and misfits(@evidence, median_ratio(@evidence)) <= 24
}
