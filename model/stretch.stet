// The part of a run that was seen at one kind of time. Each has its own size and its own clock, so
// a few requests out of hours neither resize what the open hours saw, nor make it last.

import ./calendar { Calendar }
import ./normal { Activity, Direction, departure }
import ./quarters { Load, Quarter }
import ./unusual { Unusual }
import ./week { Slot }

// A stretch is over if a day passes with nothing added to it.
pub const lifetime = quarters.per_day

const longest_pause = 4 * quarters.per_hour

// A freak of two hours can touch this many quarters, and it takes one more to outvote it.
const longest_freak = 2 * quarters.per_hour + 1
const quarters_kept = 2 * longest_freak + 1

// A small crowd at a dead hour is a huge ratio, and mustn't be multiplied into the morning's rush.
// So a rise is projected to add at most this many times the most that it has added so far.
const most_growth = 4.0

// A change is only taken to be too small to show at a time with under this share of the highest
// load that it was seen at. Otherwise one that had tailed off would hide in every ordinary quarter,
// and never end.
const share_to_hide = 0.25

pub type Stretch {
  pub readonly direction: Direction,
  pub readonly activity: Activity,
  pub readonly first: Quarter,
  pub readonly last: Quarter,
  last_slot: Slot,

  // The usual and the actual load of the last few quarters, smoothed.
  recent_usual: Load,
  recent_load: Load,

  highest_usual: Load,
  highest_excess: Load,

  latest: List<Unusual>,
}
  claim 1 <= @latest.size <= quarters_kept

pub fn Stretch.new(first: Unusual) -> Stretch {
  Stretch {
    direction: first.direction,
    activity: first.activity,
    first: first.quarter,
    last: first.quarter,
    last_slot: first.slot,
    recent_usual: first.usual,
    recent_load: first.load,
    highest_usual: first.usual,
    highest_excess: max(first.load - first.usual, 0.0),
    latest: [first],
  }
}

pub fn Stretch.add(edit self, next: Unusual) {
  // What was seen before a night or a weekend isn't recent any more.
  has_paused = next.quarter - @last > longest_pause
  @recent_usual = if has_paused { next.usual } else { halfway(@recent_usual, next.usual) }
  @recent_load = if has_paused { next.load } else { halfway(@recent_load, next.load) }
  @last = next.quarter
  @last_slot = next.slot
  @highest_usual = max(@highest_usual, next.usual)
  @highest_excess = max(@highest_excess, next.load - next.usual)
  @latest.push(next)
  if @latest.size > quarters_kept { _ = @latest.remove(0) }
}

fn halfway(from: Load, to: Load) -> Load {
  claim never panics

  (from + to) / 2.0
}

// Sizes the stretch to be carried over a weekend or into an event. It takes the median of its
// latest quarters, less any that are spikes on top of what it has held for over two hours.
pub fn Stretch.leave_out_freaks(edit self) {
  ranked = @latest.sorted_by(each => each.ratio())
  held = ranked[max(ranked.size - 1 - longest_freak, 0)].ratio()
  freaks = ranked.count(each => departure(held * each.usual, each.load, each.tolerance) == :above)
  median = ranked[max(ranked.size - 1 - freaks, 0) / 2]
  @recent_usual = median.usual
  @recent_load = median.load
}

// A rise that has gone on for over 24 hours by the clock is no freak, so it waits out quiet times
// and events. It can still be far short of the day's worth of quarters that makes a new level.
pub fn Stretch.can_wait(self) -> Bool { @direction is :above and @last - @first > quarters.per_day }

// Returns true if over a day has passed with nothing added. For a stretch that can wait, only busy
// quarters outside events count toward that day.
pub fn Stretch.has_lapsed(
  self,
  now: Quarter,
  announced: Calendar,
  is_quiet: fn(Slot) -> Bool,
) -> Bool {
  spec is_all_busy = (every slot: Slot { not is_quiet(slot) }) and announced.is_free(@last, now)
  claim if now - @last <= 24 * 4 { not result } else if not @can_wait() { result }
  claim if now - @last > 24 * 4 and is_all_busy { result }

  passed = now - @last
  if passed <= lifetime { return false }
  if not @can_wait() { return true }

  // Asking whether a slot is quiet is slow, and the answer is the same in every week. So the outer
  // loop asks once for each slot. Events differ from week to week, so the inner loop goes through
  // each time that the slot has come round.
  var busy = 0
  for ahead in 1..=min(passed, quarters.per_week) {
    invariant busy <= lifetime

    if is_quiet((@last_slot + ahead) % quarters.per_week) { continue }
    for weeks in 0..1 + (passed - ahead) / quarters.per_week {
      invariant if is_all_busy { busy >= ahead - 1 + weeks }

      if not announced.is_planned(@last + ahead + weeks * quarters.per_week) { busy += 1 }
      if busy > lifetime { return true }
    }
  }

  false
}

// Returns the load that a quarter will have if the stretch goes on.
pub fn Stretch.projected(self, usual: Load) -> F64 {
  claim 0.0 <= result <= 1e29

  // If it has shrunk to a trickle, what it once added is no guide.
  most_added = @added_to(@highest_usual).clamp(0.0, @highest_excess)
  (usual + @added_to(usual)).clamp(0.0, usual + most_growth * most_added)
}

// Where under one request was usual, the stretch is no multiple of that, so the rest of it is taken
// to be added to every quarter.
fn Stretch.added_to(self, usual: Load) -> F64 {
  claim result.abs() <= 1e58

  base = max(@recent_usual, 1.0)
  (@recent_load - @recent_usual) * (usual + (base - @recent_usual)) / base
}

pub fn Stretch.recent_ratio(self) -> F64 { unusual.ratio(@recent_load, @recent_usual) }

// Returns true if an ordinary quarter doesn't end the stretch. A quiet time says nothing of a rise
// at busy ones, and any load may be too small for a change to show in it.
pub fn Stretch.is_hidden_in(self, usual: Load, activity: Activity, tolerance: F64) -> Bool {
  if @direction is :above and @activity is :busy and activity is not :busy { return true }
  usual < share_to_hide * @highest_usual and departure(usual, @projected(usual), tolerance) is none
}
