// Each slot learns by itself, week by week, so its pattern can take in some or all of a change
// while the run that shows that change is still open. That's the slot's head start. This module has
// the cases and what follows from each, so that no change is counted twice.

import ./learner { Learner }
import ./normal { Activity, Normal, departure, slight_departure }
import ./onset
import ./quarters { Load, Quarter }
import ./run { Run }
import ./sightings { Sightings }
import ./stretch { Stretch }
import ./unusual { Unusual }
import ./week { Place }

// A peak holds the load that was usual before it.
type HeadStart =
  // The pattern has none of the change.
  | nothing
  // It has taken in a load since traffic changed, by smoothing or as a weekly dip.
  | learned
  // It has taken in a load since traffic changed, and has a new weekly peak.
  | learned_as_peak(Load)
  // It has a new weekly peak whose load is from before traffic changed. That may be a real peak, a
  // freak that came a week before the rise, or a part of the rise from before a break in the run.
  | earlier_peak(Load)
  // It has a new weekly dip from before traffic changed, which may likewise be part of the fall.
  | earlier_dip

fn HeadStart.new(seen: Sightings, changed_at: Quarter) -> HeadStart {
  has_learned = seen.has_learned_since(changed_at)
  match seen.recurred {
    some(week) if week.direction is :above => if has_learned {
      :learned_as_peak(week.usual)
    } else {
      :earlier_peak(week.usual)
    }
    some(_) => if has_learned { :learned } else { :earlier_dip }
    none => if has_learned { :learned } else { :nothing }
  }
}

// An earlier peak or dip is only a head start on a run that goes its way, and if the slot was last
// seen after the change began. `start` finds when that was, which is slow.
fn HeadStart.on(self, run: Run, seen: Sightings, start: fn() -> Quarter) -> HeadStart {
  if self is not :earlier_peak(_) | :earlier_dip { return self }
  if seen.recurred?.direction == run.direction and seen.last >= start() { self } else { :nothing }
}

// Returns a slot's load under a change that would take it from `usual` to `changed`. A head start
// only lets it go as far as its last load. The last load of a new peak may have been a freak, so
// that only counts up to what the change alone would make of the load before the peak.
fn HeadStart.load(self, seen: Sightings, usual: F64, changed: F64, change: fn(Load) -> F64) -> F64 {
  match self {
    :nothing => changed
    :learned | :earlier_dip => toward_last_load(seen, usual, changed)
    :learned_as_peak(before) | :earlier_peak(before) =>
      toward_last_load(seen, usual, max(usual, change(before)))
  }
}

fn toward_last_load(seen: Sightings, from: F64, to: F64) -> F64 {
  proved require from >= 0.0 and to >= 0.0

  seen.last_load.clamp(min(from, to), max(from, to))
}

// Returns the load that a quarter will have if the run goes on.
pub fn projected(learner: Learner, run: Run, place: Place) -> F64 {
  claim 0.0 <= result <= 1e29

  usual = learner.normal.usual(place)
  seen = learner.remembered(place) else return usual
  stretch = unlearned_stretch(run, seen, learner.activity(place)) else return usual
  changed_at = run.changed_at(stretch.activity)
  ahead = HeadStart(seen, changed_at).on(run, seen, () => {
    onset.start_of_run(learner, run, changed_at, stretch.recent_ratio(), place.quarter)
  })

  ahead.load(seen, usual, stretch.projected(usual), before => stretch.projected(before))
}

// Returns the stretch that a slot is forecast by. Of those that its pattern hasn't learned, that's
// the one of its own kind, or else the busiest.
fn unlearned_stretch(run: Run, seen: Sightings, activity: Activity) -> read Stretch? {
  for kind in [activity, :busy, :quiet, :closed] {
    for each in run.stretches {
      if each.activity == kind and not seen.has_learned_since(run.changed_at(kind)) { return each }
    }
  }

  none
}

// The level has just been multiplied by `factor`, for a change that began at `start`. Returns what
// a slot's usual load should be instead, or none if it had no head start.
pub fn at_new_level(
  leveled: Normal,
  run: Run,
  factor: F64,
  start: Quarter,
  seen: Sightings,
  place: Place,
) -> Load? {
  proved require 0.01 <= factor <= 1e30
  claim if result is not none {
    seen.last >= run.changed_at(:busy) or seen.recurred is not none
  }

  ahead = HeadStart(seen, run.changed_at(:busy)).on(run, seen, () => start)
  if ahead is :nothing { return none }

  changed = leveled.usual(place)
  usual = changed / factor

  // If the last load was about the earlier peak times the rise, the peak is taken to be real, and
  // the slot gets both. A freak of that size looks the same, but spare servers cost less than
  // missing ones.
  is_peak_and_rise =
    ahead is :earlier_peak(_) and seen.is_like_last_week(changed, leveled.tolerance())

  // Only a rise can have passed for a peak.
  if is_peak_and_rise or factor <= 1.0 { return toward_last_load(seen, usual, changed) }
  ahead.load(seen, usual, changed, before => factor * before)
}

// Returns true if the slot has taken this run for a weekly peak, as it only can with a rise.
pub fn has_learned_as_peak(seen: Sightings, run: Run) -> Bool {
  run.direction is :above and HeadStart(seen, run.changed_at(:busy)) is :learned_as_peak(_)
}

// Returns true if a quarter is only ordinary because its slot has this rise as a peak. It's then no
// sign that the rise has ended.
pub fn hides(learner: Learner, run: Run, seen: Sightings, place: Place, load: Load) -> Bool {
  run.direction is :above
    and HeadStart(seen, run.changed_at(:busy)) is :learned_as_peak(_) | :earlier_peak(_)
    and departure(projected(learner, run, place), load, learner.normal.tolerance()) is none
}

// A freak a week before a rise passes for a weekly peak. If the rise explains a quarter's load
// without that peak, this returns what was usual before it.
pub fn usual_before_freak(seen: Sightings, rise: Run?, unusual: Unusual) -> Load? {
  run = try rise
  stretch = try unlearned_stretch(run, seen, unusual.activity)
  :earlier_peak(before) = HeadStart(seen, run.changed_at(stretch.activity)) else return none
  miss = slight_departure(stretch.projected(before), unusual.load, unusual.tolerance)
  if miss is none { before } else { none }
}
