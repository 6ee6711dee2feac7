// Finds when a change to all traffic began. A run doesn't show that if it was cut short and began
// again, so each slot votes by what it last saw.

import ./learner { Learner }
import ./normal { Direction, slight_departure }
import ./quarters { Quarter }
import ./run { Run }
import ./sightings { Sightings }
import ./unusual { Unusual }
import ./week { Place }

// A run may be the rest of an earlier one that a weekend, a gap or a lull cut short. But if traffic
// has changed again, what was learned before that is the first change's.
pub fn start_of_run(
  learner: Learner,
  run: Run,
  changed_at: Quarter,
  factor: F64,
  now: Quarter,
) -> Quarter {
  proved require 0.0 <= factor <= 1e30

  if changed_at > run.first { return changed_at }
  min(start_of_change(learner, run.direction, factor, now), changed_at)
}

// Returns true if a week that was taken for a weekly peak or dip was part of a change to all
// traffic, which would have left freaks in other slots.
pub fn is_part_of_change(
  learner: Learner,
  week: Unusual,
  last_seen: Quarter,
  now: Quarter,
) -> Bool {
  if not learner.sightings.any(each => each is some(other) and other.was_freak(week.direction)) {
    return false
  }

  is_in_rise =
    week.direction is :above and learner.runs.rise() is some(run) and week.quarter >= run.first
  is_in_rise or start_of_change(learner, week.direction, week.ratio(), now) <= last_seen
}

// Returns the earliest quarter from which the slots' votes for a change add up to the most.
fn start_of_change(learner: Learner, direction: Direction, factor: F64, now: Quarter) -> Quarter {
  proved require 0.0 <= factor <= 1e30

  var votes = List<(Quarter, Vote)>()
  for slot, each in learner.sightings {
    if each is some(seen) {
      votes.push(
        (seen.last, vote_of(learner, seen, Place { quarter: now, slot }, direction, factor))
      )
    }
  }

  votes.sort_by(each => each.0)
  var start = now, lead = 0
  for (quarter, vote) in reverse votes {
    lead += vote
    if lead >= 0 {
      start = quarter
      lead = 0
    }
  }

  start
}

type Vote = Int where -1 <= it <= 1

// Says whether all traffic had changed by this factor when the slot was last seen: 1 for yes, -1
// for no, and 0 if it can't tell. That's so if it was a freak the other way, if it's too quiet to
// show the change, or if it took a change of just that size for a weekly peak or dip.
fn vote_of(
  learner: Learner,
  seen: Sightings,
  place: Place,
  direction: Direction,
  factor: F64,
) -> Vote {
  proved require 0.0 <= factor <= 1e30

  usual = learner.normal.usual(place)
  tolerance = learner.normal.tolerance()
  if seen.was_any_freak() and slight_departure(usual, seen.last_load, tolerance) is some(way) {
    return if way == direction { 1 } else { 0 }
  }

  // A quiet time may stay as usual all through a rise.
  if direction is :above and seen.recurred is none and learner.activity(place) is not :busy {
    return 0
  }

  changed = factor * (seen.recurred?.usual else usual)
  if slight_departure(changed, seen.last_load, tolerance) is none { 0 } else { -1 }
}
