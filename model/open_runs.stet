// The runs that are open: at most one of spikes, and one of dips. There are both while a rise waits
// out some dips.

import ./normal { Direction }
import ./run { Run }
import ./sightings { Sightings }
import ./unusual { Unusual }

pub type OpenRuns { by_direction: [Run?; 2] }
  claim every direction: Direction {
    if @going(direction) is some(run) { run.direction == direction }
  }

pub fn OpenRuns.new() -> OpenRuns { OpenRuns { by_direction: [none, none] } }

pub fn OpenRuns.going(self, direction: Direction) -> read Run? { @by_direction[Int(direction)] }

pub fn OpenRuns.rise(self) -> read Run? { @going(:above) }

// Replaces each run with what's left of it, or ends it if that's none.
pub fn OpenRuns.update(edit self, left_of: fn(take Run) -> Run?) {
  for edit open in @by_direction {
    if open.take() is some(run) { open = left_of(run) }
  }
}

// Adds a quarter to the run that goes its way, or starts one, and takes that run out. It's over
// unless it's given back to `keep`.
pub fn OpenRuns.take_extended(
  edit self,
  next: Unusual,
  seen: Sightings,
  is_explained: Bool,
) -> Run {
  proved require if @going(next.direction) is some(run) { run.last < next.quarter } else { true }

  var run = @by_direction[Int(next.direction)].take() else Run(next)
  run.add(next, seen, is_explained)
  if run.ends_opposite_run() { @by_direction[1 - Int(run.direction)] = none }
  run
}

pub fn OpenRuns.keep(edit self, take run: Run) { @by_direction[Int(run.direction)] = run }
