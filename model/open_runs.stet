// The runs that are open: at most one of spikes, and one of dips. There are both while a rise waits
// out some dips.

import ./normal { Direction }
import ./run { Run }
import ./sightings { Sightings }
import ./unusual { Unusual }

pub type OpenRuns { by_direction: [Run?; 2] }
  claim every direction: Direction {
    if @going(direction) is some(run) { run.direction == direction }
  }

pub fn OpenRuns.new() -> OpenRuns { OpenRuns { by_direction: [none, none] } }

pub fn OpenRuns.going(self, direction: Direction) -> read Run? { @by_direction[Int(direction)] }

pub fn OpenRuns.rise(self) -> read Run? { @going(:above) }

// A run that's taken out is over, unless it's given back to `keep`.
pub fn OpenRuns.take_out(edit self, direction: Direction) -> Run? {
  @by_direction[Int(direction)].take()
}

// Adds a quarter to the run that goes its way, or starts one, and takes that run out.
pub fn OpenRuns.take_extended(
  edit self,
  next: Unusual,
  seen: Sightings,
  is_explained: Bool,
) -> Run {
  proved require if @going(next.direction) is some(run) { run.last < next.quarter } else { true }

  var run = @take_out(next.direction) else Run(next)
  run.add(next, seen, is_explained)
  if run.ends_opposite_run() { @by_direction[1 - Int(run.direction)] = none }
  run
}

pub fn OpenRuns.keep(edit self, take run: Run) { @by_direction[Int(run.direction)] = run }
