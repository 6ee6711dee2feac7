// A run of spikes, or of dips. It's kept apart from what's normal, so if it ends it leaves no
// trace, and if it lasts it becomes the new level.

import sorted
import ./normal { Direction, departure }
import ./quarters { Quarter }

// The forecast follows a rise after this many quarters, which is more than one reading can touch.
const followed_after = 2 * quarters.per_hour

// A fall takes longer to believe than a rise, since acting on it means shutting servers down.
table accepted_after(direction: Direction) -> Int {
  :above => quarters.per_day
  :below => 2 * quarters.per_day
}

// The level falls to no less than this share at a time, since a level of zero could never rise.
const deepest_fall = 0.05

// A run is over if a day passes with nothing added to it.
const lifetime = quarters.per_day

// A small crowd at a dead hour is a huge ratio, and mustn't be multiplied into the morning's rush.
// So a rise is projected to add at most this many times the most that it has added so far.
const most_growth = 4.0

pub type Episode {
  pub readonly direction: Direction,
  pub readonly last: Quarter,

  // The usual and the actual load of the last few quarters, smoothed.
  recent_usual: F64,
  recent_load: F64,

  highest_usual: F64 = 0.0,
  highest_excess: F64 = 0.0,

  // Each quarter's load as a multiple of its usual one.
  ratios: List<F64> = [],
}

// Starts a run at this quarter, which then has to be added like any other.
pub fn Episode.new(direction: Direction, quarter: Quarter, usual: F64, load: F64) -> Episode {
  Episode { direction, last: quarter, recent_usual: usual, recent_load: load }
}

pub fn Episode.add(edit self, quarter: Quarter, usual: F64, load: F64) {
  @last = quarter
  @recent_usual = (@recent_usual + usual) / 2.0
  @recent_load = (@recent_load + load) / 2.0
  @highest_usual = max(@highest_usual, usual)
  @highest_excess = max(@highest_excess, load - usual)
  @ratios.push((load + 1.0) / (usual + 1.0))
}

pub fn Episode.has_lapsed(self, now: Quarter) -> Bool { now - @last > lifetime }

pub fn Episode.is_followed(self) -> Bool { @direction is :above and @ratios.size >= followed_after }

// Returns the load that a quarter will have if the run goes on.
pub fn Episode.projected(self, usual: F64) -> F64 {
  scaled = (usual + 1.0) * (@recent_load + 1.0) / (@recent_usual + 1.0) - 1.0
  scaled.clamp(0.0, usual + most_growth * @highest_excess)
}

// Returns true if a quarter is too quiet for the run to show in it, as a small service's nights
// are.
pub fn Episode.is_hidden_in(self, usual: F64, tolerance: F64) -> Bool {
  usual < @highest_usual / 4.0 and departure(usual, @projected(usual), tolerance) is none
}

// Returns what to multiply the level by, once the run has lasted. It's the median, so that a freak
// spike on top of a lasting rise is left out.
pub fn Episode.lasting_change(self) -> F64? {
  if @ratios.size < accepted_after(@direction) { return none }
  median = sorted.quantiles(@ratios, [0.5]) else panic("a ratio is NaN")
  max(median[0], deepest_fall)
}
