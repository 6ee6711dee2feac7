// A quarter that missed its usual load. Runs and streaks of weeks are both made of these.

import ./functions
import ./normal { Activity, Direction }
import ./quarters { Load, Quarter }
import ./week { Slot }

// A quarter's ratio to its usual load is taken as if that were at least this, since it may be zero.
const least_usual = 0.1

// It keeps what it was judged by, since that may have moved on by the time its run is weighed.
pub data Unusual {
  quarter: Quarter,
  slot: Slot,
  direction: Direction,
  load: Load,
  usual: Load,
  tolerance: F64,
  is_like_last_week: Bool,
  activity: Activity,
}

pub fn Unusual.ratio(self) -> F64 { ratio(@load, @usual) }

pub fn ratio(load: Load, usual: Load) -> F64 {
  claim 0.0 <= result <= 1e30

  load / max(usual, least_usual)
}

pub fn median_ratio(evidence: [Unusual]) -> F64 {
  proved require not evidence.is_empty()
  claim 0.0 <= result <= 1e30

  ratios = evidence.map(each => each.ratio())
  functions.quantiles(ratios, [0.5], 0.0, 1e30)[0]
}
