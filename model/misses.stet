// Measures how far a load was from its forecast, on a scale where a quiet night and a busy morning
// can be compared. A large load varies in proportion to its size, and its miss is the logarithm of
// the ratio. A small one varies by its square root, as random arrivals do.

import ./functions
import ./quarters

// The load at which random arrivals vary by 5%, and the one kind of miss gives way to the other.
const crossover = 400.0

// A band that's widened after months without an ordinary quarter stops here, at over 1e36 requests,
// so that it's never infinite.
const most_scaled = 80.0

fn scaled(load: F64) -> F64 {
  proved require 0.0 <= load <= 2e59
  claim 0.0 <= result <= 201.0

  2.0 * functions.asinh((load / crossover).sqrt())
}

// Returns true if no traffic was expected, and none came. That's no sign of a good forecast.
pub fn is_empty(expected: F64, load: F64) -> Bool {
  quarters.is_no_traffic(expected) and load == 0.0
}

// It's positive if the load was more than expected.
pub fn between(expected: F64, load: F64) -> F64 {
  proved require 0.0 <= expected <= 1e59 and 0.0 <= load <= 1e59
  claim result.abs() <= 202.0

  scaled(load) - scaled(expected)
}

// Returns the load that would miss `expected` by this much, or zero if none is that low.
pub fn load_at(expected: F64, miss: F64) -> F64 {
  proved require 0.0 <= expected <= 2e59 and miss.abs() <= 1e9
  claim 0.0 <= result <= 1e39

  crossover * functions.sinh((scaled(expected) + miss).clamp(0.0, most_scaled) / 2.0).powi(2)
}
