// Draws the error band from how far recent hours were from their forecasts.

import sorted
import ./misses
import ./quarters

// An hour ends with each quarter, so this is a week of hours, and a band needs a day of them.
const most_hours = quarters.per_week
const least_hours = quarters.per_day

// The band is meant to hold 95% of ordinary hours.
const tail = 0.025

// The requests that are expected in an hour, and the band around them.
pub data Forecast { low: F64, expected: F64, high: F64 } where 0.0 <= low <= expected <= high

pub type Band { pub readonly recent: List<F64> }
  claim @recent.size <= most_hours

pub fn Band.new() -> Band { Band { recent: [] } }

pub fn Band.score(edit self, expected: F64, load: F64) {
  @recent.push(misses.between(expected, load))
  if @recent.size > most_hours { _ = @recent.remove(0) }
}

// Draws a band that holds both the expected load and an alternative to it, or returns none until
// enough hours have been scored. The scores are of forecasts that had fresh readings to go on, so
// the band widens with the time that has passed without any.
pub fn Band.around(self, expected: F64, alternative: F64, blind_quarters: Int) -> Forecast? {
  claim (result is not none) == (@recent.size >= 24 * 4)

  if @recent.size < least_hours { return none }

  ends = sorted.quantiles(@recent, [tail, 1.0 - tail]) else panic("a miss is NaN")
  widening = (1.0 + F64(blind_quarters) / F64(quarters.per_day)).sqrt()
  Forecast {
    low: min(misses.load_at(min(expected, alternative), widening * ends[0]), expected),
    expected,
    high: max(misses.load_at(max(expected, alternative), widening * ends[1]), expected),
  }
}
