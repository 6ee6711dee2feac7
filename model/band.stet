// Draws the error band from how far recent hours were from their forecasts.

import ./functions
import ./misses
import ./quarters

// An hour ends with each quarter, so this is a week of hours, and a band needs a day of them.
const most_hours = quarters.per_week
const least_hours = quarters.per_day

// The band is meant to hold 95% of ordinary hours.
const tail = 0.025

// The requests that are expected in an hour, and the band around them.
pub data Forecast { low: F64, expected: F64, high: F64 } where 0.0 <= low <= expected <= high

// The likeliest load for an hour's parts outside events, and the range of those that it may have.
pub type Outlook { pub readonly least: F64, pub readonly likeliest: F64, pub readonly most: F64 }
  claim 0.0 <= @least <= @likeliest <= @most <= 1e59

pub fn Outlook.new(load: F64) -> Outlook {
  proved require 0.0 <= load <= 1e59

  Outlook { least: load, likeliest: load, most: load }
}

pub fn Outlook.allow_for(edit self, load: F64, is_likeliest: Bool) {
  proved require 0.0 <= load <= 1e59

  @least = min(@least, load)
  @most = max(@most, load)
  if is_likeliest { @likeliest = load }
}

// The smaller and the larger of an event's plan and its corrected load. The larger is expected.
pub data Planned { lesser: F64 = 0.0, greater: F64 = 0.0 }

// Whether they're in order, and no more than this many quarters can have, with room for rounding.
pub spec fn Planned.fits_in(self, count: Int) -> Bool {
  0 <= count <= 5 and 0.0 <= @lesser <= @greater <= 1e29 and @greater <= F64(count) * 1.5e28
}

pub fn Planned.plus(self, share: F64, quarter: Planned) -> Planned {
  claim every count in 0..5 {
    if @fits_in(count)
        and 0.0 <= share <= 1.001
        and 0.0 <= quarter.lesser <= quarter.greater <= 1e28 {
      result.fits_in(count + 1)
    }
  }

  Planned { lesser: @lesser + share * quarter.lesser, greater: @greater + share * quarter.greater }
}

// An hour that was empty, as expected, has no miss. It counts as history, but says nothing of how
// far out the hours with traffic are.
pub type Band { pub readonly recent: List<F64?> }
  claim @recent.size <= most_hours
  claim every hour in @recent {
    if hour is some(miss) { miss.abs() <= 202.0 }
  }

pub fn Band.new() -> Band { Band { recent: [] } }

pub fn Band.score(edit self, expected: F64, load: F64) {
  proved require 0.0 <= expected <= 1e59 and 0.0 <= load <= 1e59

  @recent.push(if misses.is_empty(expected, load) { none } else { misses.between(expected, load) })
  if @recent.size > most_hours { _ = @recent.remove(next_to_forget(@recent)) }
}

// That's the oldest hour, except that empty ones never push out the last day's worth of misses.
fn next_to_forget(hours: [F64?]) -> Int {
  proved require not hours.is_empty()
  claim 0 <= result < hours.size

  if hours[0] is none { return 0 }
  var with_traffic = 0
  for miss in hours {
    if miss is not none { with_traffic += 1 }
    if with_traffic > least_hours { return 0 }
  }

  hours.find_where(miss => miss is none) else 0
}

// Draws a band that holds every load that the outlook has allowed for, or returns none until
// enough hours have been scored. The scores are of forecasts that had fresh readings to go on, so
// the band widens with the time that has passed without any. The hour's parts that are in events
// add the lesser of `planned` to the low end, and the greater to the expected load and the high
// end.
pub fn Band.around(self, outlook: Outlook, planned: Planned, blind_quarters: Int) -> Forecast? {
  proved require 0.0 <= planned.lesser <= planned.greater <= 1e29
  proved require 0 <= blind_quarters <= 2_000_000_000
  claim (result is not none) == (@recent.size >= 24 * 4)
  claim if result is some(band) {
    identical(band.expected, outlook.likeliest + planned.greater)
      and band.low <= outlook.likeliest + planned.lesser
      and band.high <= 2e59
  }

  claim never panics except [functions.library_is_wrong]

  if @recent.size < least_hours { return none }

  var errors = List<F64>()
  errors.reserve(most_hours)
  for hour in @recent {
    if hour is some(miss) { errors.push(miss) }
  }

  if errors.is_empty() { errors.push(0.0) }

  ends = functions.quantiles(errors, [tail, 1.0 - tail], -1_000.0, 1_000.0)
  widening = (1.0 + F64(blind_quarters) / F64(quarters.per_day)).sqrt()
  low = misses.load_at(outlook.least + planned.lesser, widening * ends[0])
  high = misses.load_at(outlook.most + planned.greater, widening * ends[1])
  Forecast {
    low: min(low, outlook.likeliest + planned.lesser),
    expected: outlook.likeliest + planned.greater,
    high: max(high, outlook.likeliest + planned.greater),
  }
}
