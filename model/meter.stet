// Turns readings of any length into the load of each quarter hour. Time that no reading covers is
// unknown, so it adds nothing to a quarter's requests or to the time that they're divided by.

import ./quarters { Quarter, micros_per_quarter }

// A longer reading would smear a morning's ramp flat.
const longest_reading = 1h

// How far the clock of the metrics may be ahead of the caller's.
const allowed_skew = 5m

// A quarter with less than five minutes of readings is a gap.
const least_coverage = micros_per_quarter / 3

// The number of requests that arrived from start up to end.
pub data Reading { start: Moment, end: Moment, requests: Int }

pub type Refusal = negative_count | no_duration | too_long | in_future | out_of_order

// A finished quarter. Its load is in requests, scaled up if readings only covered a part of it.
pub data Measured { quarter: Quarter, load: F64 }

// What has been read of a quarter that isn't finished.
data Tally { quarter: Quarter, micros: Int = 0, requests: F64 = 0.0 }

pub type Meter { pub readonly read_until: Moment? = none, open: Tally? = none }
  claim if @open is some(tally) { ends_inside(@read_until, tally.quarter) }

// Whether the last reading ended inside this quarter.
spec fn ends_inside(until: Moment?, quarter: Int) -> Bool {
  until is some(end) and quarters.overlaps(quarter, end, 0s)
}

pub fn Meter.new() -> Meter { Meter {} }

fn Meter.refusal(self, reading: Reading, now: Moment) -> Refusal? {
  if reading.requests < 0 { return :negative_count }
  if reading.end <= reading.start { return :no_duration }
  if reading.end - reading.start > longest_reading { return :too_long }

  // If one wild timestamp got in, every true reading after it would be out of order.
  if reading.end - now > allowed_skew { return :in_future }
  if @read_until is some(until) and reading.start < until { return :out_of_order }
  none
}

pub spec fn is_acceptable(reading: Reading, now: Moment, read_until: Moment?) -> Bool {
  reading.requests >= 0
    and 0 < reading.end.micros() - reading.start.micros() <= 3_600_000_000
    and reading.end.micros() <= now.micros() + 300_000_000
    and (if read_until is some(until) { until <= reading.start } else { true })
}

// Whether the quarter is one that this reading touches, or the one that the last reading ended in.
pub spec fn may_finish(quarter: Int, reading: Reading, read_until: Moment?) -> Bool {
  quarters.overlaps(quarter, reading.start, reading.end - reading.start)
    or ends_inside(read_until, quarter)
}

// Spreads a reading evenly over its time, and returns the quarters that it finishes, oldest first.
pub fn Meter.add(edit self, reading: Reading, now: Moment) -> List<Measured> fails Refusal {
  claim succeeds == is_acceptable(reading, now, old @read_until)
  claim if fails { identical(self, old self) } else { @read_until == reading.end }

  // A quarter that lies wholly in a gap is never given a load, whether zero or any other.
  claim if succeeds {
    every each in result { may_finish(each.quarter, reading, old @read_until) }
  }

  if @refusal(reading, now) is some(refusal) { fail refusal }

  var tallies = List<Tally>()
  if @open is some(open) { tallies.push(open) }

  duration = F64((reading.end - reading.start).micros())
  for piece in quarters.cut(reading.start, reading.end - reading.start) {
    if tallies.last()?.quarter != piece.quarter { tallies.push(Tally { quarter: piece.quarter }) }
    edit tally = tallies[tallies.size - 1]
    tally.micros += piece.micros
    tally.requests += F64(reading.requests) * (F64(piece.micros) / duration)
  }

  is_unfinished = tallies.last()?.quarter == quarters.containing(reading.end)
  @open = if is_unfinished { tallies.pop() } else { none }
  @read_until = reading.end
  tallies.filter_map(tally => tally.measured())
}

fn Tally.measured(self) -> Measured? {
  if @micros < least_coverage { return none }
  Measured { quarter: @quarter, load: @requests * (F64(micros_per_quarter) / F64(@micros)) }
}
