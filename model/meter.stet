// Turns readings of any length into the load of each quarter hour. Time that no reading covers is
// unknown, so it adds nothing to a quarter's requests or to the time that they're divided by.

import ./quarters { Load, Piece, Quarter, micros_per_quarter }

// A longer reading would smear a morning's ramp flat.
const longest_reading = 1h

// How far the clock of the metrics may be ahead of the caller's.
const allowed_skew = 5m

// A quarter with less than five minutes of readings is a gap.
const least_coverage = micros_per_quarter / 3

// The number of requests that arrived from start up to end.
pub data Reading { start: Moment, end: Moment, requests: Int }

pub type Refusal = negative_count | no_duration | too_long | in_future | out_of_order

// A finished quarter. Its load is in requests, scaled up if readings only covered a part of it.
pub data Measured { quarter: Quarter, load: Load }

// What has been read of a quarter that isn't finished.
type Tally { quarter: Quarter, micros: Int = 0, requests: F64 = 0.0 }
  // A reading adds at least a microsecond, and at most the largest count.
  claim 0 <= @micros <= micros_per_quarter and 0.0 <= @requests <= F64(@micros) * 1e19

pub type Meter {
  pub readonly read_until: Moment? = none,
  open: Tally? = none,

  // Every reading that was accepted. It's only for the claims, and takes no memory.
  pub readonly accepted: ProofOnly<List<Reading>> = proof_only([]),
}
  claim if @open is some(tally) { ends_inside(@read_until, tally.quarter) }
  claim @read_until == @accepted.last()?.end

  // The open tally has all that's been read of its quarter, and no later quarter has anything.
  claim if @open is some(tally) { tally.is_of(@accepted) }
  claim every quarter: Quarter {
    has_ended(quarter, @read_until)
      or @open?.quarter == quarter
      or Tally { quarter }.is_of(@accepted)
  }

  // No moment is read twice, so a quarter is never covered for longer than it has lasted.
  claim every quarter: Quarter { covered(quarter, @accepted) <= elapsed(quarter, @read_until) }

// Whether the last reading ended inside this quarter.
spec fn ends_inside(until: Moment?, quarter: Int) -> Bool {
  until is some(end) and quarters.overlaps(quarter, end, 0s)
}

pub fn Meter.new() -> Meter { Meter {} }

fn Meter.refusal(self, reading: Reading, now: Moment) -> Refusal? {
  if reading.requests < 0 { return :negative_count }
  if reading.end <= reading.start { return :no_duration }
  if reading.end - reading.start > longest_reading { return :too_long }

  // If one wild timestamp got in, every true reading after it would be out of order.
  if reading.end - now > allowed_skew { return :in_future }
  if @read_until is some(until) and reading.start < until { return :out_of_order }
  none
}

pub spec fn is_acceptable(reading: Reading, now: Moment, read_until: Moment?) -> Bool {
  reading.requests >= 0
    and 0 < reading.end.micros() - reading.start.micros() <= 3_600_000_000
    and reading.end.micros() <= now.micros() + 300_000_000
    and (if read_until is some(until) { until <= reading.start } else { true })
}

// Whether the quarter is one that this reading touches, or the one that the last reading ended in.
pub spec fn may_finish(quarter: Int, reading: Reading, read_until: Moment?) -> Bool {
  quarters.overlaps(quarter, reading.start, reading.end - reading.start)
    or ends_inside(read_until, quarter)
}

// Spreads a reading evenly over its time, and returns the quarters that it finishes, oldest first.
pub fn Meter.add(edit self, reading: Reading, now: Moment) -> List<Measured> fails Refusal {
  claim never panics
  claim succeeds == is_acceptable(reading, now, old @read_until)
  claim if fails { identical(self, old self) } else { @read_until == reading.end }

  // A quarter that lies wholly in a gap is never given a load, whether zero or any other.
  claim if succeeds {
    every each in result { may_finish(each.quarter, reading, old @read_until) }
  }

  claim if succeeds { @accepted == old @accepted + [reading] }

  // It gives out just the quarters that it completes, each once and with its own load.
  claim if succeeds {
    every each in result {
      is_measured(each.quarter, @accepted)
        and not has_ended(each.quarter, old @read_until)
        and identical(each.load, load_in(each.quarter, @accepted))
    }
  }

  claim if succeeds {
    every index in 0..result.size {
      every earlier in 0..index { result[earlier].quarter < result[index].quarter }
    }
  }

  claim if succeeds {
    every quarter: Quarter {
      if is_measured(quarter, @accepted) and not has_ended(quarter, old @read_until) {
        any each in result { each.quarter == quarter }
      }
    }
  }

  // A quarter that had already ended is left as it was.
  claim every quarter: Quarter {
    if has_ended(quarter, old @read_until) {
      is_measured(quarter, @accepted) == is_measured(quarter, old @accepted)
        and identical(load_in(quarter, @accepted), load_in(quarter, old @accepted))
    }
  }

  if @refusal(reading, now) is some(refusal) { fail refusal }

  var tallies = @tallies_with(reading)
  is_unfinished = tallies.last()?.quarter == quarters.containing(reading.end)
  @open = if is_unfinished { tallies.pop() } else { none }
  @read_until = reading.end
  @accepted = proof_only(@accepted + [reading])
  measured(tallies)
}

// Returns the tally of each quarter that the reading touches, after any open one that it skips.
fn Meter.tallies_with(self, reading: Reading) -> List<Tally> {
  proved require is_acceptable(reading, reading.end, @read_until)
  claim every tally in result {
    may_finish(tally.quarter, reading, @read_until)
      and not has_ended(tally.quarter, @read_until)
      and tally.is_of(@accepted + [reading])
  }

  claim every index in 0..result.size {
    every earlier in 0..index { result[earlier].quarter < result[index].quarter }
  }

  claim every quarter: Quarter {
    if reading.micros_in(quarter) > 0 or @open?.quarter == quarter {
      any tally in result { tally.quarter == quarter }
    }
  }

  pieces = quarters.cut(reading.start, reading.end - reading.start)
  var tallies = pieces.map(piece => @tally_with(reading, piece))
  if @open is some(open) and open.quarter != pieces[0].quarter { tallies.insert(0, open) }
  tallies
}

fn Meter.tally_with(self, reading: Reading, piece: Piece) -> Tally {
  proved require is_acceptable(reading, reading.end, @read_until)
  proved require piece.micros == reading.micros_in(piece.quarter) and piece.micros > 0
  claim result.quarter == piece.quarter and result.is_of(@accepted + [reading])

  tally = match @open {
    some(open) if open.quarter == piece.quarter => open
    else => Tally { quarter: piece.quarter }
  }

  share = F64(piece.micros) / F64((reading.end - reading.start).micros())
  Tally {
    quarter: piece.quarter,
    micros: tally.micros + piece.micros,
    requests: tally.requests + F64(reading.requests) * share,
  }
}

fn measured(tallies: [Tally]) -> List<Measured> {
  proved require every index in 0..tallies.size {
    every earlier in 0..index { tallies[earlier].quarter < tallies[index].quarter }
  }

  claim every each in result {
    any tally in tallies { identical(tally.measured(), each) }
  }

  claim every tally in tallies {
    tally.micros < least_coverage or any each in result { each.quarter == tally.quarter }
  }

  claim every index in 0..result.size {
    every earlier in 0..index { result[earlier].quarter < result[index].quarter }
  }

  tallies.filter_map(tally => tally.measured())
}

fn Tally.measured(self) -> Measured? {
  if @micros < least_coverage { return none }
  Measured { quarter: @quarter, load: @requests * (F64(micros_per_quarter) / F64(@micros)) }
}

// The rest is for claims. It works each quarter out from the whole history of readings.

spec fn Reading.micros_in(self, quarter: Int) -> Int {
  quarters.overlap(quarter, @start, @end - @start)
}

// How many microseconds of a quarter the readings cover.
pub spec fn covered(quarter: Int, readings: [Reading]) -> Int {
  claim result >= 0
  claim (result == 0) == every reading in readings { reading.micros_in(quarter) == 0 }

  last = readings.last() else return 0
  covered(quarter, readings[..readings.size - 1]) + last.micros_in(quarter)
}

// The requests that fell in a quarter. A reading gives it the share that it has of its time.
spec fn counted(quarter: Int, readings: [Reading]) -> F64 {
  last = readings.last() else return 0.0
  earlier = counted(quarter, readings[..readings.size - 1])
  if last.micros_in(quarter) == 0 { return earlier }
  earlier
    + F64(last.requests) * (F64(last.micros_in(quarter)) / F64((last.end - last.start).micros()))
}

// A quarter's requests, scaled up from the time that was read. The rest of it counts for nothing.
pub spec fn load_in(quarter: Int, readings: [Reading]) -> F64 {
  counted(quarter, readings) * (900_000_000.0 / F64(covered(quarter, readings)))
}

pub spec fn has_ended(quarter: Int, read_until: Moment?) -> Bool {
  read_until is some(until) and (quarter + 1) * 900_000_000 <= until.micros()
}

// Whether the readings have passed a quarter, and cover at least five minutes of it.
pub spec fn is_measured(quarter: Int, readings: [Reading]) -> Bool {
  has_ended(quarter, readings.last()?.end) and covered(quarter, readings) >= 300_000_000
}

spec fn elapsed(quarter: Int, read_until: Moment?) -> Int {
  until = read_until else return 0
  (until.micros() - quarter * 900_000_000).clamp(0, 900_000_000)
}

spec fn Tally.is_of(self, readings: [Reading]) -> Bool {
  @micros == covered(@quarter, readings) and identical(@requests, counted(@quarter, readings))
}
