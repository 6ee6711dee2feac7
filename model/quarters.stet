// Divides time into quarter hours, which are the unit that everything is learned in.

// A quarter hour, numbered from the start of 1970 (UTC). The range covers every Moment.
pub type Quarter = Int where -700_000_000 <= it <= 700_000_000

pub const micros_per_quarter = 900_000_000
pub const per_hour = 4
pub const per_day = 24 * per_hour
pub const per_week = 7 * per_day

// No quarter can be measured at more requests than this, even with the largest count in each of its
// microseconds.
pub const most_load = 1e28

// The requests in a quarter.
pub type Load = F64 where 0.0 <= it <= most_load

// Smoothing never quite brings a load down to zero, so one that rounds to it is no traffic.
pub fn is_no_traffic(expected: F64) -> Bool { expected < 0.5 }

// The quarters from `first` up to `end`.
pub data Span { first: Quarter, end: Quarter }

pub fn Span.has(self, quarter: Quarter) -> Bool { @first <= quarter < @end }

// The piece of a span of time that lies in one quarter.
pub data Piece { quarter: Quarter, micros: Int }

pub fn containing(moment: Moment) -> Quarter { moment.micros().floor_div(micros_per_quarter) }

pub fn start_of(quarter: Quarter) -> Moment { Moment.epoch() + quarter * 15m }

pub fn is_boundary(moment: Moment) -> Bool { moment.micros().floor_mod(micros_per_quarter) == 0 }

pub spec fn overlaps(quarter: Int, start: Moment, length: Duration) -> Bool {
  quarter * 900_000_000 < start.micros() + length.micros()
    and start.micros() < (quarter + 1) * 900_000_000
}

// How many microseconds of a span lie in a quarter.
pub spec fn overlap(quarter: Int, start: Moment, length: Duration) -> Int {
  from = max(start.micros(), quarter * 900_000_000)
  max(min(start.micros() + length.micros(), (quarter + 1) * 900_000_000) - from, 0)
}

// Cuts a span of time wherever a new quarter begins.
pub fn cut(start: Moment, length: Duration) -> List<Piece> {
  require 0s < length <= 1h
  claim every piece in result { overlaps(piece.quarter, start, length) }
  claim every quarter: Quarter {
    if overlaps(quarter, start, length) { result[quarter - containing(start)].quarter == quarter }
  }

  // The pieces are in order, and each microsecond of the span is in just one of them.
  claim 1 <= result.size <= 5
  claim every index, piece in result {
    piece.quarter == containing(start) + index
      and piece.micros == overlap(piece.quarter, start, length)
  }

  claim result.sum(piece => piece.micros) == length.micros()

  first = containing(start)
  end = start.micros() + length.micros()
  List.filled_by(end.ceil_div(micros_per_quarter) - first, index => {
    quarter = first + index
    from = max(start.micros(), quarter * micros_per_quarter)
    until = min(end, (quarter + 1) * micros_per_quarter)
    Piece { quarter, micros: until - from }
  })
}
