// Divides time into quarter hours, which are the unit that everything is learned in.

// A quarter hour, numbered from the start of 1970 (UTC). The range covers every Moment.
pub type Quarter = Int where -700_000_000 <= it <= 700_000_000

pub const micros_per_quarter = 900_000_000
pub const per_hour = 4
pub const per_day = 24 * per_hour
pub const per_week = 7 * per_day

// The piece of a span of time that lies in one quarter.
pub data Piece { quarter: Quarter, micros: Int }

pub fn containing(moment: Moment) -> Quarter { moment.micros().floor_div(micros_per_quarter) }

pub fn start_of(quarter: Quarter) -> Moment { Moment.epoch() + quarter * 15m }

pub spec fn overlaps(quarter: Int, start: Moment, end: Moment) -> Bool {
  quarter * 900_000_000 < end.micros() and start.micros() < (quarter + 1) * 900_000_000
}

// Cuts the time from start up to end wherever a new quarter begins.
pub fn cut(start: Moment, end: Moment) -> List<Piece> {
  claim every piece in result { overlaps(piece.quarter, start, end) }
  claim every quarter: Quarter {
    if start < end and overlaps(quarter, start, end) {
      result[quarter - containing(start)].quarter == quarter
    }
  }

  if end <= start { return [] }

  first = containing(start)
  List.filled_by(containing(end - 1us) - first + 1, index => {
    quarter = first + index
    from = max(start.micros(), quarter * micros_per_quarter)
    until = min(end.micros(), (quarter + 1) * micros_per_quarter)
    Piece { quarter, micros: until - from }
  })
}
