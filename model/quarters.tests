expect containing(Moment.epoch() + 15m) == 1
expect containing(Moment.epoch() - 1us) == -1

test "a span is cut at each quarter hour" {
  expect cut(Moment.epoch() + 10m, 21m) == [
    Piece { quarter: 0, micros: 300_000_000 },
    Piece { quarter: 1, micros: 900_000_000 },
    Piece { quarter: 2, micros: 60_000_000 },
  ]
}

type Micros = Int where 1 <= it <= 3_600_000_000

test "the pieces add up to the span, and none is empty" (start: Moment, micros: Micros) {
  pieces = cut(start, micros * 1us)
  expect pieces.sum(piece => piece.micros) == micros
  expect pieces.all(piece => 0 < piece.micros <= micros_per_quarter)
}
