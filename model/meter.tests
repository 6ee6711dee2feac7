fn minute(n: Int) -> Moment { Moment.epoch() + n * 1m }

fn Meter.feed(edit self, start: Int, end: Int, requests: Int) -> List<Measured> {
  @add(Reading { start: minute(start), end: minute(end), requests }, minute(end))
}

test "a quarter is given out once it's finished" {
  var meter = Meter()
  expect meter.feed(0, 10, 70) == []
  expect meter.feed(10, 15, 30) == [Measured { quarter: 0, load: 100.0 }]
}

test "a reading is spread over the quarters that it touches" {
  var meter = Meter()
  expect meter.feed(0, 60, 400).map(each => each.load) == [100.0, 100.0, 100.0, 100.0]
}

test "missing minutes aren't zeros, and nor are missing quarters" {
  var meter = Meter()
  expect meter.feed(0, 5, 50) == []
  expect meter.feed(150, 165, 90)
    == [Measured { quarter: 0, load: 150.0 }, Measured { quarter: 10, load: 90.0 }]
}

test "a quarter with under five minutes of readings is a gap" {
  var meter = Meter()
  expect meter.feed(11, 15, 40) == []

  just_under = Reading { start: minute(25) + 1us, end: minute(30), requests: 40 }
  expect meter.add(just_under, minute(30)) == []
}

test "a count of zero is real" {
  var meter = Meter()
  expect meter.feed(0, 15, 0) == [Measured { quarter: 0, load: 0.0 }]
}

test "bad readings are refused, and change nothing" {
  var meter = Meter()
  _ = meter.feed(0, 10, 70)
  expect meter.feed(10, 15, -1) fails :negative_count
  expect meter.feed(10, 10, 1) fails :no_duration
  expect meter.feed(15, 10, 1) fails :no_duration
  expect meter.feed(10, 71, 1) fails :too_long
  expect meter.feed(0, 10, 70) fails :out_of_order
  expect meter.feed(9, 15, 1) fails :out_of_order

  last = Reading { start: minute(10), end: minute(15), requests: 30 }
  expect meter.add(last, minute(9)) fails :in_future
  expect meter.add(last, minute(10)) == [Measured { quarter: 0, load: 100.0 }]
}

type Minutes = Int where 1 <= it <= 60
type Pause = Int where 0 <= it <= 40

test "agrees with a list of each minute's requests" (steps: List<(Pause, Minutes, u8)>) {
  var meter = Meter(), measured = List<Measured>(), minutes = List<Int?>()
  for (pause, length, per_minute) in steps {
    minutes.grow_by(pause, none)
    measured.append(meter.feed(minutes.size, minutes.size + length, length * Int(per_minute)))
    minutes.grow_by(length, Int(per_minute))
  }

  var expected = List<Measured>()
  for quarter in 0..minutes.size / 15 {
    known = minutes[quarter * 15..quarter * 15 + 15].filter_map(count => count)
    if known.size < 5 { continue }
    expected.push(Measured { quarter, load: F64(known.sum() * 15) / F64(known.size) })
  }

  expect measured.map(each => each.quarter) == expected.map(each => each.quarter)
  for index, each in measured { expect (each.load - expected[index].load).abs() < 1e-9 }
}
