// Traffic and timestamps that no service should have.

import ../forecaster { Forecaster }
import ../model/band { Forecast }
import ../model/meter { Reading }
import ./traffic { Service, day, hour, moment, rhythm, week }

type Length = brief | hours | days | weeks
type Stretch = gap | usual | zero | flat(u32) | largest | flickering

table quarters_in(length: Length) -> Int {
  :brief => 1
  :hours => 3 * hour + 1
  :days  => 2 * day + 5
  :weeks => 2 * week + 3
}

fn requests_at(stretch: Stretch, at: Int) -> Int? {
  match stretch {
    :gap => none
    :usual => rhythm(at).to_int()
    :zero => 0
    :flat(requests) => Int(requests)
    :largest => Int.max_value()
    :flickering => if at % 5 < 2 { Int.max_value() } else { 0 }
  }
}

fn is_sound(forecast: Forecast) -> Bool {
  0.0 <= forecast.low <= forecast.expected <= forecast.high and forecast.high.is_finite()
}

test "whatever has happened, a forecast is sound, and the rhythm is learned again" (
  stretches: [(Stretch, Length); 5],
) {
  set_time_limit(120s)
  expect_recovery_from(stretches)
}

test "a huge load that's long gone doesn't keep the level from moving" {
  expect_recovery_from([
    (:gap, :brief),
    (:gap, :brief),
    (:flat(9), :weeks),
    (:largest, :weeks),
    (:zero, :weeks),
  ])
}

test "a fall that changes the traffic's shape is learned in the end" {
  expect_recovery_from([
    (:gap, :brief),
    (:flat(23), :weeks),
    (:flat(27), :days),
    (:gap, :hours),
    (:largest, :weeks),
  ])
}

fn expect_recovery_from(stretches: [(Stretch, Length)]) {
  var service = Service()
  service.run_until(2 * week)
  for (stretch, length) in stretches {
    for _ in 0..quarters_in(length) {
      if requests_at(stretch, service.now) is some(requests) {
        reading = Reading { start: moment(service.now), end: moment(service.now + 1), requests }
        _ = service.forecaster.observe(reading, reading.end)
      }

      service.now += 1
    }

    forecast = service.forecast() catch _ { continue }
    expect is_sound(forecast)
  }

  // A slot takes three weeks to come down, or six if it first settles on a wild load. The trend
  // then takes another three to forget what it saw.
  service.run_until(service.now + 9 * week)
  for _ in 0..7 {
    expect service.expects(1.0, percent: 10.0)
    service.run_until(service.now + day + hour)
  }
}

test "any timestamps are either learned from or refused" (steps: List<(Moment, u32, Int, Moment)>) {
  var forecaster = Forecaster("America/Sao_Paulo") else panic("a bad zone in a test")
  for (start, micros, requests, now) in steps {
    reading = Reading { start, end: start + Int(micros) * 1us, requests }
    judgments = forecaster.observe(reading, now) catch _ { continue }
    expect judgments.size <= 5
    expect forecaster.forecast(now) fails _
  }
}
