// Learns a service's weekly rhythm from its request counts, and forecasts the coming hour.

import tzdata
import zone { Zone }
import ./model/band { Forecast }
import ./model/learner { Learner, NoForecast, Part, Verdict }
import ./model/meter { Meter, Reading, Refusal }
import ./model/quarters
import ./model/week

// What was made of the quarter hour that begins at `start`. Its requests are scaled up if readings
// only covered a part of it.
pub data Judgment { start: Moment, requests: F64, verdict: Verdict }

pub type Forecaster { local: Zone, meter: Meter, learner: Learner }

// Starts with no history. The week is reckoned by the clocks of an IANA zone, such as
// "Europe/Berlin" or "UTC". Returns none if there's no such zone.
export fn Forecaster.new(zone_name: Str) -> Forecaster? {
  Forecaster { local: try tzdata.load(zone_name), meter: Meter(), learner: Learner() }
}

// Learns from a reading, and returns a judgment of each quarter hour that it finishes. `now` is
// only used to refuse a reading that's dated in the future.
export fn Forecaster.observe(edit self, reading: Reading, now: Moment) -> List<Judgment>
    fails Refusal {
  claim succeeds == meter.is_acceptable(reading, now, old @meter.read_until)
  claim if fails { identical(self, old self) } else { @meter.read_until == reading.end }

  var judgments = List<Judgment>()
  for measured in @meter.add(reading, now) {
    verdict = @learner.learn(week.place(measured.quarter, @local), measured.load)
    start = quarters.start_of(measured.quarter)
    judgments.push(Judgment { start, requests: measured.load, verdict })
  }

  judgments
}

// Forecasts the hour that begins at `now`.
export fn Forecaster.forecast(self, now: Moment) -> Forecast fails NoForecast {
  if @meter.read_until is some(until) and now + 1h < until { fail :hour_is_past }

  hour = quarters.cut(now, now + 1h)
    .map(piece => Part { place: week.place(piece.quarter, @local), micros: piece.micros })
  @learner.forecast(quarters.containing(now), hour)
}
