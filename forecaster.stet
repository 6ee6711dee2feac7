// Learns a service's weekly rhythm from its request counts, and forecasts the coming hour.

import tzdata
import zone { Zone }
import ./model/band { Forecast }
import ./model/learner { Learner, NoForecast, Part, Verdict }
import ./model/meter { Meter, Reading, Refusal }
import ./model/quarters { Quarter }
import ./model/week { Slot }

// What was made of the quarter hour that begins at `start`. Its requests are scaled up if readings
// only covered a part of it.
pub data Judgment { start: Moment, requests: F64, verdict: Verdict }

pub type Forecaster { local: Zone, meter: Meter, learner: Learner }

// Starts with no history. The week is reckoned by the clocks of an IANA zone, such as
// "Europe/Berlin" or "UTC". Returns none if there's no such zone.
export fn Forecaster.new(zone_name: Str) -> Forecaster? {
  Forecaster { local: try tzdata.load(zone_name), meter: Meter(), learner: Learner() }
}

// Learns from a reading, and returns a judgment of each quarter hour that it finishes. `now` is
// only used to refuse a reading that's dated in the future.
export fn Forecaster.observe(edit self, reading: Reading, now: Moment) -> List<Judgment>
    fails Refusal {
  claim succeeds == meter.is_acceptable(reading, now, old @meter.read_until)
  claim if fails { identical(self, old self) } else { @meter.read_until == reading.end }

  // Spikes and dips, of any size, leave all that's been learned as it was.
  claim if succeeds and result.all(each => each.verdict is :spike | :dip) {
    identical(@learner.normal, old @learner.normal)
  }

  // The pattern only changes at the times of the week that were read, however long a gap came
  // first.
  claim every slot: Slot {
    identical(@learner.normal.pattern[slot], old @learner.normal.pattern[slot])
      or any quarter: Quarter {
        meter.may_finish(quarter, reading, old @meter.read_until)
          and week.place(quarter, @local).slot == slot
      }
  }

  var judgments = List<Judgment>()
  for measured in @meter.add(reading, now) {
    verdict = @learner.learn(week.place(measured.quarter, @local), measured.load)
    start = quarters.start_of(measured.quarter)
    judgments.push(Judgment { start, requests: measured.load, verdict })
  }

  judgments
}

// Forecasts the hour that begins at `now`.
export fn Forecaster.forecast(self, now: Moment) -> Forecast fails NoForecast {
  claim if succeeds {
    every quarter: Quarter {
      if quarters.overlaps(quarter, now, 1h) { @learner.trusts(week.place(quarter, @local).slot) }
    }
  }

  if @meter.read_until is some(until) and now + 1h < until { fail :hour_is_past }

  hour = quarters.cut(now, 1h)
    .map(piece => Part { place: week.place(piece.quarter, @local), micros: piece.micros })

  @learner.forecast(quarters.containing(now), hour)
}
