// Ordinary traffic is forecast from its level, trend and weekly pattern.

import ../forecaster { Forecaster }
import ./traffic {
  LongHours, Service, day, hour, is_within, moment, rhythm, rhythm_of_hour, rush, week,
}

expect Forecaster("Mars/Olympus_Mons") is none

test "a steady rhythm is forecast exactly" {
  var service = Service.trained()
  service.track_until(5 * week, 1.0, percent: 0.1)
}

test "a noisy rhythm is forecast closely, Monday's rush included" {
  var service = Service.trained(noise: 0.05, seed: each(1..4))
  var squares = 0.0
  while service.now < 6 * week {
    error = service.forecast().expected / rhythm_of_hour(service.now) - 1.0
    expect error.abs() < 0.1
    squares += error * error
    service.run_until(service.now + 1)
  }

  // Copying last week's hour would miss by 2.5%.
  expect (squares / F64(2 * week)).sqrt() < 0.02
}

test "an hour that starts inside a quarter takes its share of five quarters" {
  var service = Service.trained()
  service.run_until(4 * week + rush - hour)
  wanted = rhythm_of_hour(service.now) + (rhythm(rush) - rhythm(rush - hour)) / 3.0
  expect is_within(0.1, service.forecaster.forecast(moment(service.now) + 5m).expected, wanted)
}

test "a trend is carried forward" {
  yearly = each(0.02, 50.0)
  var service = Service()
  service.replay_until(10 * week + 3 * day, at => grown(at, yearly) * rhythm(at))

  // In two days the level moves by 2%, which only the trend can foresee.
  later = service.now + 2 * day
  wanted = grown(later, yearly) * rhythm_of_hour(later)
  expect is_within(0.7, service.forecast_at(later).expected, wanted)
}

test "a trend is carried for two days, and no further" {
  yearly = each(0.02, 50.0)
  var service = Service()
  service.replay_until(10 * week + 3 * day, at => grown(at, yearly) * rhythm(at))

  // It would have moved by another 4% in these four days.
  held = grown(service.now + 2 * day, yearly)
  later = service.now + 6 * day
  expect is_within(0.7, service.forecast_at(later).expected, held * rhythm_of_hour(later))
}

test "a trend outlives a jump in the level" {
  var service = Service()
  service.replay_until(10 * week + 2 * day, at => grown(at, 50.0) * rhythm(at))
  service.replay_until(service.now + day, at => 3.0 * grown(at, 50.0) * rhythm(at))
  expect service.last_verdicts_are(1, :new_normal)

  later = service.now + 2 * day
  wanted = 3.0 * grown(later, 50.0) * rhythm_of_hour(later)
  expect is_within(0.7, service.forecast_at(later).expected, wanted)
}

fn grown(at: Int, yearly: F64) -> F64 { yearly.pow(F64(at) / F64(365 * day)) }

test "the rush keeps to the local clock when the clocks change" {
  // London's clocks go forward just before week 12, and back just before week 42.
  var service = Service(zone_name: "Europe/London")
  while service.now < 44 * week {
    is_summer = 12 * week - 23 * hour <= service.now < 42 * week - 23 * hour
    local = if is_summer { service.now + hour } else { service.now }
    if service.now > 2 * week and local % week == rush {
      expect is_within(1.0, service.forecast().expected, rhythm_of_hour(rush))
    }

    _ = service.report(rhythm(local))
  }
}

test "a service with no traffic is forecast none" {
  var service = Service()
  service.run_until(3 * week, times: 0.0)
  expect service.forecast().expected == 0.0
}

test "a few busy hours fade from the forecast, and aren't multiplied into a new level" {
  var service = Service.trained()
  service.run_until(4 * week + 10 * hour)
  service.run_until(4 * week + 14 * hour, times: 1.2)
  expect service.expects(1.2, percent: 3.0)
  later = service.now + 2 * day
  expect is_within(4.0, service.forecast_at(later).expected, rhythm_of_hour(later))

  service.run_until(service.now + day, times: 3.0)
  expect service.expects(3.0, percent: 1.0)
}

type WeeklyPercent = Int where -40 <= it <= 50

test "however traffic grows or shrinks, a closed hour is forecast none until it has some" (
  drawn: LongHours,
  percent: WeeklyPercent,
) {
  set_time_limit(120s)
  timetable = drawn.timetable()
  weekly = 1.0 + F64(percent) / 100.0
  var service = Service()
  service.replay_until(10 * week, at => weekly.pow(F64(at) / F64(week)) * timetable.load(at))

  // From here the traffic is steady, and the closed hours have too few requests to be spikes. They
  // move the pattern a quarter of the way, as any ordinary load does.
  reached = weekly.pow(10.0)
  while service.now < 11 * week {
    is_closed = timetable.load_of_hour(service.now) == 0.0
    if is_closed { expect service.forecast().expected < 0.5 }
    service.replay_until(service.now + hour, at => max(reached * timetable.load(at), 5.0))
    if is_closed {
      expect is_within(1.0, service.usual(service.now - 1), 5.0 / 4.0)
    }
  }
}
