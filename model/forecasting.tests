import ./quarters { per_day, per_hour, per_week }

// The first hour of the week is watched, and the rest are used to pump the level up.
const others = per_week - per_hour

fn place_of(quarter: Quarter) -> Place { Place { quarter, slot: quarter.floor_mod(per_week) } }

// Returns the quarter that's this many after the start, if the watched hours aren't counted.
fn unwatched(index: Int) -> Quarter { index / others * per_week + per_hour + index % others }

// The loads are far beyond any service's, but the meter gives them for enough of the largest
// counts.
test "a level that's pumped up further than a float can hold still gives a finite forecast" {
  var loads = Map<Quarter, F64>()
  for quarter in 0..per_day + 2 * per_hour {
    for week in [0, 1] { loads[week * per_week + quarter] = 10.0 }
  }

  // The watched hour is read just often enough to be remembered, and not to be learned again.
  for quarter in 0..per_hour {
    for week in [6, 11] { loads[week * per_week + quarter] = 10.0 }
  }

  // Every eight days, a forgotten day is met at a small load. A week later it's a lasting rise.
  for pump in 0..13 {
    start = per_day + per_hour + pump * (others + per_day)
    for index in start..start + per_day {
      loads[unwatched(index)] = 10.0
      loads[unwatched(index + others)] = 1e27
    }
  }

  var learner = Learner()
  for quarter in 0..16 * per_week {
    if loads.get(quarter) is some(load) { _ = learner.learn(place_of(quarter), load, Calendar()) }
  }

  now = 16 * per_week
  hour =
    List.filled_by(per_hour, index => Part { place: place_of(now + index), micros: 900_000_000 })
  before_dip = forecast(learner, now, hour, Calendar())

  // With a run open, an infinite load would be divided by another, and the NaN would be a panic.
  _ = learner.learn(place_of(now), 10.0, Calendar())
  expect forecast(learner, now, hour, Calendar()).high.is_finite()
  expect before_dip.high.is_finite()
}
