// Services that have no traffic at all outside their opening hours.

import ./traffic { Service, day, hour, is_within, rhythm, week }

data Opening { days: Int where 5 <= it <= 7, hours: Int where 8 <= it <= 24 }

type Times = Int where 2 <= it <= 1_000
type WeeklyPercent = Int where -40 <= it <= 50

fn Opening.load(self, at: Int) -> F64 {
  is_open = at % week < @days * day and (at - 9 * hour).floor_mod(day) < @hours * hour
  if is_open { rhythm(at) } else { 0.0 }
}

fn Opening.load_of_hour(self, at: Int) -> F64 {
  @load(at) + @load(at + 1) + @load(at + 2) + @load(at + 3)
}

test "a rise of any size multiplies every hour alike, whenever the service is closed" (
  opening: Opening,
  times: Times,
) {
  set_time_limit(120s)
  var service = Service()
  service.replay_until(3 * week, at => opening.load(at))
  service.replay_until(4 * week, at => F64(times) * opening.load(at))
  while service.now < 5 * week {
    wanted = F64(times) * opening.load_of_hour(service.now)
    expect is_within(0.1, service.forecast().expected, wanted)
    service.replay_until(service.now + hour, at => F64(times) * opening.load(at))
  }
}

test "however traffic grows or shrinks, a closed hour is forecast none until it has some" (
  opening: Opening,
  percent: WeeklyPercent,
) {
  set_time_limit(120s)
  weekly = 1.0 + F64(percent) / 100.0
  var service = Service()
  service.replay_until(10 * week, at => weekly.pow(F64(at) / F64(week)) * opening.load(at))

  // From here the traffic is steady, and the closed hours have too few requests to be spikes. They
  // move the pattern a quarter of the way, as any ordinary load does.
  reached = weekly.pow(10.0)
  while service.now < 11 * week {
    is_closed = opening.load_of_hour(service.now) == 0.0
    if is_closed { expect service.forecast().expected < 0.5 }
    service.replay_until(service.now + hour, at => max(reached * opening.load(at), 5.0))
    if is_closed {
      expect is_within(1.0, service.usual(service.now - 1), 5.0 / 4.0)
    }
  }
}
