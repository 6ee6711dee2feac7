// Services that have no traffic at all outside their opening hours.

import ./traffic {
  AnyHours, HugeTimes, LongHours, Service, TimeOfWeek, Timetable, day, hour, is_within, week,
}

type WeeklyPercent = Int where -40 <= it <= 50

test "a rise of any size multiplies every hour alike, whenever the service is closed" (
  drawn: LongHours,
  times: HugeTimes,
) {
  set_time_limit(120s)
  timetable = drawn.timetable()
  var service = Service()
  service.replay_until(3 * week, at => timetable.load(at))
  service.replay_until(4 * week, at => F64(times) * timetable.load(at))
  while service.now < 5 * week {
    wanted = F64(times) * timetable.load_of_hour(service.now)
    expect is_within(0.1, service.forecast().expected, wanted)
    service.replay_until(service.now + hour, at => F64(times) * timetable.load(at))
  }
}

test "however traffic grows or shrinks, a closed hour is forecast none until it has some" (
  drawn: LongHours,
  percent: WeeklyPercent,
) {
  set_time_limit(120s)
  timetable = drawn.timetable()
  weekly = 1.0 + F64(percent) / 100.0
  var service = Service()
  service.replay_until(10 * week, at => weekly.pow(F64(at) / F64(week)) * timetable.load(at))

  // From here the traffic is steady, and the closed hours have too few requests to be spikes. They
  // move the pattern a quarter of the way, as any ordinary load does.
  reached = weekly.pow(10.0)
  while service.now < 11 * week {
    is_closed = timetable.load_of_hour(service.now) == 0.0
    if is_closed { expect service.forecast().expected < 0.5 }
    service.replay_until(service.now + hour, at => max(reached * timetable.load(at), 5.0))
    if is_closed {
      expect is_within(1.0, service.usual(service.now - 1), 5.0 / 4.0)
    }
  }
}

test "once a rise has gone on for over a day, no closing time makes a forecast miss it" (
  drawn: AnyHours,
  start: TimeOfWeek,
  times: HugeTimes,
  reports_when_closed: Bool,
) {
  set_time_limit(120s)
  timetable = drawn.timetable()
  var service = Service()
  settled = timetable.settled(spare_weeks: 0)
  service.replay_until(settled + start, at => timetable.load(at))

  // These are the open quarters since the rise began, or since a day's closure cut it short.
  var risen = List<Int>()
  while service.now < settled + 4 * week {
    load = F64(times) * timetable.load(service.now)
    if risen.last() is some(latest) {
      if latest - risen[0] > day and risen.size >= 2 * hour {
        wanted = F64(times) * timetable.load_of_hour(service.now)
        if load > 0.0 { expect is_within(1.0, service.forecast().expected, wanted) }
      } else if service.now - latest > day and latest - risen[0] <= day {
        risen.clear()
      }
    }

    if load > 0.0 { risen.push(service.now) }
    if load > 0.0 or reports_when_closed { _ = service.report(load) } else { service.now += 1 }
  }
}

test "however long a noisy service is closed, its band holds its open hours, which are ordinary" {
  set_time_limit(120s)
  timetable = Timetable { days: each(1, 3, 5, 7), hours: each(2, 4, 8, 16, 23), opens: 0 }
  var service = Service()
  _ = service.scatter_until(timetable.settled(spare_weeks: 0), at => timetable.load(at))

  // Hours overlap, so it takes hundreds of them to measure a share.
  weeks = 300.ceil_div(timetable.days * timetable.hours)
  record = service.keep_record_until(service.now + weeks * week, at => timetable.load(at))

  // The band also allows for hours that are partly open, which are the noisier ones.
  expect 0.9 <= record.held <= 0.99 and record.above <= 0.05
  expect record.ordinary >= 0.99
}

fn Service.width_when_open(self) -> F64 {
  forecast = @forecast()
  (forecast.high - forecast.low) / forecast.expected
}

test "an office's band widens with recent errors, and narrows once they're old" {
  timetable = Timetable { days: 5, hours: 8, opens: 0 }
  var service = Service()
  service.replay_until(4 * week, at => timetable.load(at))
  service.noise = 0.08
  service.replay_until(4 * week + 2 * day, at => timetable.load(at))
  service.noise = 0.0
  service.replay_until(5 * week, at => timetable.load(at))
  expect service.width_when_open() > 0.1
  service.replay_until(6 * week, at => timetable.load(at))
  expect service.width_when_open() < 0.06
}

test "a week of empty hours, with all the open ones missed, leaves the band its width" {
  timetable = Timetable { days: each(1, 5), hours: each(2, 8), opens: 0 }
  var service = Service()
  _ = service.scatter_until(6 * week, at => timetable.load(at))
  while service.now < 8 * week {
    if timetable.load(service.now) == 0.0 { _ = service.report(0.0) } else { service.now += 1 }
  }

  expect service.width_when_open() > 0.3
}
