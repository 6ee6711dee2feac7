// Generated events, cancellations and ragged readings, against a plain model of the finished list.

import ../model/meter { Reading }
import ./traffic { Service, Weekday, day, event, kiosk, moment, time }

type Few = Int where 0 <= it <= 4
type Minutes = Int where 1 <= it <= 60

data Booked { start: Int, end: Int, like: Weekday? }

// `minutes` has the requests of each minute that was read.
fn Booked.actual_factor(self, minutes: [(Int, F64)]) -> F64? {
  var requests = 0.0, base = 0.0
  for at in @start..@end {
    own = minutes.filter(each => each.0 / 15 == at)
    if own.size < 5 { continue }
    requests += own.sum(each => each.1) * 15.0 / F64(own.size)
    base += kiosk(if @like is some(weekday) { Int(weekday) * day + at % day } else { at })
  }

  if base < 20.0 { none } else { requests / base }
}

// Each turn may cancel the first unfinished event, and then has a reading, perhaps after a gap.
// Events of the turn's length fill all free time, so that no traffic moves the base.
data Turn { cancels: Bool, length: Few, like: Weekday?, gap: Minutes?, span: Minutes, count: u16 }

test "the finished events and their factors agree with a plain model" (turns: [Turn; 10]) {
  set_time_limit(120s)
  var service = Service(), model = List<Booked>(), minutes = List<(Int, F64)>()
  service.replay_until(time(3, :monday, 6), kiosk)
  var minute = service.now * 15
  for turn in turns {
    open = minute / 15
    if turn.cancels and model.find_where(each => each.end > open) is some(index) {
      service.forecaster.cancel(moment(model[index].start))
      if model[index].start < open { model[index].end = open } else { _ = model.remove(index) }
    }

    from = minute + (turn.gap else 0)
    minute = from + turn.span
    for start in open..=minute / 15 {
      if model.any(each => each.start <= start < each.end) { continue }
      var end = start + turn.length + 1
      if model.first_where(each => each.start > start) is some(next) { end = min(end, next.start) }
      service.forecaster.announce(event(start, end, 6.0, turn.like))
      model.push(Booked { start, end, like: turn.like })
      model.sort_by(each => each.start)
    }

    reading = Reading {
      start: moment(0) + from * 1m,
      end: moment(0) + minute * 1m,
      requests: turn.count,
    }

    _ = service.forecaster.observe(reading, reading.end)
    for at in from..minute { minutes.push((at, F64(turn.count) / F64(turn.span))) }

    finished = model.filter(each => each.end * 15 <= minute)
    expect service.has_actual_factors(finished.map(each => each.actual_factor(minutes)))
    expect service.forecaster.finished_events().map(each => each.event)
      == finished.map(each => event(each.start, each.end, 6.0, each.like))
  }
}
