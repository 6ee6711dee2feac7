// Generated events, against a plain model of the rules and against a twin with other traffic.

import ./traffic { Service, Weekday, day, event, hour, kiosk, moment, office, shop, time }

type Few = Int where 0 <= it <= 9
type Third = Int where 0 <= it < 3

data Booked { start: Int, end: Int, factor: F64, like: Weekday?, judged: List<(Int, F64)> = [] }

fn Booked.base(self, at: Int) -> F64 {
  kiosk(if @like is some(weekday) { Int(weekday) * day + at % day } else { at })
}

// Returns the plan and the corrected load.
fn Booked.loads(self, at: Int) -> (F64, F64) {
  plan = @base(at) * @factor
  latest = @judged.last_items(4)
  if latest.is_empty() { return (plan, plan) }

  base = latest.sum(each => @base(each.0))
  if base >= 20.0 { return (plan, @base(at) * latest.sum(each => each.1) / base) }
  excess = latest.sum(each => each.1 - @base(each.0) * @factor) / F64(latest.size)
  (plan, if excess > 0.0 { plan + excess } else { plan })
}

// Returns the low and the high load of the hour that begins a few thirds of a quarter after `now`.
fn modeled_band(model: [Booked], now: Int, offset: Third) -> (F64, F64) {
  var low = 0.0, high = 0.0
  for third in offset..offset + 3 * hour {
    at = now + third / 3
    booked = model.first_where(each => each.start <= at < each.end)
    (plan, corrected) = booked?.loads(at) else (kiosk(at), kiosk(at))
    low += min(plan, corrected) / 3.0
    high += max(plan, corrected) / 3.0
  }

  (low, high)
}

data Notice { lead: Few, length: Few, halves: Few, like: Weekday? }

// Each turn may announce and cancel, and then has three quarters. Their counts are only used in
// events, and a missing one is a gap.
data Turn { notice: Notice?, cancel: Few?, counts: [u16?; 3], offset: Third }

test "forecasts, verdicts and the list agree with a plain model" (turns: [Turn; 8]) {
  set_time_limit(120s)
  var service = Service(), model = List<Booked>()
  service.replay_until(time(3, :monday, 6), kiosk)
  for turn in turns {
    if turn.notice is some(notice) {
      start = service.now + notice.lead
      (end, factor) = (start + notice.length + 1, F64(notice.halves) / 2.0)
      announced = event(start, end, factor, notice.like)
      if model.all(other => other.end <= start or end <= other.start) {
        service.forecaster.announce(announced)
        model.push(Booked { start, end, factor, like: notice.like })
        model.sort_by(each => each.start)
      } else {
        expect service.forecaster.announce(announced) fails :overlap
      }
    }

    if turn.cancel is some(index) and index < model.size {
      service.forecaster.cancel(moment(model.remove(index).start))
    }

    for count in turn.counts {
      service.take_quarter(edit model, count)
      (low, high) = modeled_band(model, service.now, turn.offset)
      band = service.forecaster.forecast(moment(service.now) + turn.offset * 5m)
      expect [band.low - low, band.expected - high, band.high - high].all(by => by.abs() < 0.01)
      expect service.forecaster.events()
        == model.map(each => event(each.start, each.end, each.factor, each.like))
    }
  }
}

fn Service.take_quarter(edit self, edit model: List<Booked>, count: u16?) {
  at = @now
  if count is some(requests) {
    if model.find_where(each => each.start <= at < each.end) is some(index) {
      model[index].judged.push((at, F64(@report(F64(requests)))))
      expect @last_verdicts_are(1, :planned)
    } else {
      _ = @report(kiosk(at))
      expect @last_verdicts_are(1, :ordinary)
    }

    model.retain(each => each.end > at + 1)
  }

  @now = at + 1
}

table Length | quarters: Int {
  brief      | 1
  hours      | 3 * hour
  over_a_day | day + 9 * hour
  days       | 4 * day
}

// Traffic is `times` the usual, or isn't reported. If it's an event, the twin has `other` instead.
data Stretch { length: Length, times: Few?, other: u32? }

test "an event's traffic changes nothing after it, whatever runs and gaps are around it" (
  stretches: [Stretch; 6],
  is_office: Bool,
) {
  set_time_limit(120s)
  var service = Service()
  service.replay_until(time(3, :wednesday), at => if is_office { office(at) } else { shop(at) })
  var twin = copy service
  for index, stretch in stretches {
    // Every other event is announced for too long, and then cancelled.
    end = service.now + stretch.length.quarters
    announced = event(service.now, end + index % 2 * day, 2.0)
    if stretch.other is not none {
      service.forecaster.announce(announced)
      twin.forecaster.announce(announced)
    }

    expect_same_answer(service, twin)
    for at in service.now..end {
      times = stretch.times else break
      load = F64(times) * if is_office { office(at) } else { shop(at) }
      _ = service.report(load)
      _ = twin.report(stretch.other.map(other => F64(other)) else load)
    }

    service.now = end
    twin.now = end
    for left in service.forecaster.events() {
      service.forecaster.cancel(left.start)
      twin.forecaster.cancel(left.start)
    }

    expect_same_answer(service, twin)
  }

  expect service.verdicts == twin.verdicts
  expect service.forecaster.learner == twin.forecaster.learner
}

fn expect_same_answer(service: Service, twin: Service) {
  wanted = service.forecast() catch _ {
    expect twin.forecast() fails _
    return
  }

  expect twin.forecast() == wanted
}
