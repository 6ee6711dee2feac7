// Learns a service's weekly rhythm from its request counts, and forecasts the coming hour.

import tzdata
import zone { Zone }
import ./model/band { Forecast }
import ./model/calendar { Calendar, Event, EventRefusal }
import ./model/forecasting { NoForecast, Part }
import ./model/functions
import ./model/history { Lesson }
import ./model/learner { Learner, Verdict }
import ./model/ledger { Finished, Ledger }
import ./model/meter { Meter, Reading, Refusal }
import ./model/plan { Judged, Plan, Turnout }
import ./model/quarters { Quarter }
import ./model/week { Place, Slot }

// What was made of the quarter hour that begins at `start`. Its requests are scaled up if readings
// only covered a part of it.
pub data Judgment { start: Moment, requests: F64, verdict: Verdict }

pub type Forecaster {
  pub readonly local: Zone,
  pub readonly meter: Meter,
  pub readonly learner: Learner,
  pub readonly calendar: Calendar,
  pub readonly turnout: Turnout,
  pub readonly ledger: Ledger,

  // Every quarter that was judged. It's only for the claims, and takes no memory.
  pub readonly lessons: ProofOnly<List<Lesson>> = proof_only([]),
}
  // The learner knows what it was taught, and nothing else.
  claim identical(history.replayed(@lessons), some(@learner))

  // It was taught each quarter that the readings measured, once, with that quarter's own load and
  // place in the week. So it was taught nothing of a gap.
  claim history.is_in_order(@lessons)
  claim every lesson in @lessons { is_true_to(lesson, @meter.accepted, @local) }
  claim every quarter: Quarter {
    if meter.is_measured(quarter, @meter.accepted) {
      any lesson in @lessons { lesson.place.quarter == quarter }
    }
  }

  // Only finished quarters correct an event.
  claim every judged in @turnout.latest { meter.has_ended(judged.quarter, @meter.read_until) }

  // No time is listed twice: finished events are in order, and come before all the announced ones.
  claim @ledger.is_before(@calendar.events)
  claim every entry in @ledger.finished {
    entry.event.is_valid() and @meter.read_until is some(until) and entry.event.end <= until
  }

  claim if @meter.read_until is some(until) {
    every event in @calendar.events { event.end > until }
  }

spec fn is_true_to(lesson: Lesson, readings: [Reading], local: Zone) -> Bool {
  meter.is_measured(lesson.place.quarter, readings)
    and identical(lesson.load, meter.load_in(lesson.place.quarter, readings))
    and lesson.place == week.place(lesson.place.quarter, local)
    and (lesson.verdict is :planned) == lesson.announced.covers(lesson.place.quarter)
}

// Whether the events that have left the calendar had all ended by `until`, and have been listed.
spec fn Forecaster.has_finished_since(self, before: Forecaster, until: Moment) -> Bool {
  events = before.calendar.events
  ended = events.size - @calendar.events.size
  ended >= 0
    and identical(@calendar.events, events[ended..])
    and (every event in events[..ended] { event.end <= until })
    and @ledger.follows(before.ledger, events[..ended])
}

spec fn Judgment.tells_of(self, lesson: Lesson) -> Bool {
  @start == quarters.start_of(lesson.place.quarter)
    and identical(@requests, lesson.load)
    and @verdict == lesson.verdict
}

// Starts with no history. The week is reckoned by the clocks of an IANA zone, such as
// "Europe/Berlin" or "UTC". Returns none if there's no such zone.
export fn Forecaster.new(zone_name: Str) -> Forecaster? {
  claim if result is some(fresh) {
    fresh.meter.accepted.is_empty()
      and fresh.lessons.is_empty()
      and identical(some(fresh.local), tzdata.load(zone_name))
  }

  local = try tzdata.load(zone_name)
  Forecaster {
    local,
    meter: Meter(),
    learner: Learner(),
    calendar: Calendar(),
    turnout: Turnout(),
    ledger: Ledger(),
  }
}

// Learns from a reading, and returns a judgment of each quarter hour that it finishes. `now` is
// only used to refuse a reading that's dated in the future.
export fn Forecaster.observe(edit self, reading: Reading, now: Moment) -> List<Judgment>
    fails Refusal {
  claim never panics except [functions.library_is_wrong]
  claim succeeds == meter.is_acceptable(reading, now, old @meter.read_until)
  claim if fails { identical(self, old self) } else { @meter.read_until == reading.end }

  // The reading joins the history, and the judgments are just what the learner was taught from it.
  claim if succeeds {
    @meter.accepted == old @meter.accepted + [reading]
      and identical(@local, old @local)
      and @lessons.size == (old @lessons).size + result.size
      and identical(@lessons[..(old @lessons).size], old @lessons)
      and every index, judgment in result {
        judgment.tells_of(@lessons[(old @lessons).size + index])
      }
  }

  // A quarter is judged planned just when it's in an event, and no event outlasts its end.
  claim every index in (old @lessons).size..@lessons.size {
    (@lessons[index].verdict is :planned) == (old @calendar).covers(@lessons[index].place.quarter)
  }

  claim if succeeds {
    every event in @calendar.events { event.end > reading.end }
  }

  // Just the events whose end it reaches are finished, and no earlier entry changes.
  claim if succeeds { @has_finished_since(old self, reading.end) }

  // Spikes, dips and planned quarters, of any size, leave all that's been learned as it was.
  claim if succeeds and result.all(each => each.verdict is :spike | :dip | :planned) {
    identical(@learner.normal, old @learner.normal)
  }

  // The pattern only changes at the times of the week that were read, however long a gap came
  // first. A new level may also correct those that were read earlier in the run that led to it,
  // and those with a new weekly peak or dip.
  claim every slot: Slot {
    identical(@learner.normal.pattern[slot], old @learner.normal.pattern[slot])
      or (succeeds
        and result.any(each => each.verdict is :new_normal)
        and (old @learner).may_have_change(slot))
      or any quarter: Quarter {
        meter.may_finish(quarter, reading, old @meter.read_until)
          and week.place(quarter, @local).slot == slot
      }
  }

  var judgments = List<Judgment>()
  finished = @meter.add(reading, now)
  for at, measured in finished {
    invariant identical(history.replayed(@lessons), some(@learner))
    invariant every lesson in @lessons { is_true_to(lesson, @meter.accepted, @local) }
    invariant every index in (old @lessons).size..@lessons.size {
      identical(@lessons[index].announced, old @calendar)
    }

    invariant identical(@ledger.finished, old @ledger.finished)
    invariant @learner.last_measured == @lessons.last()?.place.quarter
    invariant @lessons.size == (old @lessons).size + at and judgments.size == at
    invariant every slot: Slot {
      (any each in finished[..at] { week.place(each.quarter, @local).slot == slot })
        or ((not @learner.may_have_change(slot) or (old @learner).may_have_change(slot))
          and (identical(@learner.normal.pattern[slot], old @learner.normal.pattern[slot])
            or (judgments.any(each => each.verdict is :new_normal)
              and (old @learner).may_have_change(slot))))
    }

    place = week.place(measured.quarter, @local)
    verdict = if @calendar.event_at(place.quarter) is some(event) {
      planned = Plan(event, place.slot, @turnout)
      if forecasting.known_base(@learner, place, planned, @calendar) is some(base) {
        judged = Judged { quarter: place.quarter, base, load: measured.load }
        @turnout.add(judged)
        @ledger.add(event, judged)
      }

      @learner.pass_over(place.quarter)
    } else {
      @learner.learn(place, measured.load, @calendar)
    }

    @lessons =
      proof_only(@lessons + [Lesson { place, load: measured.load, verdict, announced: @calendar }])
    start = quarters.start_of(measured.quarter)
    judgments.push(Judgment { start, requests: measured.load, verdict })
  }

  @ledger.finish_all(@calendar.advance(reading.end, @learner.waiting_since()))
  judgments
}

// Announces a sale, a holiday or maintenance. It's finished once readings reach its end.
export fn Forecaster.announce(edit self, event: Event) fails EventRefusal {
  claim never panics
  claim succeeds == (old @calendar).accepts(event, @meter.read_until)
  claim identical(self, Forecaster { ..old self, calendar: @calendar })
  claim if fails { identical(self, old self) }

  @calendar.announce(event, @meter.read_until)
}

// Cancels the event that begins at `start`, which frees its unfinished quarters. If it had any
// others, it's finished at once.
export fn Forecaster.cancel(edit self, start: Moment) fails EventRefusal {
  claim never panics
  claim succeeds == any event in old @calendar.events { event.start == start }
  claim identical(self, Forecaster { ..old self, calendar: @calendar, ledger: @ledger })
  claim if fails { identical(self, old self) }

  // It's listed up to its last finished quarter, if it had one, and no earlier entry changes.
  claim every event in old @calendar.events {
    if event.start == start {
      if event.ran_as(none, @meter.read_until) {
        identical(@ledger, old @ledger)
      } else {
        @ledger.finished.last() is some(entry)
          and event.ran_as(entry.event, @meter.read_until)
          and @ledger.follows(old @ledger, [entry.event])
      }
    }
  }

  if @calendar.cancel(start, @meter.read_until) is some(event) { @ledger.finish(event) }
}

// Lists the announced events in order of start.
export fn Forecaster.events(self) -> List<Event> { @calendar.events }

// Lists the latest 100 finished events, oldest first.
export fn Forecaster.finished_events(self) -> List<Finished> {
  claim never panics
  claim identical(result, @ledger.finished)

  @ledger.finished
}

// Forecasts the hour that begins at `now`.
export fn Forecaster.forecast(self, now: Moment) -> Forecast fails NoForecast {
  claim never panics except [functions.library_is_wrong]
  claim if succeeds {
    0.0 <= result.low <= result.expected <= result.high and result.high.is_finite()
  }

  spec this_quarter = quarters.containing(now)
  spec is_past = @meter.read_until is some(until) and now + 1h < until
  spec is_fresh = @lessons.last() is some(last) and this_quarter - last.place.quarter <= 7 * 24 * 4
  spec has_band = history.ordinary_hours(@lessons) >= 24 * 4

  // There's no forecast after a week of silence, or before a day's worth of ordinary hours.
  claim if succeeds { not is_past and is_fresh and has_band }

  // Nor is there one unless readings have measured each quarter of the hour in two weeks, and in
  // the last five, outside any event. The same goes for a time of the week that's borrowed.
  claim if succeeds {
    every quarter: Quarter {
      if quarters.overlaps(quarter, now, 1h) {
        @has_history(quarter, week.place(quarter, @local).slot)
          and @has_history(quarter, @source_of(quarter))
      }
    }
  }

  // There is one otherwise, if each of those times has been ordinary in the last five weeks.
  claim if not is_past and is_fresh and has_band and every quarter: Quarter {
    if quarters.overlaps(quarter, now, 1h) {
      @was_ordinary(week.place(quarter, @local).slot, this_quarter + 4)
        and @was_ordinary(@source_of(quarter), this_quarter + 4)
    }
  } {
    succeeds
  }

  proof history.band_follows(@lessons, @learner)
  prove every slot: Slot {
    if @learner.trusts(slot) {
      @has_measured_twice(slot)
        and @learner.sightings[slot] is some(seen)
        and @has_measured(seen.last, slot)
    }
  } by {
    history.trust_is_earned(@lessons, @learner, slot)
  }

  prove every index, lesson in @lessons {
    if not is_past
        and lesson.verdict is :ordinary
        and this_quarter + 4 - lesson.place.quarter <= 35 * 24 * 4 {
      @learner.trusts(lesson.place.slot)
        and @learner.sightings[lesson.place.slot] is some(seen)
        and seen.last >= lesson.place.quarter
    }
  } by {
    history.trust_is_kept(@lessons, @learner, index)
  }

  if @meter.read_until is some(until) and now + 1h < until { fail :hour_is_past }

  forecasting.forecast(@learner, quarters.containing(now), @hour_from(now), @calendar)
}

pub fn Forecaster.hour_from(self, now: Moment) -> List<Part> {
  claim every part in result { part.source().slot == @source_of(part.place.quarter) }
  claim every quarter: Quarter {
    if quarters.overlaps(quarter, now, 1h) {
      result[quarter - quarters.containing(now)].place == week.place(quarter, @local)
    }
  }

  quarters.cut(now, 1h).map(piece => {
    place = week.place(piece.quarter, @local)
    Part { place, micros: piece.micros, plan: @plan_at(place) }
  })
}

pub fn Forecaster.plan_at(self, place: Place) -> Plan? {
  Plan(try @calendar.event_at(place.quarter), place.slot, @turnout)
}

// The time of the week that a quarter borrows, or else its own.
spec fn Forecaster.source_of(self, quarter: Quarter) -> Slot {
  slot = week.place(quarter, @local).slot
  if @calendar.event_at(quarter) is some(event) and event.like is some(weekday) {
    return (weekday + 6).floor_mod(7) * 96 + slot % 96
  }

  slot
}

spec fn Forecaster.has_history(self, quarter: Quarter, slot: Slot) -> Bool {
  @learner.trusts(slot) and @has_measured_twice(slot) and any latest: Quarter {
    @has_measured(latest, slot) and quarter - latest <= 35 * 24 * 4
  }
}

// Whether this time of the week was judged ordinary in the five weeks before a quarter.
spec fn Forecaster.was_ordinary(self, slot: Slot, quarter: Int) -> Bool {
  any lesson in @lessons {
    lesson.verdict is :ordinary
      and lesson.place.slot == slot
      and quarter - lesson.place.quarter <= 35 * 24 * 4
  }
}

// Whether readings have measured this time of the week twice, at least six days apart.
spec fn Forecaster.has_measured_twice(self, slot: Slot) -> Bool {
  any first: Quarter {
    @has_measured(first, slot)
      and any second: Quarter { @has_measured(second, slot) and second - first >= 6 * 24 * 4 }
  }
}

spec fn Forecaster.has_measured(self, quarter: Quarter, slot: Slot) -> Bool {
  meter.is_measured(quarter, @meter.accepted)
    and week.place(quarter, @local).slot == slot
    and any lesson in @lessons {
      lesson.place.quarter == quarter and lesson.verdict is not :planned
    }
}
