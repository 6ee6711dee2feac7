// The sales, holidays and maintenance that have been announced. It knows nothing of their traffic.

import ./quarters { Quarter, Span }
import ./week { Weekday }

const shortest_event = 15m
const longest_event = 21 * 24h
const most_events = 1_000

pub type Factor = F64 where 0.0 <= it <= 1_000.0

// From start up to end, traffic should be `factor` times that of the weekday that it's `like`, or
// else of its own days. Its fields may be out of range, so that Go gets a refusal and not a panic.
pub data Event { start: Moment, end: Moment, factor: F64, like: Int? = none }

pub fn Event.span(self) -> Span {
  Span { first: quarters.containing(@start), end: quarters.containing(@end) }
}

pub type EventRefusal =
  | off_quarter
  | bad_length
  | bad_factor
  | bad_weekday
  | too_late
  | overlap
  | too_many
  | unknown

pub type Calendar {
  pub readonly events: List<Event> = [],

  // The finished quarters of forgotten and cancelled events, while a rise has to wait them out.
  past: List<Span> = [],
}
  claim @events.size <= 1_000 and every event in @events { event.is_valid() }
  claim every later in 0..@events.size {
    every earlier in 0..later { @events[earlier].end <= @events[later].start }
  }

pub spec fn Event.is_valid(self) -> Bool {
  @start.micros() % 900_000_000 == 0
    and @end.micros() % 900_000_000 == 0
    and 900_000_000 <= @end.micros() - @start.micros() <= 21 * 86_400_000_000
    and 0.0 <= @factor <= 1_000.0
    and (if @like is some(weekday) { 0 <= weekday <= 6 } else { true })
}

pub spec fn Event.covers(self, quarter: Int) -> Bool {
  @start.micros() <= quarter * 900_000_000 < @end.micros()
}

// Whether `ran` is the event up to the end of the last finished quarter, or none if it had none.
pub spec fn Event.ran_as(self, ran: Event?, read_until: Moment?) -> Bool {
  until = read_until else return ran is none
  if until.micros() < @start.micros() + 900_000_000 { return ran is none }
  ran is some(cut)
    and identical(cut, Event { ..self, end: cut.end })
    and cut.end.micros() % 900_000_000 == 0
    and 0 <= until.micros() - cut.end.micros() < 900_000_000
}

pub spec fn Calendar.covers(self, quarter: Int) -> Bool {
  any event in @events { event.covers(quarter) }
}

pub spec fn Calendar.accepts(self, event: Event, read_until: Moment?) -> Bool {
  event.is_valid()
    and (if read_until is some(until) {
      until.micros() < event.start.micros() + 900_000_000
    } else {
      true
    })
    and (every other in @events { other.end <= event.start or event.end <= other.start })
    and @events.size < 1_000
}

pub fn Calendar.new() -> Calendar { Calendar {} }

fn Calendar.refusal(self, event: Event, read_until: Moment?) -> EventRefusal? {
  if not quarters.is_boundary(event.start) or not quarters.is_boundary(event.end) {
    return :off_quarter
  }

  if not (shortest_event <= event.end - event.start <= longest_event) { return :bad_length }
  if Factor.of(event.factor) is none { return :bad_factor }
  if event.like is some(weekday) and Weekday.of(weekday) is none { return :bad_weekday }
  if read_until is some(until) and until - event.start >= 15m { return :too_late }
  if @events.any(other => other.start < event.end and event.start < other.end) { return :overlap }
  if @events.size >= most_events { return :too_many }
  none
}

pub fn Calendar.announce(edit self, event: Event, read_until: Moment?) fails EventRefusal {
  claim never panics
  claim succeeds == (old self).accepts(event, read_until)
  claim if fails {
    identical(self, old self)
  } else {
    any at in 0..=(old @events).size {
      identical(@events, (old @events)[..at] + [event] + (old @events)[at..])
    }
  }

  if @refusal(event, read_until) is some(refusal) { fail refusal }

  at = @events.find_where(other => other.start > event.start) else @events.size
  @events.insert(at, event)
}

// Forgets an event, and returns it cut down to its finished quarters, if it had any.
pub fn Calendar.cancel(edit self, start: Moment, read_until: Moment?) -> Event? fails EventRefusal {
  claim never panics
  claim succeeds == any event in old @events { event.start == start }
  claim if fails {
    identical(self, old self)
  } else {
    any at, event in old @events {
      event.start == start and identical(@events, (old @events)[..at] + (old @events)[at + 1..])
    }
  }

  claim every event in old @events {
    if succeeds and event.start == start { event.ran_as(result, read_until) }
  }

  at = @events.find_where(event => event.start == start) else fail :unknown
  event = @events.remove(at)
  end = quarters.start_of(quarters.containing(try read_until))
  if end <= start { return none }

  finished = Event { ..event, end }
  @past.push(finished.span())
  finished
}

// Forgets the events whose end the readings have reached, and returns them. Their time is only kept
// if a rise has been waiting since before it ended.
pub fn Calendar.advance(edit self, read_until: Moment, waiting_since: Quarter?) -> List<Event> {
  claim never panics
  claim every event in @events { event.end > read_until }
  claim every event in result { event.end <= read_until }
  claim identical(old @events, result + @events)

  ended = @events.find_where(event => event.end > read_until) else @events.size
  finished = copy @events[..ended]
  @past.append(finished.map(event => event.span()))
  @events.remove_range(0, ended)
  @past.retain(span => waiting_since is some(since) and span.end > since)
  finished
}

pub fn Calendar.event_at(self, quarter: Quarter) -> Event? {
  claim never panics
  claim (result is not none) == @covers(quarter)
  claim if result is some(found) { found.is_valid() }
  claim every event in @events {
    if event.covers(quarter) { identical(result, some(event)) }
  }

  next = try @events.get(@events.partition_point(event => event.span().end <= quarter))
  if next.span().has(quarter) { next } else { none }
}

// Returns true if a quarter is in an event, or was in one whose time is still kept.
pub fn Calendar.is_planned(self, quarter: Quarter) -> Bool {
  if @event_at(quarter) is not none { return true }
  @past.get(@past.partition_point(span => span.end <= quarter)) is some(next) and next.has(quarter)
}

// Whether no quarter after `since`, up to and including `now`, is planned.
pub spec fn Calendar.is_free(self, since: Quarter, now: Quarter) -> Bool {
  every quarter: Quarter { not (since < quarter <= now and @is_planned(quarter)) }
}
