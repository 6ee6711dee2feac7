// Works out forecasts, and the bases of events, from what the learner knows. It changes nothing.

import ./band { Forecast, Outlook, Planned }
import ./calendar { Calendar }
import ./head_start
import ./learner { Learner }
import ./normal { Direction, Normal }
import ./plan { Base, Plan }
import ./quarters { Quarter, micros_per_quarter }
import ./run { Run }
import ./week { Place }

// With no load measured for longer than this, the level could be anything.
const longest_silence = quarters.per_week

pub type NoForecast = not_enough_history | history_too_old | hour_is_past

// A part of the hour to forecast, which is this many microseconds of one quarter. It has a plan
// if it's in an event.
pub data Part { place: Place, micros: Int where 0 <= it <= micros_per_quarter, plan: Plan? = none }

// The time of the week whose pattern a part is forecast from.
pub spec fn Part.source(self) -> Place { Place { ..@place, slot: @plan?.slot else @place.slot } }

fn Part.share(self) -> F64 {
  claim 0.0 <= result <= 1.001

  F64(@micros) / F64(micros_per_quarter)
}

spec fn is_ready_for(learner: Learner, place: Place) -> Bool {
  learner.trusts(place.slot)
    and learner.sightings[place.slot] is some(seen)
    and place.quarter - seen.last <= 35 * 24 * 4
}

fn knows(learner: Learner, place: Place) -> Bool {
  learner.remembered(place) is some(seen) and seen.is_trusted()
}

// A borrowed time of the week needs history as well as the quarter's own.
fn can_forecast(learner: Learner, place: Place, plan: Plan?) -> Bool {
  if plan is some(planned) and not knows(learner, Place { ..place, slot: planned.slot }) {
    return false
  }

  knows(learner, place)
}

// Forecasts the hour that begins in the quarter `now`.
pub fn forecast(learner: Learner, now: Quarter, hour: [Part], announced: Calendar) -> Forecast
    fails NoForecast {
  require hour.size <= 5
  claim never panics except [functions.library_is_wrong]
  claim if succeeds { result.high <= 2e59 }
  claim succeeds
    == (learner.last_measured is some(last)
      and now - last <= 7 * 24 * 4
      and learner.normal.band.recent.size >= 24 * 4
      and every part in hour {
        is_ready_for(learner, part.place) and is_ready_for(learner, part.source())
      })

  // After two hours of spikes, the forecast outside events is of their going on.
  claim if succeeds
      and learner.runs.rise() is some(run)
      and run.length >= 8
      and now - run.last <= 24 * 4 {
    learner.left_of(run, now, announced) is some(left)
      and identical(
        result.expected,
        load_if_it_goes_on(learner, left, outside_events(hour))
          + in_events(learner, now, hour, announced).greater,
      )
  }

  // Once a run is over, it's in neither the forecast nor the band.
  claim if succeeds and learner.runs_are_over(now, announced) {
    identical(some(result), forecast_without_runs(learner.normal, now, hour))
  }

  last_measured = learner.last_measured else fail :not_enough_history
  if now - last_measured > longest_silence { fail :history_too_old }
  if not hour.all(part => can_forecast(learner, part.place, part.plan)) { fail :not_enough_history }

  outlook = outlook_for(learner, now, outside_events(hour), announced)
  planned = in_events(learner, now, hour, announced)
  learner.normal.band_around(outlook, planned, now) else fail :not_enough_history
}

pub fn outside_events(hour: [Part]) -> List<Part> { hour.filter(part => part.plan is none) }

// Returns the load of the hour's parts that are in events.
pub fn in_events(learner: Learner, now: Quarter, hour: [Part], announced: Calendar) -> Planned {
  proved require hour.size <= 5
  claim 0.0 <= result.lesser <= result.greater <= 1e29
  claim if every part in hour { part.plan is none } { identical(result, Planned {}) }
  claim if learner.runs_are_over(now, announced) {
    identical(result, events_without_runs(learner.normal, hour))
  }

  rise = if hour.any(part => part.plan is not none) {
    rise_in_event(learner, now, announced)
  } else {
    none
  }

  var total = Planned {}
  for at, part in hour {
    invariant total.fits_in(at)
    invariant if learner.runs_are_over(now, announced) {
      identical(total, events_without_runs(learner.normal, hour[..at]))
    }

    planned = part.plan else continue
    base = base_of(learner, Place { ..part.place, slot: planned.slot }, rise)
    total = total.plus(part.share(), planned.loads(base))
  }

  total
}

// Returns the base of an event's quarter as it's judged, or none if there's too little history.
pub fn known_base(learner: Learner, place: Place, planned: Plan, announced: Calendar) -> Base? {
  if not can_forecast(learner, place, planned) { return none }
  rise = rise_in_event(learner, place.quarter, announced)
  base_of(learner, Place { ..place, slot: planned.slot }, rise)
}

// Returns the rise that an event's base includes. A run of a day or less is left out, since it may
// be the event's own crowd come early, which the factor would multiply again.
fn rise_in_event(learner: Learner, now: Quarter, announced: Calendar) -> Run? {
  claim if learner.runs_are_over(now, announced) or learner.waiting_since() is none {
    result is none
  }

  learner.left_of(learner.runs.rise(), now, announced)?.in_event()
}

// Returns the load that would be expected without an event.
fn base_of(learner: Learner, place: Place, rise: Run?) -> Base {
  claim if rise is none { identical(result, learner.normal.expected(place)) }

  if rise is some(run) {
    head_start.projected(learner, run, place)
  } else {
    learner.normal.expected(place)
  }
}

// Its loads only differ during a run of spikes or dips, which may either go on or end.
fn outlook_for(learner: Learner, now: Quarter, hour: [Part], announced: Calendar) -> Outlook {
  proved require hour.size <= 5
  claim if learner.runs_are_over(now, announced) {
    identical(result, Outlook(load_if_normal(learner.normal, hour)))
  }

  var outlook = Outlook(load_if_normal(learner.normal, hour))
  for direction in Direction.all {
    if learner.left_of(learner.runs.going(direction), now, announced) is some(run) {
      outlook.allow_for(load_if_it_goes_on(learner, run, hour), is_likeliest: run.is_followed())
    }
  }

  outlook
}

// Returns the hour's load if there's no run, or it ends.
fn load_if_normal(learned: Normal, hour: [Part]) -> F64 {
  proved require hour.size <= 5
  claim 0.0 <= result <= 1e59

  prove every part in hour { 0.0 <= part.share() * learned.expected(part.place) <= 1.2e58 }
  hour.sum(part => part.share() * learned.expected(part.place))
}

spec fn forecast_without_runs(learned: Normal, now: Quarter, hour: [Part]) -> Forecast? {
  outside = load_if_normal(learned, outside_events(hour))
  learned.band_around(Outlook(outside), events_without_runs(learned, hour), now)
}

spec fn events_without_runs(learned: Normal, hour: [Part]) -> Planned {
  part = hour.last() else return Planned {}
  earlier = events_without_runs(learned, hour[..hour.size - 1])
  planned = part.plan else return earlier
  earlier.plus(part.share(), planned.loads(learned.expected(part.source())))
}

// Returns the hour's load if the run goes on.
pub fn load_if_it_goes_on(learner: Learner, run: Run, hour: [Part]) -> F64 {
  proved require hour.size <= 5
  claim 0.0 <= result <= 1e59

  prove every part in hour {
    0.0 <= part.share() * head_start.projected(learner, run, part.place) <= 1.2e58
  }

  hour.sum(part => part.share() * head_start.projected(learner, run, part.place))
}
