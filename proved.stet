// Rules that compare several calls. Nothing calls these: they're here to be proved.

part proofs/events, proofs/freaks, proofs/rises

import ./forecaster { Forecaster }
import ./model/calendar { Calendar }
import ./model/forecasting { Part, in_events, load_if_it_goes_on, outside_events }
import ./model/history { Lesson }
import ./model/learner { Learner }
import ./model/meter
import ./model/misses
import ./model/normal { Direction }
import ./model/quarters { Load, Quarter }
import ./model/run { Run }
import ./model/week { Place, Slot }

// Two forecasters have the same history, except that from a time when no run was open, `twin` had
// a gap wherever `real` judged a spike or a dip. Once those are over, `real` gives any forecast
// that `twin` does, band and all. That lasts until a freak's time of the week is next read, so it
// covers next week's forecast of that time, however the readings were cut.
pub proof fn freaks_count_as_gaps(real: Forecaster, twin: Forecaster, shared: Int, now: Moment) {
  require identical(real.local, twin.local)
  require identical(real.calendar.events, twin.calendar.events)
  require real.calendar.events.is_empty() or identical(real.turnout, twin.turnout)
  require 0 <= shared <= real.lessons.size
  require history.replayed(real.lessons[..shared]) is some(start) and start.has_no_run()
  require lacks_just_the_freaks(twin.lessons, real.lessons, shared)

  // The last run has ended, or is over a day old and no rise that waits out a quiet time or an
  // event, and the hour isn't past.
  require not real.learner.has_waiting_rise(quarters.containing(now), real.calendar)
  require real.learner.has_no_run() or every lesson in real.lessons[shared..] {
    if lesson.is_freak() { quarters.containing(now) - lesson.place.quarter > 24 * 4 }
  }

  require if real.meter.read_until is some(until) { until <= now + 1h } else { true }

  claim if twin.forecast(now) returns wanted and real.forecast(now) returns given {
    identical(given, wanted)
  }

  // The freaks never cost it a forecast.
  claim if twin.forecast(now) returns _ and real.forecast(now) fails { false }

  plans_alike(real, twin, now)
  stays_alike(real.lessons, twin.lessons, shared, real.learner, twin.learner)
}

// Whether `without` has the same quarters and loads as `full`, but for the freaks after the first
// `shared` lessons. It's false if anything since then was accepted as a new normal, or if a freak's
// time of the week has come round again and wasn't another freak.
pub spec fn lacks_just_the_freaks(without: [Lesson], full: [Lesson], shared: Int) -> Bool {
  if full.size <= shared { return identical(without, full) }
  last = full.last() else return false
  earlier = full[..full.size - 1]
  if last.is_freak() { return lacks_just_the_freaks(without, earlier, shared) }

  twin = without.last() else return false
  twin.place == last.place
    and identical(twin.load, last.load)
    and (twin.verdict is :planned) == (last.verdict is :planned)
    and last.verdict is not :new_normal
    and not has_freak_at(last.place.slot, earlier, shared)
    and lacks_just_the_freaks(without[..without.size - 1], earlier, shared)
}

spec fn has_freak_at(slot: Slot, lessons: [Lesson], shared: Int) -> Bool {
  any index, lesson in lessons {
    index >= shared and lesson.is_freak() and lesson.place.slot == slot
  }
}

// Once a spike or a dip is over a day old, the forecast and its band are what they'd have been if
// that quarter had never been reported. That holds even if a run was open already, unless it's a
// rise that waits out a quiet time or an event.
pub proof fn day_old_freak_changes_no_forecast(
  before: Learner,
  lesson: Lesson,
  after: Learner,
  now: Quarter,
  hour: [Part],
  announced: Calendar,
) {
  require lesson.is_freak(), identical(history.taught(before, lesson), some(after))
  require now - lesson.place.quarter > 24 * 4, hour.size <= 5
  require not before.has_waiting_rise(now, announced), not after.has_waiting_rise(now, announced)

  // The meter gives out quarters in order.
  require if before.last_measured is some(last) { last < lesson.place.quarter } else { true }

  claim if forecasting.forecast(before, now, hour, announced) returns wanted
      and forecasting.forecast(after, now, hour, announced) returns given {
    identical(given, wanted)
  }

  claim if forecasting.forecast(before, now, hour, announced) returns _
      and forecasting.forecast(after, now, hour, announced) fails {
    false
  }
}

// After two hours of spikes, the forecast outside events is of their going on, until a day passes
// without one.
pub proof fn rise_is_followed(forecaster: Forecaster, now: Moment) {
  require history.spikes_in_a_row(forecaster.lessons) >= 2 * 4
  require forecaster.lessons.last() is some(last)
    and quarters.containing(now) - last.place.quarter <= 24 * 4
  claim if forecaster.forecast(now) returns hour {
    parts = forecaster.hour_from(now)
    outside = outside_events(parts)
    planned = in_events(forecaster.learner, quarters.containing(now), parts, forecaster.calendar)
    forecaster.learner.left_of(
      forecaster.learner.runs.rise(),
      quarters.containing(now),
      forecaster.calendar,
    ) is some(run)
      and run.has_latest_stretch()
      and identical(
        hour.expected,
        load_if_it_goes_on(forecaster.learner, run, outside) + planned.greater,
      )
  }

  run_has_the_spikes(forecaster.lessons, forecaster.learner)
}

// If a whole day was judged spikes, it's like last week or no one factor explains it. Otherwise its
// last quarter would have been the new normal.
pub proof fn day_of_spikes_is_no_new_level(forecaster: Forecaster) {
  spec lessons = forecaster.lessons

  require history.spikes_in_a_row(forecaster.lessons) >= 24 * 4

  claim forecaster.learner.runs.rise() is some(run)
    and run.evidence.size == 24 * 4
    and (every back in 1..=24 * 4 {
      identical(run.evidence[24 * 4 - back].load, lessons[lessons.size - back].load)
    })
    and not run.is_new_level()

  run_has_the_spikes(forecaster.lessons, forecaster.learner)
}

// Whatever its shape, a rise isn't a spike two weeks running, unless the usual load has meanwhile
// risen to near the first week's.
pub proof fn rise_is_no_spike_twice(forecaster: Forecaster, first: Int, second: Int) {
  require 0 <= first < second < forecaster.lessons.size

  spec lessons = forecaster.lessons
  spec place = lessons[second].place

  require lessons[first].verdict is :spike and lessons[first].place.slot == place.slot
  require every between in first + 1..second { lessons[between].place.slot != place.slot }

  claim history.replayed(lessons[..second]) is some(before)
    and if misses.between(before.normal.usual(place), lessons[first].load)
        > before.normal.tolerance() / 2.0 {
          lessons[second].verdict is not :spike
        }

  prefix_replays(lessons, second + 1)
  if history.replayed(lessons[..second]) is some(before) {
    spike_is_remembered(lessons[..second], before, first)
  }
}

// Two forecasters have had the same events and the same quarters, and their loads only differed in
// events. They gave the same verdicts, and give the same forecast unless an event that has begun
// reaches past `now`.
pub proof fn event_traffic_is_forgotten(real: Forecaster, twin: Forecaster, now: Moment) {
  require identical(real.local, twin.local), identical(real.calendar, twin.calendar)
  require real.meter.read_until == twin.meter.read_until
  require differ_just_in_events(real.lessons, twin.lessons)

  spec is_after = every event in real.calendar.events {
    event.end <= now or not meter.has_ended(event.span().first, real.meter.read_until)
  }

  claim identical(real.learner, twin.learner)
  claim every index, lesson in real.lessons { lesson.verdict == twin.lessons[index].verdict }
  claim if is_after and twin.forecast(now) returns wanted and real.forecast(now) returns given {
    identical(given, wanted)
  }

  claim if is_after and twin.forecast(now) returns _ and real.forecast(now) fails { false }

  ignores_planned_loads(real.lessons, twin.lessons, real.learner, twin.learner)
  if is_after { plans_alike(real, twin, now) }
}

pub spec fn differ_just_in_events(lessons: [Lesson], others: [Lesson]) -> Bool {
  lessons.size == others.size and every index, lesson in lessons {
    lesson.place == others[index].place
      and identical(lesson.announced, others[index].announced)
      and (lesson.verdict is :planned or identical(lesson.load, others[index].load))
  }
}

// Two forecasters that only differ in their ledgers give the same forecast.
pub proof fn ledger_changes_no_forecast(real: Forecaster, twin: Forecaster, now: Moment) {
  require identical(real.local, twin.local), identical(real.meter, twin.meter)
  require identical(real.learner, twin.learner), identical(real.calendar, twin.calendar)
  require identical(real.turnout, twin.turnout)

  claim if twin.forecast(now) returns wanted and real.forecast(now) returns given {
    identical(given, wanted)
  }

  claim if twin.forecast(now) returns _ and real.forecast(now) fails { false }
}
