// Rules that compare several calls. Nothing calls these: they're here to be proved.

part proofs/freaks

import ./forecaster { Forecaster }
import ./model/history { Lesson }
import ./model/learner { Learner, Part }
import ./model/quarters { Quarter }
import ./model/week { Place, Slot }

// Two forecasters have the same history, except that from a time when no run was open, `twin` had
// a gap wherever `real` judged a spike or a dip. Once those are over, `real` gives any forecast
// that `twin` does, band and all. That lasts until a freak's time of the week is next read, so it
// covers next week's forecast of that time, however the readings were cut.
pub proof fn freaks_are_forgotten(real: Forecaster, twin: Forecaster, shared: Int, now: Moment) {
  require identical(real.local, twin.local)
  require 0 <= shared <= real.lessons.size
  require history.replayed(real.lessons[..shared]) is some(start) and start.episode is none
  require lacks_just_the_freaks(twin.lessons, real.lessons, shared)

  // The last run has ended, or is over a day old, and the hour isn't past.
  require real.learner.episode is none or every lesson in real.lessons[shared..] {
    if lesson.is_freak() { quarters.containing(now) - lesson.place.quarter > 24 * 4 }
  }

  require if real.meter.read_until is some(until) { until <= now + 1h } else { true }

  claim if twin.forecast(now) returns wanted { identical(real.forecast(now), wanted) }

  stays_alike(real.lessons, twin.lessons, shared, real.learner, twin.learner)
}

// Whether `without` has the same quarters and loads as `full`, but for the freaks after the first
// `shared` lessons. It's false if anything since then was accepted as a new normal, or if a freak's
// time of the week has come round again and wasn't another freak.
pub spec fn lacks_just_the_freaks(without: [Lesson], full: [Lesson], shared: Int) -> Bool {
  if full.size <= shared { return identical(without, full) }
  last = full.last() else return false
  earlier = full[..full.size - 1]
  if last.is_freak() { return lacks_just_the_freaks(without, earlier, shared) }

  twin = without.last() else return false
  twin.place == last.place
    and identical(twin.load, last.load)
    and last.verdict is not :new_normal
    and not has_freak_at(last.place.slot, earlier, shared)
    and lacks_just_the_freaks(without[..without.size - 1], earlier, shared)
}

spec fn has_freak_at(slot: Slot, lessons: [Lesson], shared: Int) -> Bool {
  any index, lesson in lessons {
    index >= shared and lesson.is_freak() and lesson.place.slot == slot
  }
}

// Once a spike or a dip is over a day old, the forecast and its band are what they'd have been if
// that quarter had never been reported. That holds even if a run was open already.
pub fn freak_is_forgotten(
  before: Learner,
  place: Place,
  load: F64,
  now: Quarter,
  hour: [Part],
) -> ProofOnly<Bool> {
  // The meter gives out quarters in order.
  require if before.episode is some(run) { run.last <= place.quarter } else { true }
  require now - place.quarter > 24 * 4
  claim result

  var after = before
  if after.learn(place, load) is not :spike | :dip { return proof_only(true) }
  without_freak = before.forecast(now, hour) catch _ { return proof_only(true) }

  // A freak never costs a forecast, unless it came out of order.
  with_freak = after.forecast(now, hour) catch _ {
    return proof_only(before.last_measured is some(last) and last > place.quarter)
  }

  proof_only(identical(with_freak, without_freak))
}
