// The steps of `freaks_count_as_gaps`.

part of proved

spec fn has_seen_alike(real: Learner, twin: Learner, slot: Slot) -> Bool {
  seen = real.sightings[slot] else return twin.sightings[slot] is none
  twin.sightings[slot] is some(other) and seen.is_alike(other)
}

spec fn ends_in_freak(open: Run?, full: [Lesson], shared: Int) -> Bool {
  run = open else return true
  any index, lesson in full {
    index >= shared and lesson.is_freak() and lesson.place.quarter == run.last
  }
}

// All that the freaks have left in `real` is their runs, a later sighting of their own slots, and
// weekly peaks or dips that they've kept from being settled.
spec fn is_alike(real: Learner, twin: Learner, full: [Lesson], shared: Int) -> Bool {
  identical(real.normal, twin.normal)
    and twin.has_no_run()
    and (every direction: Direction { ends_in_freak(real.runs.going(direction), full, shared) })
    and (if twin.last_measured is some(last) {
      real.last_measured is some(later) and last <= later
    } else {
      true
    })
    and every slot: Slot {
      has_seen_alike(real, twin, slot)
        or (has_freak_at(slot, full, shared)
          and real.trusts(slot) == twin.trusts(slot)
          and real.sightings[slot] is some(seen)
          and twin.sightings[slot] is some(unseen)
          and unseen.last <= seen.last)
    }
}

proof fn stays_alike(full: [Lesson], without: [Lesson], shared: Int, real: Learner, twin: Learner) {
  require 0 <= shared <= full.size, history.is_in_order(full)
  require history.replayed(full[..shared]) is some(start) and start.has_no_run()
  require lacks_just_the_freaks(without, full, shared)
  require identical(history.replayed(full), some(real))
  require identical(history.replayed(without), some(twin))
  claim is_alike(real, twin, full, shared)

  if full.size == shared { return }
  last = full[full.size - 1]
  earlier = full[..full.size - 1]
  before = history.replayed(earlier) else return
  if last.is_freak() {
    stays_alike(earlier, without, shared, before, twin)
  } else if history.replayed(without[..without.size - 1]) is some(twin_before) {
    stays_alike(earlier, without[..without.size - 1], shared, before, twin_before)
    if last.verdict is :planned { return }
    learns_alike(before, twin_before, last, without[without.size - 1], real, twin)
  }
}

// A quarter that isn't a freak teaches both the same, whether or not a run is open.
proof fn learns_alike(
  real: Learner,
  twin: Learner,
  lesson: Lesson,
  twin_lesson: Lesson,
  real_after: Learner,
  twin_after: Learner,
) {
  require identical(real.normal, twin.normal), twin.has_no_run()
  require has_seen_alike(real, twin, lesson.place.slot)
  require lesson.verdict is :ordinary | :unjudged, twin_lesson.verdict is not :planned
  require twin_lesson.place == lesson.place, identical(twin_lesson.load, lesson.load)
  require identical(history.taught(real, lesson), some(real_after))
  require identical(history.taught(twin, twin_lesson), some(twin_after))
  claim twin_lesson.verdict == lesson.verdict
  claim identical(real_after.normal, twin_after.normal)
  claim has_seen_alike(real_after, twin_after, lesson.place.slot)
  claim twin_after.has_no_run()
  claim every direction: Direction {
    if real_after.runs.going(direction) is some(run) {
      real.runs.going(direction)?.last == run.last
    }
  }

  // The search is far shorter if it takes the two verdicts apart.
  prove twin_lesson.verdict == lesson.verdict

  if lesson.verdict is :unjudged {
    prove identical(real_after.normal, twin_after.normal)
    prove has_seen_alike(real_after, twin_after, lesson.place.slot)
  } else {
    prove has_seen_alike(real_after, twin_after, lesson.place.slot)
    prove identical(real_after.normal, twin_after.normal)
  }
}
