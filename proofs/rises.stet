// The steps of the rules about rises.

part of proved

proof fn run_has_the_spikes(lessons: [Lesson], learner: Learner) {
  require identical(history.replayed(lessons), some(learner))

  spec spikes = history.spikes_in_a_row(lessons)
  claim if spikes > 0 {
    learner.runs.rise() is some(run)
      and run.last == lessons[lessons.size - 1].place.quarter
      and run.length >= spikes
      and run.evidence.size >= min(spikes, 24 * 4)
      and run.has_latest_stretch()
      and not run.is_new_level()
      and every back in 1..=min(spikes, 24 * 4) {
        identical(run.evidence[run.evidence.size - back].load, lessons[lessons.size - back].load)
      }
  }

  if lessons.size > 0 and history.replayed(lessons[..lessons.size - 1]) is some(before) {
    run_has_the_spikes(lessons[..lessons.size - 1], before)
  }
}

proof fn spike_is_remembered(lessons: [Lesson], learner: Learner, index: Int) {
  require identical(history.replayed(lessons), some(learner))
  require 0 <= index < lessons.size, lessons[index].verdict is :spike

  spec slot = lessons[index].place.slot

  require every later in index + 1..lessons.size { lessons[later].place.slot != slot }

  claim learner.sightings[slot] is some(seen) and seen.was_spike_of(lessons[index].load)

  if index < lessons.size - 1 and history.replayed(lessons[..lessons.size - 1]) is some(before) {
    spike_is_remembered(lessons[..lessons.size - 1], before, index)
  }
}

proof fn prefix_replays(lessons: [Lesson], size: Int) {
  require history.replayed(lessons) is not none, 0 <= size <= lessons.size
  claim history.replayed(lessons[..size]) is not none

  if size < lessons.size { prefix_replays(lessons[..lessons.size - 1], size) }
}
