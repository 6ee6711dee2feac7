// The quarters that a learner has been taught. It's only for claims, and never runs.

import ./calendar { Calendar }
import ./learner { Learner, Verdict }
import ./quarters { Load }
import ./week { Place, Slot }

pub data Lesson { place: Place, load: Load, verdict: Verdict, announced: Calendar }

pub spec fn Lesson.is_freak(self) -> Bool { @verdict is :spike | :dip }

// Returns the learner that these lessons make, or none if it wouldn't have given their verdicts.
pub spec fn replayed(lessons: [Lesson]) -> Learner? {
  last = lessons.last() else return Learner()
  taught(try replayed(lessons[..lessons.size - 1]), last)
}

pub fn taught(before: Learner, lesson: Lesson) -> Learner? {
  var after = before
  verdict = if lesson.verdict is :planned {
    after.pass_over(lesson.place.quarter)
  } else {
    after.learn(lesson.place, lesson.load, lesson.announced)
  }

  if verdict == lesson.verdict { after } else { none }
}

pub spec fn is_in_order(lessons: [Lesson]) -> Bool {
  every later in 0..lessons.size {
    every earlier in 0..later {
      lessons[earlier].place.quarter < lessons[later].place.quarter
    }
  }
}

// How many ordinary quarters in a row the lessons end with, if they lead up to this quarter.
spec fn ordinary_before(quarter: Int, lessons: [Lesson]) -> Int {
  claim result >= 0

  last = lessons.last() else return 0
  if last.verdict is not :ordinary or last.place.quarter != quarter - 1 { return 0 }
  ordinary_before(quarter - 1, lessons[..lessons.size - 1]) + 1
}

// How many times an ordinary quarter has ended an hour of them.
pub spec fn ordinary_hours(lessons: [Lesson]) -> Int {
  claim result >= 0

  last = lessons.last() else return 0
  earlier = ordinary_hours(lessons[..lessons.size - 1])
  if ordinary_before(last.place.quarter + 1, lessons) >= 4 { earlier + 1 } else { earlier }
}

// Whether a slot was taught twice outside events, at least six days apart, and the second time
// wasn't a freak.
pub spec fn is_confirmed(slot: Slot, lessons: [Lesson]) -> Bool {
  any second in lessons {
    second.place.slot == slot
      and second.verdict is :ordinary | :new_normal
      and any first in lessons {
        first.place.slot == slot
          and first.verdict is not :planned
          and second.place.quarter - first.place.quarter >= 6 * 24 * 4
      }
  }
}

// The band has a score for each ordinary hour, up to a week of them.
pub proof fn band_follows(lessons: [Lesson], learner: Learner) {
  require is_in_order(lessons), identical(replayed(lessons), some(learner))
  claim learner.last_measured == lessons.last()?.place.quarter
  claim learner.normal.band.recent.size == min(ordinary_hours(lessons), 7 * 24 * 4)
  claim every quarter: Int {
    if every lesson in lessons { lesson.place.quarter < quarter } {
      learner.normal.ordinary_before(quarter) == min(ordinary_before(quarter, lessons), 3)
    }
  }

  if lessons.size > 0 and replayed(lessons[..lessons.size - 1]) is some(before) {
    band_follows(lessons[..lessons.size - 1], before)
  }
}

// What's remembered of a slot was taught, and it's only trusted once it has been confirmed.
pub proof fn trust_is_earned(lessons: [Lesson], learner: Learner, slot: Slot) {
  require identical(replayed(lessons), some(learner))
  claim if learner.sightings[slot] is some(seen) {
    any lesson in lessons {
      lesson.place.slot == slot
        and lesson.place.quarter == seen.last
        and lesson.verdict is not :planned
    }
  }

  claim if learner.trusts(slot) { is_confirmed(slot, lessons) }

  if lessons.size > 0 and replayed(lessons[..lessons.size - 1]) is some(before) {
    trust_is_earned(lessons[..lessons.size - 1], before, slot)
  }
}

// An ordinary quarter keeps its slot trusted for five weeks.
pub proof fn trust_is_kept(lessons: [Lesson], learner: Learner, index: Int) {
  require identical(replayed(lessons), some(learner))
  require 0 <= index < lessons.size, lessons[index].verdict is :ordinary
  require every lesson in lessons {
    lesson.place.quarter - lessons[index].place.quarter <= 35 * 24 * 4
  }

  spec place = lessons[index].place
  claim learner.trusts(place.slot)
  claim learner.sightings[place.slot] is some(seen) and seen.last >= place.quarter

  if index < lessons.size - 1 and replayed(lessons[..lessons.size - 1]) is some(before) {
    trust_is_kept(lessons[..lessons.size - 1], before, index)
  }
}

// How many spikes in a row the lessons end with, each within a day of the one before.
pub spec fn spikes_in_a_row(lessons: [Lesson]) -> Int {
  claim 0 <= result <= lessons.size

  last = lessons.last() else return 0
  if last.verdict is not :spike { return 0 }
  earlier = lessons[..lessons.size - 1]
  if earlier.last() is some(previous) and last.place.quarter - previous.place.quarter <= 24 * 4 {
    spikes_in_a_row(earlier) + 1
  } else {
    1
  }
}
