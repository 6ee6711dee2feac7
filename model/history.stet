// The quarters that a learner has been taught. It's only for claims, and never runs.

import ./learner { Learner, Verdict }
import ./week { Place }

pub data Lesson { place: Place, load: F64, verdict: Verdict }

// Returns the learner that these lessons make, or none if it wouldn't have given their verdicts.
pub spec fn replayed(lessons: [Lesson]) -> Learner? {
  last = lessons.last() else return Learner()
  taught(try replayed(lessons[..lessons.size - 1]), last)
}

pub fn taught(before: Learner, lesson: Lesson) -> Learner? {
  var after = before
  if after.learn(lesson.place, lesson.load) == lesson.verdict { after } else { none }
}

pub spec fn is_in_order(lessons: [Lesson]) -> Bool {
  every later in 0..lessons.size {
    every earlier in 0..later {
      lessons[earlier].place.quarter < lessons[later].place.quarter
    }
  }
}
