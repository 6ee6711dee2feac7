// The steps of `event_traffic_is_forgotten`.

part of proved

proof fn ignores_planned_loads(lessons: [Lesson], others: [Lesson], real: Learner, twin: Learner) {
  require differ_just_in_events(lessons, others)
  require every index, lesson in lessons {
    (lesson.verdict is :planned) == (others[index].verdict is :planned)
  }

  require identical(history.replayed(lessons), some(real))
  require identical(history.replayed(others), some(twin))
  claim identical(real, twin)
  claim every index, lesson in lessons { lesson.verdict == others[index].verdict }

  if lessons.is_empty() { return }
  last = lessons.size - 1
  before = history.replayed(lessons[..last]) else return
  twin_before = history.replayed(others[..last]) else return
  ignores_planned_loads(lessons[..last], others[..last], before, twin_before)
}

proof fn plans_alike(real: Forecaster, twin: Forecaster, now: Moment) {
  require identical(real.local, twin.local), identical(real.calendar.events, twin.calendar.events)
  require every event in real.calendar.events {
    event.end <= now or identical(real.turnout.during(event), twin.turnout.during(event))
  }

  claim identical(real.hour_from(now), twin.hour_from(now))

  prove every place: Place {
    if place.quarter >= quarters.containing(now) {
      identical(real.plan_at(place), twin.plan_at(place))
    }
  }
}
