test "the wildest correction of the largest base stops at the most that a quarter can have" {
  event = Event { start: quarters.start_of(0), end: quarters.start_of(9), factor: 1_000.0 }
  var turnout = Turnout()
  turnout.add(Judged { quarter: 0, base: each(0.0, 20.0), load: quarters.most_load })
  expect Plan(event, 0, turnout).loads(1.1e58).greater == quarters.most_load
}
