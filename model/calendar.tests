test "a forgotten event's time is only kept while a rise waits it out" {
  var announced = Calendar()
  end = quarters.start_of(20)
  announced.announce(Event { start: quarters.start_of(10), end, factor: 1.0 }, none)
  _ = announced.advance(end, waiting_since: 5)
  expect [9, 10, 19, 20].map(quarter => announced.is_planned(quarter)) == [false, true, true, false]
  _ = announced.advance(end + 15m, waiting_since: each(none, some(20)))
  expect announced == Calendar()
}
