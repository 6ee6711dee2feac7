test "a band covers both of an event's loads, even if every recent hour missed the same way" {
  var band = Band()
  load = each(900.0, 1_100.0)
  for _ in 0..least_hours { band.score(1_000.0, load) }
  hour = band.around(Outlook(0.0), Planned { lesser: 4_000.0, greater: 8_000.0 }, 0)
  expect hour is some(it) and it.low <= 4_000.0 and it.expected == 8_000.0
}
