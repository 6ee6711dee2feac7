// An office that has 1,000 requests a quarter from 09:00 to 17:00 on weekdays, and otherwise none.

import ./traffic { Service, Timetable, day, is_within, office, time }

test "a rise from Thursday is still expected on Monday, whether or not the weekend is measured" {
  var service = Service()
  service.work_until(time(6, :thursday))
  service.work_until(time(6, :saturday), times: 2.0)
  if each(true, false) {
    service.work_until(time(6, :saturday, 10))
    expect service.forecast().expected == 0.0
  } else {
    service.now = time(7, :monday)
  }

  service.work_until(time(7, :monday, 9))
  expect service.expects_about(8_000.0)
}

test "a rise that outlived the weekend ends as soon as traffic is back to usual" {
  var service = Service()
  service.work_until(time(6, :thursday))
  service.work_until(time(6, :saturday), times: 2.0)
  service.work_until(time(7, :monday, 9) + 1)
  expect service.expects_about(4_000.0)
  service.work_until(time(7, :thursday, 10))
  expect service.expects_about(4_000.0)
}

test "a run outlives the weekend only if its last quarter begins over 24 hours after its first" {
  last = time(6, :friday, 17) - 1
  span = each(day, day + 1)
  var service = Service()
  service.work_until(last - span)
  service.work_until(time(7, :monday, 9), times: 2.0)
  expect service.expects_about(if span > day { 8_000.0 } else { 4_000.0 })
}

test "a rise that outlived the weekend is over after a day of open hours with no metrics" {
  var service = Service()
  service.work_until(time(6, :thursday))
  service.work_until(time(7, :monday), times: 2.0)
  service.now = time(7, :wednesday, 17) - 1
  expect service.expects_about(2_000.0)
  service.now = time(7, :thursday, 9)
  expect service.expects_about(4_000.0)
}

test "a weekend that has never been measured isn't taken to be closed" {
  var service = Service()
  for week_number in 1..=6 {
    service.work_until(time(week_number, :thursday))
    service.work_until(time(week_number, :saturday), if week_number == 6 { 2.0 } else { 1.0 })
    service.now = time(week_number + 1, :monday)
  }

  service.work_until(time(7, :monday, 9))
  expect service.expects_about(4_000.0)
}

test "a run of dips doesn't outlive the weekend" {
  var service = Service()
  service.work_until(time(6, :wednesday))
  service.work_until(time(7, :monday, 9), times: 0.4)
  expect is_within(5.0, service.forecast().low, 4_000.0)
}

test "a noisy office's band holds about 95% of its open hours, and its noise isn't judged freaks" {
  var service = Service(seed: each(1..=5))
  _ = service.scatter_until(time(5, :monday), office)
  record = service.keep_record_until(time(15, :monday), office)
  expect 0.9 <= record.held <= 0.98
  expect record.above <= 0.05
  expect record.ordinary >= 0.99
}

test "a service that's seldom or never open is still forecast from the third week" {
  times = each(1.0, 0.0)
  var service = Service()
  service.replay_until(time(2, :monday, 9), at => monday_mornings.load(at, times))
  expect service.forecast() fails :not_enough_history
  service.replay_until(time(3, :monday, 9), at => monday_mornings.load(at, times))
  expect service.expects_about(times * 4_000.0)
}

const monday_mornings = Timetable { days: 1, hours: 2 }
