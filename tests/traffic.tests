// Invented traffic, and a service that replays it a quarter hour at a time.

import random
import ../forecaster { Forecaster }
import ../model/band { Forecast }
import ../model/calendar { Event }
import ../model/learner { Verdict }
import ../model/meter { Reading }
import ../model/quarters
import ../model/week as weeks

// Times in the tests count quarter hours from Monday, 5 January 2026 (UTC).
pub const hour = 4
pub const day = 24 * hour
pub const week = 7 * day

// The time of Monday's rush, within a week.
pub const rush = 9 * hour

pub type Weekday = monday | tuesday | wednesday | thursday | friday | saturday | sunday

pub const weekdays = Weekday.all[..5]

// These are for tests to draw.
pub type TimeOfWeek = Int where 0 <= it < week
pub type PartOfDay = Int where 0 <= it < day
pub type FewTimes = Int where 2 <= it <= 4
pub type Times = Int where 2 <= it <= 100
pub type HugeTimes = Int where 2 <= it <= 1_000

// The first week is week 1.
pub fn time(week_number: Int, weekday: Weekday, hours: Int = 0) -> Int {
  (week_number - 1) * week + Int(weekday) * day + hours * hour
}

pub fn moment(at: Int) -> Moment { Moment.from_seconds(1_767_571_200 + at * 900) }

// The requests in a quarter: quiet nights, busy days, slower weekends and a rush on Monday morning.
pub fn rhythm(at: Int) -> F64 {
  in_week = at.floor_mod(week)
  from_peak = F64(in_week % day - 13 * hour) / F64(4 * hour)
  daytime = if in_week < 5 * day { 20_000.0 } else { 6_000.0 }
  extra = if rush <= in_week < rush + 2 * hour { 30_000.0 } else { 0.0 }
  2_000.0 + daytime * (-from_peak * from_peak).exp() + extra
}

pub fn rhythm_of_hour(at: Int) -> F64 {
  rhythm(at) + rhythm(at + 1) + rhythm(at + 2) + rhythm(at + 3)
}

// A service that opens at `opens` o'clock on the week's first days, for so many hours. It has 1,000
// requests a quarter then, or else the rhythm's, and `check` otherwise, as from a health check.
pub data Timetable {
  days: Int,
  hours: Int,
  opens: Int = 9,
  check: Int = 0,
  has_rhythm: Bool = false,
}

pub fn Timetable.is_open(self, at: Int) -> Bool {
  at % week < @days * day and (at - @opens * hour).floor_mod(day) < @hours * hour
}

pub fn Timetable.is_open_for_hour(self, at: Int) -> Bool {
  @is_open(at) and @is_open(at + hour - 1)
}

// Returns the first open quarter from `start` on, after skipping this many of them.
pub fn Timetable.next_open(self, start: Int, skipping: Int = 0) -> Int {
  var at = start - 1
  for _ in 0..=skipping {
    at += 1
    while not @is_open(at) { at += 1 }
  }

  at
}

// `times` only multiplies the open hours.
pub fn Timetable.load(self, at: Int, times: F64 = 1.0) -> F64 {
  if not @is_open(at) { return F64(@check) }
  times * if @has_rhythm { rhythm(at) } else { 1_000.0 }
}

pub fn Timetable.load_of_hour(self, at: Int) -> F64 {
  @load(at) + @load(at + 1) + @load(at + 2) + @load(at + 3)
}

// Returns the time of the week at which its weekend begins.
pub fn Timetable.closing(self) -> Int { (@days - 1) * day + (@opens + @hours) * hour }

// Returns the Monday by which its open quarters alone have measured the noise, with weeks to spare.
pub fn Timetable.settled(self, spare_weeks: Int = 1) -> Int {
  (2 + 200.ceil_div(@days * @hours * hour) + spare_weeks) * week
}

// Returns the end of the first quarter by which a rise from `start` has gone on for over a day,
// with no weekend in it. The service has to be open on two days.
pub fn Timetable.over_a_day_by(self, start: Int) -> Int {
  var at = start
  while not (@is_open(at) and @is_open(at + day + 1)) { at += 1 }
  at + day + 2
}

// A test draws its timetable from one of these three ranges. They aren't a `where` on Timetable,
// since Stet would then draw few of the values that they allow.
pub data OfficeHours {
  days: Int where 1 <= it <= 6,
  hours: Int where 4 <= it <= 12,
  check: Int where 0 <= it <= 120,
} where days * hours >= 8

pub data LongHours { days: Int where 5 <= it <= 7, hours: Int where 8 <= it <= 24 }
pub data AnyHours { days: Int where 1 <= it <= 7, hours: Int where 1 <= it <= 24 }

pub fn OfficeHours.timetable(self) -> Timetable {
  Timetable { days: @days, hours: @hours, check: @check }
}

pub fn LongHours.timetable(self) -> Timetable {
  Timetable { days: @days, hours: @hours, has_rhythm: true }
}

pub fn AnyHours.timetable(self) -> Timetable { Timetable { days: @days, hours: @hours, opens: 0 } }

pub fn office(at: Int) -> F64 { Timetable { days: 5, hours: 8 }.load(at) }

// The office, if it opened at weekends too.
pub const every_day = Timetable { days: 7, hours: 8 }

// The office, with a health check out of hours.
pub fn watched(at: Int) -> F64 { max(office(at), 60.0) }

// Its nights are quiet enough that three quarters' base is under 20, and four quarters' isn't.
pub fn kiosk(at: Int) -> F64 { max(office(at), 6.0) }

// The office, with twice its traffic from Thursday of week 6 on.
pub fn doubled_office(at: Int) -> F64 {
  if at < time(6, :thursday) { office(at) } else { 2.0 * office(at) }
}

pub const mondays_sale = event(time(7, :monday), time(7, :tuesday), 3.0)

pub fn shop(at: Int) -> F64 {
  if not (9 * hour <= at % day < 17 * hour) { return 200.0 }
  if at % week < 5 * day { 1_000.0 } else { 400.0 }
}

pub fn event(start: Int, end: Int, factor: F64, like: Weekday? = none) -> Event {
  Event { start: moment(start), end: moment(end), factor, like: like.map(it => (Int(it) + 1) % 7) }
}

pub fn is_within(percent: F64, actual: F64, wanted: F64) -> Bool {
  (actual - wanted).abs() <= wanted * percent / 100.0
}

// `noise` is the standard deviation of each count, as a share of it.
pub data Service {
  forecaster: Forecaster,
  rng: random.Rng,
  noise: F64,
  now: Int = 0,
  verdicts: List<Verdict> = [],
}

pub fn Service.new(noise: F64 = 0.0, seed: Int = 1, zone_name: Str = "UTC") -> Service {
  forecaster = Forecaster(zone_name) else panic("a bad zone in a test")
  Service { forecaster, rng: random.new(seed), noise }
}

// Returns a service that has had four ordinary weeks.
pub fn Service.trained(noise: F64 = 0.0, seed: Int = 1) -> Service {
  var service = Service(noise, seed)
  service.run_until(4 * week)
  service
}

// Returns a service that has announced these events before its first reading.
pub fn Service.announcing(events: [Event], zone_name: Str = "UTC") -> Service {
  var service = Service(zone_name: zone_name)
  for each in events { service.forecaster.announce(each) }
  service
}

// Reports one quarter, and returns its count.
pub fn Service.report(edit self, load: F64) -> Int {
  noisy = load * (@noise * @rng.normal() - @noise * @noise / 2.0).exp()
  requests = noisy.round().to_int() else panic("too much traffic in a test")
  reading = Reading { start: moment(@now), end: moment(@now + 1), requests }
  for judgment in @forecaster.observe(reading, reading.end) { @verdicts.push(judgment.verdict) }
  @now += 1
  requests
}

pub fn Service.replay_until(edit self, end: Int, load_at: fn(Int) -> F64) {
  while @now < end { _ = @report(load_at(@now)) }
}

// Draws each load evenly from 70% to 130% of the given one, and returns the counts.
pub fn Service.scatter_until(edit self, end: Int, load_at: fn(Int) -> F64) -> List<Int> {
  var counts = List<Int>()
  while @now < end {
    counts.push(@report(load_at(@now) * (0.7 + 0.6 * @rng.float())))
  }

  counts
}

// Of the hours that were open throughout, these shares were in the band and above it. Of the open
// quarters, this share was ordinary.
pub data Record { held: F64, above: F64, ordinary: F64 }

pub fn Service.keep_record_until(edit self, end: Int, load_at: fn(Int) -> F64) -> Record {
  var bands = List<(Int, Forecast)>(), counts = List<Int>(), verdicts = List<Verdict>()
  while @now < end {
    at = @now
    if [0, 1, 2, 3].all(ahead => at + ahead < end and load_at(at + ahead) > 0.0) {
      bands.push((counts.size, @forecast()))
    }

    counts.append(@scatter_until(at + 1, load_at))
    if load_at(at) > 0.0 { verdicts.extend(@verdicts.last_items(1)) }
  }

  above = bands.count(((at, band)) => F64(counts[at..at + hour].sum()) > band.high)
  below = bands.count(((at, band)) => F64(counts[at..at + hour].sum()) < band.low)
  Record {
    held: 1.0 - F64(above + below) / F64(bands.size),
    above: F64(above) / F64(bands.size),
    ordinary: F64(verdicts.count(verdict => verdict is :ordinary)) / F64(verdicts.size),
  }
}

// Reports the usual rhythm, multiplied by `times`.
pub fn Service.run_until(edit self, end: Int, times: F64 = 1.0) {
  @replay_until(end, at => times * rhythm(at))
}

pub fn Service.last_verdicts_are(self, count: Int, verdict: Verdict) -> Bool {
  @verdicts.last_items(count).count(each => each == verdict) == count
}

pub fn Service.forecast(self) -> Forecast { @forecast_at(@now) }

pub fn Service.forecast_at(self, at: Int) -> Forecast { @forecaster.forecast(moment(at)) }

// Returns the load that a quarter would be judged against.
pub fn Service.usual(self, at: Int) -> F64 {
  @forecaster.learner.normal.usual(weeks.place(quarters.containing(moment(at)), @forecaster.local))
}

// Returns true if the coming hour is expected to have `times` the usual traffic.
pub fn Service.expects(self, times: F64, percent: F64) -> Bool {
  is_within(percent, @forecast().expected, times * rhythm_of_hour(@now))
}

pub fn Service.expects_about(self, requests: F64) -> Bool {
  is_within(5.0, @forecast().expected, requests)
}

// Returns true if the band is about this wide, and its top is expected.
pub fn Service.expects_band(self, low: F64, high: F64) -> Bool {
  band = @forecast()
  @expects_about(high) and is_within(5.0, band.low, low) and is_within(5.0, band.high, high)
}

// Returns true if the finished events have just these actual factors, to within 1%.
pub fn Service.has_actual_factors(self, wanted: [F64?]) -> Bool {
  entries = @forecaster.finished_events()
  if entries.size != wanted.size { return false }
  for at, entry in entries {
    if not is_about(entry.actual_factor, wanted[at]) { return false }
  }

  true
}

fn is_about(actual: F64?, wanted: F64?) -> Bool {
  factor = wanted else return actual is none
  actual is some(given) and is_within(1.0, given, factor)
}

// Runs at `times` the usual traffic, and expects every forecast on the way to be near that.
pub fn Service.track_until(edit self, end: Int, times: F64, percent: F64) {
  while @now < end {
    expect @expects(times, percent)
    @run_until(@now + 1, times)
  }
}

// Reports the office's traffic, multiplied by `times`.
pub fn Service.work_until(edit self, end: Int, times: F64 = 1.0) {
  @replay_until(end, at => times * office(at))
}

pub const wednesday_noon = 2 * day + 12 * hour

// Runs for a week, in which Wednesday's noon hour has `times` the usual traffic.
pub fn Service.run_week(edit self, times: F64) {
  start = @now
  @run_until(start + wednesday_noon)
  @run_until(start + wednesday_noon + hour, times)
  @run_until(start + week)
}

pub fn Service.expects_at_noon(self, times: F64) -> Bool {
  is_within(
    0.1,
    @forecast_at(@now + wednesday_noon).expected,
    times * rhythm_of_hour(wednesday_noon),
  )
}
