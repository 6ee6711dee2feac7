// Decides what each finished quarter teaches, and whether enough is known to forecast.

import ./band { Forecast }
import ./episode { Episode }
import ./normal { Direction, Normal, departure }
import ./quarters { Quarter, micros_per_quarter }
import ./week { Place }

// A slot's pattern is the mean of its first four weeks, and then moves a quarter of the way.
const pattern_weeks = 4

// A slot that hasn't been seen for this long has to be learned again.
const slot_lifetime = 5 * quarters.per_week

// Two sightings of a slot only count as different weeks if they're this far apart. When the clocks
// go back, a slot comes twice in a night.
const least_spacing = 6 * quarters.per_day

// With no load measured for longer than this, the level could be anything.
const longest_silence = quarters.per_week

pub type Verdict = unjudged | ordinary | spike | dip | new_normal

pub type NoForecast = not_enough_history | history_too_old | hour_is_past

// A part of the hour to forecast, which is this many microseconds of one quarter.
pub data Part { place: Place, micros: Int }

// When a slot was last seen, and how many weeks have agreed on its load.
data Sightings { last: Quarter, weeks: Int where 1 <= it <= pattern_weeks }

pub type Learner {
  normal: Normal,
  sightings: [Sightings?; quarters.per_week],
  episode: Episode? = none,
  last_measured: Quarter? = none,
}

pub fn Learner.new() -> Learner {
  Learner { normal: Normal(), sightings: [none; quarters.per_week] }
}

fn Learner.remembered(self, place: Place) -> Sightings? {
  seen = try @sightings[place.slot]
  if place.quarter - seen.last > slot_lifetime { none } else { seen }
}

// Judges a quarter, and learns from it. A spike or a dip is kept out of what's normal altogether.
pub fn Learner.learn(edit self, place: Place, load: F64) -> Verdict {
  @last_measured = place.quarter
  if @episode is some(run) and run.has_lapsed(place.quarter) { @episode = none }

  seen = @remembered(place) else {
    @normal.adopt(place, load)
    @sightings[place.slot] = Sightings { last: place.quarter, weeks: 1 }
    return :unjudged
  }

  if place.quarter - seen.last < least_spacing { return :unjudged }

  usual = @normal.usual(place)
  if @unusual(usual, load) is some(direction) {
    @sightings[place.slot] = Sightings { ..seen, last: place.quarter }
    return @hold(place, load, direction)
  }

  if @episode is some(run) and not run.is_hidden_in(usual, @normal.tolerance()) { @episode = none }

  weeks = min(seen.weeks + 1, pattern_weeks)
  @normal.smooth(place, load, 1.0 / F64(weeks))
  @sightings[place.slot] = Sightings { last: place.quarter, weeks }
  :ordinary
}

// Half the tolerance is enough to keep a run going, or noise would keep cutting it short.
fn Learner.unusual(self, usual: F64, load: F64) -> Direction? {
  tolerance = @normal.tolerance()
  if @episode is some(run) and departure(usual, load, tolerance / 2.0) == run.direction {
    return run.direction
  }

  departure(usual, load, tolerance)
}

// Adds an unusual quarter to the run of them, and accepts that run if it has now lasted.
fn Learner.hold(edit self, place: Place, load: F64, direction: Direction) -> Verdict {
  usual = @normal.usual(place)
  var run = match @episode.take() {
    some(ongoing) if ongoing.direction == direction => ongoing
    else => Episode(direction, place.quarter, usual, load)
  }

  run.add(place.quarter, usual, load)

  if run.lasting_change() is some(factor) {
    @normal.multiply_level(place.quarter, factor)
    return :new_normal
  }

  @episode = run
  if direction is :above { :spike } else { :dip }
}

// One week alone can't be trusted, since its load may have been the freak.
fn Learner.knows(self, place: Place) -> Bool {
  @remembered(place) is some(seen) and seen.weeks >= 2
}

// Forecasts the hour that begins in the quarter `now`.
pub fn Learner.forecast(self, now: Quarter, hour: [Part]) -> Forecast fails NoForecast {
  last_measured = @last_measured else fail :not_enough_history
  if now - last_measured > longest_silence { fail :history_too_old }
  if not hour.all(part => @knows(part.place)) { fail :not_enough_history }

  (expected, alternative) = @outlook(now, hour)
  @normal.band_around(expected, alternative, now) else fail :not_enough_history
}

// Returns the likelier load for the hour, and then the other one. They only differ during a run of
// spikes or dips, which may either go on or end.
fn Learner.outlook(self, now: Quarter, hour: [Part]) -> (F64, F64) {
  if_normal = hour.sum(part => part.share() * @normal.expected(part.place))
  if @episode is some(run) and not run.has_lapsed(now) {
    if_lasting = hour.sum(part => part.share() * run.projected(@normal.usual(part.place)))
    return if run.is_followed() { (if_lasting, if_normal) } else { (if_normal, if_lasting) }
  }

  (if_normal, if_normal)
}

fn Part.share(self) -> F64 { F64(@micros) / F64(micros_per_quarter) }
