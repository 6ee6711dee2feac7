// What normal traffic looks like: a level, a trend and a weekly pattern, each kept by exponential
// smoothing (Holt-Winters). A quarter's load is in proportion to the level, so no level gives
// traffic to a slot that has none. The level is kept as a logarithm, so that it can't drift out of
// range.

import ./band { Band, Forecast, Outlook, Planned }
import ./functions
import ./misses
import ./quarters { Load, Quarter }
import ./week { Place, Slot }

// The level takes about two days to follow a change, and the trend three weeks. A quicker level
// would rise and fall with any fault in the pattern, which would then never be corrected.
const level_rate = 0.01
const trend_rate = 0.0005

// The swing is how much busier than usual the last few hours were. It does the quick following in
// the level's place, and fades to half in about eight hours.
const swing_rate = 0.2
const swing_kept = 0.98

// A trend says little about the far side of a long gap.
const trend_reach = 2 * quarters.per_day

// A time is quiet if this many of the week's quarters usually have over so many times its load. The
// busiest alone won't do, or a weekly batch job would make the working day quiet.
const busiest_quarters = 8 * quarters.per_hour
const times_quieter = 8.0

// A quarter has half a say in the level if it has half of the week's mean load, plus these
// requests.
const say_margin = 10.0

// A load is unusual if it misses by seven times the typical miss, which is about five standard
// deviations, and by at least 0.3, which is 35% above a large load. Until the typical miss has been
// learned, it's taken to be large.
const typical_misses_allowed = 7.0
const least_tolerance = 0.3
const first_typical_miss = 0.1
const typical_miss_rate = 0.005

pub type Direction = above | below

// How much traffic a time of the week usually has. What's said of quiet times goes for closed ones.
pub type Activity = busy | quiet | closed

// This is before any quarter.
pub const never_updated = -700_000_001

// A slot's part of the pattern: its usual load when the level was this.
pub type Sample { load: Load = 0.0, level: F64 = 0.0 }
  claim @level.abs() <= 2e20

type Swing = F64 where -1.0 <= it <= 1e30

// The level and the swing when they were last updated, and how much the level grows in a quarter.
type Baseline {
  level: F64 = 0.0,
  trend: F64 = 0.0,
  swing: Swing = 0.0,

  // The swing of busy times alone. They're never forecast by less, so quiet ones can't lower them.
  busy_swing: Swing = 0.0,
  updated: Int where never_updated <= it <= 700_000_000 = never_updated,
}
  // Each update is at a later quarter and only goes so far, so time runs out before these overflow.
  claim @trend.abs() <= @age() * 0.1 and @level.abs() <= @age() * 1e11

spec fn Baseline.age(self) -> F64 { F64(@updated - never_updated) }

fn Baseline.level_at(self, quarter: Quarter) -> F64 {
  claim result.abs() <= 2e20
  claim if quarter > @updated { result.abs() <= @age() * 1e11 + 5e10 }

  @level + @trend * F64(min(quarter - @updated, trend_reach))
}

// Returns what's left of one of the swings by this quarter.
fn Baseline.faded(self, swing: Swing, quarter: Quarter) -> Swing {
  claim if quarter > @updated { -0.995 <= result <= 0.995e30 }

  swing * functions.faded(swing_kept, max(quarter - @updated, 0))
}

fn swung(swing: F64, error: F64, say: F64) -> Swing {
  proved require -0.995 <= swing <= 0.995e30 and -1.001 <= error <= 1.1e28 and 0.0 <= say <= 1.001

  swing + swing_rate * say * (error - swing)
}

// Returns the baseline after a later quarter has missed its usual load by this share.
fn Baseline.stepped(self, quarter: Quarter, error: F64, say: F64, busy_say: F64) -> Baseline {
  proved require quarter > @updated and -1.001 <= error <= 1.1e28
  proved require 0.0 <= say <= 1.001 and 0.0 <= busy_say <= 1.001
  claim result.updated == quarter and result.age() >= @age() + 0.9

  level_step = functions.log1p(level_rate * busy_say * error)
  level = @level_at(quarter) + level_step
  trend = @trend + trend_rate * level_step

  spec age = F64(quarter - never_updated)
  prove age >= @age() + 0.9 and level_step.abs() <= 100.0
  prove trend.abs() <= age * 0.1
  prove level.abs() <= age * 1e11
  Baseline {
    level,
    trend,
    swing: swung(@faded(@swing, quarter), error, say),
    busy_swing: swung(@faded(@busy_swing, quarter), error, busy_say),
    updated: quarter,
  }
}

// The level can rise without limit while one slot's pattern stands still, so the load is capped.
fn Baseline.usual(self, quarter: Quarter, pattern: Sample) -> Load {
  growth = functions.exp(min(@level_at(quarter) - pattern.level, 200.0))
  min(pattern.load * growth, quarters.most_load)
}

fn Baseline.expected(self, quarter: Quarter, pattern: Sample, is_quiet: Bool) -> F64 {
  claim 0.0 <= result <= 1.1e58

  swing = if is_quiet { @swing } else { max(@swing, @busy_swing) }
  @usual(quarter, pattern) * (1.0 + @faded(swing, quarter))
}

// A quarter's load, with the baseline and the pattern as they were before it was known.
type Outcome { quarter: Quarter, load: Load, baseline: Baseline, pattern: Sample, is_quiet: Bool }

pub type Normal {
  baseline: Baseline,
  pub readonly pattern: [Sample; quarters.per_week],
  pub readonly band: Band,
  typical_miss: F64 = first_typical_miss,

  // The load that the week's busiest quarters all reach. It's slow to find, so that's done daily.
  busiest: Sample = Sample {},
  busiest_found: Quarter? = none,

  // The latest ordinary quarters in a row, until they make an hour to score.
  unscored: List<Outcome> = [],
}
  claim @unscored.size < quarters.per_hour
  claim every index, each in @unscored { each.quarter == @unscored[0].quarter + index }

// How many ordinary quarters in a row, up to three, lead up to this one.
pub spec fn Normal.ordinary_before(self, quarter: Int) -> Int {
  if @unscored.last() is some(last) and last.quarter == quarter - 1 { @unscored.size } else { 0 }
}

pub spec fn Normal.scores_like(self, other: Normal) -> Bool {
  identical(@band, other.band) and identical(@unscored, other.unscored)
}

pub spec fn Normal.updated(self) -> Int { @baseline.updated }

pub fn Normal.new() -> Normal {
  Normal { baseline: Baseline {}, pattern: [Sample {}; quarters.per_week], band: Band() }
}

// Returns the load by level, trend and pattern alone.
pub fn Normal.usual(self, place: Place) -> Load {
  @baseline.usual(place.quarter, @pattern[place.slot])
}

// Returns the usual load, corrected by the swing.
pub fn Normal.expected(self, place: Place) -> F64 {
  claim 0.0 <= result <= 1.1e58

  @baseline.expected(place.quarter, @pattern[place.slot], @is_quiet(place))
}

// Goes by the usual load alone, which is all that smoothing needs. Anything to do with a run should
// ask `Learner.activity`, which also knows whether that load can be believed.
pub fn Normal.activity_by_load(self, place: Place) -> Activity {
  usual = @usual(place)
  if quarters.is_no_traffic(usual) { return :closed }
  if usual * times_quieter < @baseline.usual(place.quarter, @busiest) { :quiet } else { :busy }
}

fn Normal.is_quiet(self, place: Place) -> Bool { @activity_by_load(place) is not :busy }

// Returns how far a load may miss the usual one, and still be ordinary.
pub fn Normal.tolerance(self) -> F64 {
  max(typical_misses_allowed * @typical_miss, least_tolerance)
}

// Returns the way in which a load is unusual, or none if it's ordinary.
pub fn departure(usual: F64, load: F64, tolerance: F64) -> Direction? {
  proved require 0.0 <= usual <= 1e59 and 0.0 <= load <= 1e59

  miss = misses.between(usual, load)
  if miss > tolerance { :above } else if miss < -tolerance { :below } else { none }
}

// The whole tolerance is wide, so that noise is hardly ever taken for a freak. This is the keener
// test, by half of it. It's for asking whether a departure that has been seen is still there, or
// whether two loads agree. By the whole tolerance, noise would keep hiding a small change.
pub fn slight_departure(usual: F64, load: F64, tolerance: F64) -> Direction? {
  proved require 0.0 <= usual <= 1e59 and 0.0 <= load <= 1e59

  departure(usual, load, tolerance / 2.0)
}

// Returns none if too few hours have been scored to draw a band.
pub fn Normal.band_around(self, outlook: Outlook, planned: Planned, now: Quarter) -> Forecast? {
  proved require 0.0 <= planned.lesser <= planned.greater <= 1e29

  @band.around(outlook, planned, max(now - @baseline.updated - 1, 0))
}

// Sets a slot's pattern so that this load is just what's usual. Every change to the pattern comes
// through here, so this also finds the week's busiest load again, if that's a day old.
pub fn Normal.adopt(edit self, place: Place, load: Load) {
  level = @baseline.level_at(place.quarter)
  @pattern[place.slot] = Sample { load, level }
  if @busiest_found is some(found) and place.quarter - found < quarters.per_day { return }

  @busiest = Sample { load: @busiest_load(place.quarter), level }
  @busiest_found = place.quarter
}

fn Normal.busiest_load(self, now: Quarter) -> Load {
  loads = @pattern.map(sample => F64(@baseline.usual(now, sample)))
  share_below = F64(quarters.per_week - busiest_quarters) / F64(quarters.per_week - 1)
  min(functions.quantiles(loads, [share_below], 0.0, 1e29)[0], quarters.most_load)
}

pub fn Normal.multiply_level(edit self, quarter: Quarter, factor: F64) {
  proved require quarter > @updated() and 0.01 <= factor <= 1e30

  level = @baseline.level_at(quarter) + functions.ln(factor)
  @baseline = Baseline { level, trend: @baseline.trend, updated: quarter }
}

// Learns how noisy ordinary quarters are. A miss that's just like last week's isn't noise but a
// fault in the pattern, and widening the tolerance for it would keep it from being corrected.
pub fn Normal.learn_noise(edit self, usual: Load, last_week: Load, load: Load) {
  if misses.is_empty(usual, load) { return }

  miss = min(misses.between(usual, load).abs(), misses.between(last_week, load).abs())

  // One miss only counts for so much, or the tolerance could keep pace with a rise as it ramps up.
  @typical_miss += typical_miss_rate * (min(miss, @tolerance() / 3.0) - @typical_miss)
}

// Moves the baseline and the slot's pattern toward an ordinary load.
pub fn Normal.smooth(edit self, place: Place, load: Load, pattern_rate: F64) {
  proved require place.quarter > @updated() and 0.0 <= pattern_rate <= 0.6
  claim @updated() == place.quarter
  claim never panics except [functions.library_is_wrong]

  // An hour is scored just when its four quarters were ordinary, with no gap among them.
  spec in_a_row = (old self).ordinary_before(place.quarter) + 1
  claim @band.recent.size == min(old @band.recent.size + in_a_row / 4, 7 * 24 * 4)
  claim every quarter: Int {
    @ordinary_before(quarter) == if quarter == place.quarter + 1 { min(in_a_row, 3) } else { 0 }
  }

  is_quiet = @is_quiet(place)
  @score(place, load, is_quiet)

  usual = @usual(place)
  error = (load - usual) / (usual + 1.0)

  // A small load has little say, and a quiet time has none in the level: half the requests at night
  // don't mean half in the morning.
  half_say = @mean_load(place.quarter) / 2.0 + say_margin
  say = usual * usual / (usual * usual + half_say * half_say)
  busy_say = if is_quiet { 0.0 } else { say }

  prove -1.001 <= error <= 1.1e28 and 0.0 <= say <= 1.001
  @adopt(place, min((1.0 - pattern_rate) * usual + pattern_rate * load, quarters.most_load))
  @baseline = @baseline.stepped(place.quarter, error, say, busy_say)
}

// Estimates the week's mean load from every seventh hour, which takes in each hour of the day once.
fn Normal.mean_load(self, now: Quarter) -> F64 {
  claim 0.0 <= result <= 1e29

  var total = 0.0
  for slot in 0..quarters.per_week by 7 * quarters.per_hour {
    invariant 0.0 <= total <= F64(slot) * 1e27

    total += @baseline.usual(now, @pattern[slot])
  }

  total / 24.0
}

// Scores the hour that this quarter ends, against what would have been forecast as it began.
fn Normal.score(edit self, place: Place, load: Load, is_quiet: Bool) {
  if @unscored.last()?.quarter != place.quarter - 1 { @unscored.clear() }
  @unscored.push(Outcome {
    quarter: place.quarter,
    load,
    baseline: @baseline,
    pattern: @pattern[place.slot],
    is_quiet,
  })

  if @unscored.size < quarters.per_hour { return }

  @band.score(expected_of(@unscored), load_of(@unscored))
  _ = @unscored.remove(0)
}

// Returns what would have been forecast for an hour as it began.
fn expected_of(hour: [Outcome]) -> F64 {
  proved require hour.size == 4
  claim 0.0 <= result <= 1e59

  at_start = hour[0].baseline
  prove every each in hour {
    0.0 <= at_start.expected(each.quarter, each.pattern, each.is_quiet) <= 1.1e58
  }

  hour.sum(each => at_start.expected(each.quarter, each.pattern, each.is_quiet))
}

fn load_of(hour: [Outcome]) -> F64 {
  proved require hour.size == 4
  claim 0.0 <= result <= 1e59

  hour.sum(each => each.load)
}
