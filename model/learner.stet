// Judges each finished quarter, and decides what it teaches.

import ./calendar { Calendar }
import ./functions
import ./head_start
import ./misses
import ./normal { Activity, Direction, Normal, departure, slight_departure }
import ./onset
import ./open_runs { OpenRuns }
import ./quarters { Load, Quarter }
import ./run { Run }
import ./sightings { Sightings }
import ./stretch { Stretch }
import ./unusual { Unusual }
import ./week { Place, Slot }

pub type Verdict = unjudged | ordinary | spike | dip | new_normal | planned

table freak_verdict(direction: Direction) -> Verdict {
  :above => :spike
  :below => :dip
}

pub type Learner {
  pub readonly normal: Normal,
  pub readonly sightings: [Sightings?; quarters.per_week],
  pub readonly last_measured: Quarter? = none,
  pub readonly runs: OpenRuns = OpenRuns(),

  // When the level last jumped for traffic that was unlike the week before.
  last_novel_jump: Quarter? = none,
}
  // Nothing in it is dated after the last quarter that was measured.
  claim @normal.updated()
    <= (if @last_measured is some(last) { Int(last) } else { normal.never_updated })
  claim every direction: Direction {
    if @runs.going(direction) is some(run) { @last_measured is some(last) and run.last <= last }
  }

  claim every slot: Slot {
    if @sightings[slot] is some(seen) { @last_measured is some(last) and seen.last <= last }
  }

pub spec fn Learner.trusts(self, slot: Slot) -> Bool {
  @sightings[slot] is some(seen) and seen.is_trusted()
}

// Whether a slot was last read during an open run, or has a weekly peak or dip that isn't settled.
pub spec fn Learner.may_have_change(self, slot: Slot) -> Bool {
  @sightings[slot] is some(seen)
    and (seen.recurred is not none or any direction: Direction {
      @runs.going(direction) is some(run) and seen.last >= run.first
    })
}

// Whether a run of spikes has gone on for over a day, and there's a quiet time or an event for it
// to wait out.
pub spec fn Learner.has_waiting_rise(self, now: Quarter, announced: Calendar) -> Bool {
  @runs.rise() is some(run) and any each in run.stretches { @is_waiting(each, now, announced) }
}

spec fn Learner.is_waiting(self, stretch: Stretch, now: Quarter, announced: Calendar) -> Bool {
  stretch.direction is :above
    and stretch.last - stretch.first > 24 * 4
    and (@has_quiet_time(now) or not announced.is_free(stretch.last, now))
}

spec fn Learner.has_quiet_time(self, now: Quarter) -> Bool {
  opaque

  any slot: Slot { @activity(Place { quarter: now, slot }) is not :busy }
}

pub spec fn Learner.has_no_run(self) -> Bool {
  every direction: Direction { @runs.going(direction) is none }
}

// Whether each open run is over a day old, and isn't waiting.
pub spec fn Learner.runs_are_over(self, now: Quarter, announced: Calendar) -> Bool {
  not @has_waiting_rise(now, announced) and every direction: Direction {
    if @runs.going(direction) is some(run) { now - run.last > 24 * 4 }
  }
}

pub fn Learner.new() -> Learner {
  claim every slot: Slot { not result.trusts(slot) }

  Learner { normal: Normal(), sightings: [none; quarters.per_week] }
}

pub fn Learner.remembered(self, place: Place) -> Sightings? {
  seen = try @sightings[place.slot]
  if seen.has_lapsed(place.quarter) { none } else { seen }
}

// Returns the kind of time that a run counts this as. It's busy in two cases where the usual load
// says otherwise. A time that isn't remembered isn't quiet, since a gap is never taken for zero
// traffic. Nor does a busy one turn quiet just because the others have learned a rise before it.
pub fn Learner.activity(self, place: Place) -> Activity {
  seen = @remembered(place) else return :busy
  if seen.was_busy_freak() { :busy } else { @normal.activity_by_load(place) }
}

// Returns the first quarter of a run that would wait out an event.
pub fn Learner.waiting_since(self) -> Quarter? {
  if @runs.rise() is some(run) and run.can_wait() { run.first } else { none }
}

// Returns what's left of a run by this quarter, or none if it's over.
pub fn Learner.left_of(self, take run: Run?, now: Quarter, announced: Calendar) -> Run? {
  claim if result is some(left) { old run is some(open) and left.is_like(open) }

  claim if old run is some(open) and now - open.last <= 24 * 4 {
    result is some(left) and (left.has_latest_stretch() or not open.has_latest_stretch())
  }

  (try run).as_of(now, each => @has_lapsed(each, now, announced))
}

fn Learner.has_lapsed(self, stretch: Stretch, now: Quarter, announced: Calendar) -> Bool {
  claim if now - stretch.last <= 24 * 4 {
    not result
  } else if not @is_waiting(stretch, now, announced) {
    result
  }

  stretch.has_lapsed(now, announced, slot => @activity(Place { quarter: now, slot }) is not :busy)
}

// Judges a quarter, and learns from it. A spike or a dip is kept out of what's normal altogether.
// Quarters have to come in order.
pub fn Learner.learn(edit self, place: Place, load: Load, announced: Calendar) -> Verdict {
  require if @last_measured is some(last) { place.quarter > last } else { true }
  claim never panics except [functions.library_is_wrong]
  claim if result is :spike | :dip { identical(@normal, old @normal) }

  // A freak leaves a run open, and neither earns its slot trust nor loses it.
  claim if result is :spike | :dip {
    @runs.going(if result is :spike { :above } else { :below })?.last == place.quarter
      and @trusts(place.slot) == (old self).trusts(place.slot)
  }

  // A load that's far above the usual one isn't ordinary, and one that's near it isn't a freak.
  spec miss = misses.between((old @normal).usual(place), load)
  spec allowed = (old @normal).tolerance()
  claim if miss > allowed { result is :spike | :new_normal | :unjudged }
  claim if result is :spike { miss > allowed / 2.0 }
  claim if result is :dip { miss < -(allowed / 2.0) }

  // With no run open, it takes the whole tolerance to be anything but ordinary.
  spec is_beyond = miss > allowed or miss < -allowed
  claim if result is :ordinary { not is_beyond }
  claim if (old self).has_no_run() and not is_beyond { result is :ordinary | :unjudged }

  // A spike is added to the run of them, and is remembered for next week.
  claim if result is :spike {
    @runs.rise() is some(run)
      and run.evidence.last() is some(latest)
      and identical(latest.load, load)
      and run.has_latest_stretch()
      and not run.is_new_level()
      and @sightings[place.slot] is some(seen)
      and seen.was_spike_of(load)
  }

  claim if result is :spike
      and old @runs.rise() is some(earlier)
      and place.quarter - earlier.last <= 24 * 4 {
    @runs.rise() is some(run)
      and run.length == earlier.length + 1
      and run.evidence.size == min(earlier.evidence.size + 1, 24 * 4)
      and every back in 1..run.evidence.size {
        identical(
          run.evidence[run.evidence.size - 1 - back],
          earlier.evidence[earlier.evidence.size - back],
        )
      }
  }

  // Only an unusual quarter adds to a run.
  claim every direction: Direction {
    if @runs.going(direction) is some(run) {
      (old @runs).going(direction)?.last == run.last
        or (result is :spike | :dip | :new_normal and run.last == place.quarter)
    }
  }

  // A quarter only changes its own slot, except that a new level may correct the pattern of those
  // that may have its change already.
  claim every other: Slot {
    other == place.slot or identical(@sightings[other], old @sightings[other])
  }

  claim every other: Slot {
    other == place.slot
      or identical(@normal.pattern[other], old @normal.pattern[other])
      or (result is :new_normal and (old self).may_have_change(other))
  }

  claim every other: Slot {
    if other != place.slot and @may_have_change(other) { (old self).may_have_change(other) }
  }

  // A slot comes to be trusted only when it's seen again, six days or more later, and not by a
  // freak.
  claim if @trusts(place.slot) and not (old self).trusts(place.slot) {
    result is :ordinary | :new_normal
      and old @sightings[place.slot] is some(earlier)
      and place.quarter - earlier.last >= 6 * 24 * 4
  }

  // It's judged if its slot was last seen from six days to five weeks before.
  spec is_repeat =
    old @sightings[place.slot] is some(earlier) and place.quarter - earlier.last < 6 * 24 * 4
  spec is_remembered =
    old @sightings[place.slot] is some(earlier) and place.quarter - earlier.last <= 35 * 24 * 4
  claim (result is :unjudged) == (is_repeat or not is_remembered)
  claim @last_measured == place.quarter
  claim if is_repeat {
    identical(@sightings, old @sightings)
  } else {
    @sightings[place.slot]?.last == place.quarter
  }

  // An ordinary week earns a slot trust, and only five weeks unseen lose it.
  claim if result is :ordinary or (is_remembered and (old self).trusts(place.slot)) {
    @trusts(place.slot)
  }

  claim if result is :ordinary and old @sightings[place.slot] is some(earlier) {
    @sightings[place.slot] is some(seen) and seen.is_after_ordinary(earlier, place.quarter, load)
  }

  // Only ordinary quarters are scored for the band.
  spec in_a_row = (old @normal).ordinary_before(place.quarter) + 1
  claim @normal.band.recent.size
    == if result is :ordinary {
      min(old @normal.band.recent.size + in_a_row / 4, 7 * 24 * 4)
    } else {
      old @normal.band.recent.size
    }

  claim every quarter: Int {
    @normal.ordinary_before(quarter)
      == if result is not :ordinary {
        (old @normal).ordinary_before(quarter)
      } else if quarter == place.quarter + 1 {
        min(in_a_row, 3)
      } else {
        0
      }
  }

  @last_measured = place.quarter
  @end_lapsed_runs(place.quarter, announced)

  var seen = @remembered(place) else {
    @normal.adopt(place, load)
    @sightings[place.slot] = Sightings(place.quarter, load)
    return :unjudged
  }

  if not seen.is_new_week(place.quarter) { return :unjudged }
  @settle(edit seen, place.quarter)

  usual = @normal.usual(place)
  if @departure_of(seen, usual, load) is some(direction) {
    tolerance = @normal.tolerance()
    is_like_last_week = seen.is_like_last_week(load, tolerance)
    unusual = Unusual {
      quarter: place.quarter,
      slot: place.slot,
      direction,
      load,
      usual,
      tolerance,
      is_like_last_week,
      activity: @activity(place),
    }

    return @hold(place, seen, unusual)
  }

  @end_disproved_runs(seen, place, usual, load)
  @normal.learn_noise(usual, seen.last_load, load)
  @normal.smooth(place, load, seen.add_ordinary(place.quarter, load))
  @sightings[place.slot] = seen
  :ordinary
}

// An event's quarter shows that the metrics are working, and teaches nothing else.
pub fn Learner.pass_over(edit self, quarter: Quarter) -> Verdict {
  require if @last_measured is some(last) { quarter > last } else { true }

  @last_measured = quarter
  :planned
}

fn Learner.end_lapsed_runs(edit self, now: Quarter, announced: Calendar) {
  claim identical(self, Learner { ..old self, runs: @runs })
  claim every direction: Direction {
    if @runs.going(direction) is some(left) {
      (old @runs).going(direction) is some(open) and left.is_like(open)
    } else if (old @runs).going(direction) is some(open) {
      now - open.last > 24 * 4
    } else {
      true
    }
  }

  for direction in Direction.all {
    if @runs.take_out(direction) is some(run) and @left_of(run, now, announced) is some(left) {
      @runs.keep(left)
    }
  }
}

// An ordinary quarter ends whatever part of a run would have shown in it.
fn Learner.end_disproved_runs(edit self, seen: Sightings, place: Place, usual: Load, load: Load) {
  claim identical(self, Learner { ..old self, runs: @runs })
  claim every direction: Direction {
    if @runs.going(direction) is some(left) {
      (old @runs).going(direction) is some(open)
        and left.first == open.first
        and left.last == open.last
    }
  }

  for direction in Direction.all {
    if @runs.going(direction) is some(run) and head_start.hides(self, run, seen, place, load) {
      continue
    }

    run = @runs.take_out(direction) else continue
    if run.after_ordinary(usual, @activity(place), @normal.tolerance()) is some(left) {
      @runs.keep(left)
    }
  }
}

// A slight departure is enough to keep a run going, or noise would keep cutting it short. But at
// a closed time that's just a few stray requests, and in a slot that learned a rise early it's
// noise.
fn Learner.departure_of(self, seen: Sightings, usual: Load, load: Load) -> Direction? {
  spec miss = misses.between(usual, load)
  claim if result == :above { miss > @normal.tolerance() / 2.0 }
  claim if result == :below { miss < -(@normal.tolerance() / 2.0) }
  claim if result is none or @has_no_run() { result == departure(usual, load, @normal.tolerance()) }

  tolerance = @normal.tolerance()
  direction = try slight_departure(usual, load, tolerance)
  has_run = @runs.going(direction) is some(run) and not head_start.has_learned_as_peak(seen, run)
  if has_run and not quarters.is_no_traffic(usual) {
    direction
  } else {
    departure(usual, load, tolerance)
  }
}

// Adds an unusual quarter to the run of them. It changes the pattern if it has a load that recurs
// each week, and otherwise the level if the run now has enough evidence.
fn Learner.hold(edit self, place: Place, seen: Sightings, unusual: Unusual) -> Verdict {
  proved require @last_measured == place.quarter and unusual.quarter == place.quarter
  proved require @normal.updated() < place.quarter and seen.last <= place.quarter
  proved require every direction: Direction {
    if @runs.going(direction) is some(run) { run.last < place.quarter }
  }

  claim result is :spike | :dip | :new_normal

  var updated = seen
  recurring = updated.add_unusual(unusual, is_in_rise: @runs.rise() is not none)
  @sightings[place.slot] = updated

  // The slot's streak of weeks has to go by the pattern as it is, since that's what it may replace.
  // But if last week's freak is in that pattern, it would make the rise look smaller to the run.
  usual = head_start.usual_before_freak(seen, @runs.rise(), unusual) else unusual.usual
  run = @runs.take_extended(Unusual { ..unusual, usual }, seen, is_explained: recurring is not none)
  if recurring is some(load) {
    @normal.adopt(place, load)
    @runs.keep(run)
    return :new_normal
  }

  // A run that's like last week is a fault in the pattern, and moving the level for it would only
  // put other days out, week after week. But it may also be the end of a change that didn't last.
  may_be_undoing = @last_novel_jump is some(jump) and place.quarter - jump < quarters.per_week
  if (run.is_novel() or may_be_undoing) and run.level_factor() is some(factor) {
    if run.is_novel() { @last_novel_jump = place.quarter }
    @change_level(place.quarter, factor, run)
    return :new_normal
  }

  @runs.keep(run)
  freak_verdict(unusual.direction)
}

// A slot that has a head start on the change isn't simply multiplied.
fn Learner.change_level(edit self, quarter: Quarter, factor: F64, run: Run) {
  proved require quarter > @normal.updated() and 0.01 <= factor <= 1e30
  proved require @last_measured == quarter
  claim never panics except [functions.library_is_wrong]
  claim identical(self, Learner { ..old self, normal: @normal })
  claim @normal.updated() == quarter and @normal.scores_like(old @normal)
  claim every slot: Slot {
    identical(@normal.pattern[slot], old @normal.pattern[slot])
      or (@sightings[slot] is some(seen)
        and (seen.last >= run.changed_at(:busy) or seen.recurred is not none))
  }

  start = onset.start_of_run(self, run, run.changed_at(:busy), factor, quarter)
  @normal.multiply_level(quarter, factor)
  for slot in 0..quarters.per_week {
    place = Place { quarter, slot }
    if @sightings[slot] is some(seen)
        and head_start.at_new_level(@normal, run, factor, start, seen, place) is some(load) {
      @normal.adopt(place, load)
    }
  }
}

// A slot's new weekly peak or dip is settled unless it was part of a change to all traffic.
fn Learner.settle(self, edit seen: Sightings, now: Quarter) {
  claim seen.is_alike(old seen)

  week = seen.recurred else return
  if not onset.is_part_of_change(self, week, seen.last, now) { seen.settle() }
}
