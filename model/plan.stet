// What an event makes of a quarter's base, which is the load that would be expected without it.

import ./band { Planned }
import ./calendar { Event, Factor }
import ./quarters { Load, Quarter }
import ./week { Slot }

// An event's factor is corrected by this many of its latest quarters.
const correcting_quarters = 4

// A ratio to a smaller total base says little, and a closed time has no base at all.
pub const least_base = 20.0

pub type Base = F64 where 0.0 <= it <= 1.1e58

// A quarter that was judged in an event.
pub data Judged { quarter: Quarter, base: Base, load: Load }

// The latest of those. It's all that a forecast sees of any event's traffic, and the learner never
// holds it.
pub type Turnout { pub readonly latest: List<Judged> = [] }
  claim @latest.size <= correcting_quarters

pub fn Turnout.new() -> Turnout { Turnout {} }

pub fn Turnout.add(edit self, judged: Judged) {
  @latest.push(judged)
  if @latest.size > correcting_quarters { _ = @latest.remove(0) }
}

pub fn Turnout.during(self, event: Event) -> List<Judged> {
  claim if every each in @latest { not event.span().has(each.quarter) } { result.is_empty() }

  @latest.filter(each => event.span().has(each.quarter))
}

// The base comes from the pattern of `slot`, and `judged` has the event's own latest quarters.
pub type Plan { pub readonly slot: Slot, pub readonly factor: Factor, judged: List<Judged> }
  claim @judged.size <= correcting_quarters

// Returns the plan for one of the event's quarters.
pub fn Plan.new(event: Event, own_slot: Slot, turnout: Turnout) -> Plan {
  proved require event.is_valid()

  slot = if event.like is some(weekday) { week.same_time_on(weekday, own_slot) } else { own_slot }
  Plan { slot, factor: event.factor, judged: turnout.during(event) }
}

pub fn Plan.loads(self, base: Base) -> Planned {
  claim never panics
  claim 0.0 <= result.lesser <= as_load(base * @factor) <= result.greater <= 1e28

  announced = as_load(base * @factor)
  corrected = if @judged.is_empty() { announced } else { @corrected(base) }
  Planned { lesser: min(announced, corrected), greater: max(announced, corrected) }
}

fn Plan.corrected(self, base: Base) -> Load {
  proved require not @judged.is_empty()

  total_base = @judged.sum(each => each.base)
  total_load = @judged.sum(each => each.load)
  prove 0.0 <= total_base <= 1e59 and 0.0 <= total_load <= 1e29
  if total_base >= least_base { return as_load(base * (total_load / total_base)) }

  excess = (total_load - total_base * @factor) / F64(@judged.size)
  as_load(as_load(base * @factor) + max(excess, 0.0))
}

// Like a usual load, an event's stops at more than any quarter can be measured at.
fn as_load(requests: F64) -> Load {
  proved require requests >= 0.0

  min(requests, quarters.most_load)
}
