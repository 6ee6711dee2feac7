// What an event makes of a quarter's base, which is the load that would be expected without it.

import ./band { Planned }
import ./calendar { Event, Factor }
import ./quarters { Load, Quarter }
import ./week { Slot }

// An event's factor is corrected by this many of its latest quarters.
const correcting_quarters = 4

// A ratio to a smaller total base says little, and a closed time has no base at all.
const least_base = 20.0

pub type Base = F64 where 0.0 <= it <= 1.1e58

// A quarter that was judged in an event.
pub data Judged { quarter: Quarter, base: Base, load: Load }

// The latest of those. It's all that's kept of any event's traffic, and the learner never holds it.
pub type Turnout { pub readonly latest: List<Judged> = [] }
  claim @latest.size <= correcting_quarters

pub fn Turnout.new() -> Turnout { Turnout {} }

pub fn Turnout.add(edit self, judged: Judged) {
  @latest.push(judged)
  if @latest.size > correcting_quarters { _ = @latest.remove(0) }
}

// The base comes from the pattern of `slot`, and `judged` has the event's own latest quarters.
pub type Plan { pub readonly slot: Slot, pub readonly factor: Factor, judged: List<Judged> }
  claim @judged.size <= correcting_quarters

// Returns the plan for one of the event's quarters.
pub fn Plan.new(event: Event, own_slot: Slot, turnout: Turnout) -> Plan {
  slot = if event.like is some(weekday) { week.same_time_on(weekday, own_slot) } else { own_slot }
  judged = turnout.latest.filter(each => event.span().has(each.quarter))
  Plan { slot, factor: event.factor, judged }
}

pub fn Plan.loads(self, base: Base) -> Planned {
  announced = base * @factor
  corrected = if @judged.is_empty() { announced } else { @corrected(base) }
  Planned { lesser: min(announced, corrected), greater: max(announced, corrected) }
}

fn Plan.corrected(self, base: Base) -> F64 {
  total_base = @judged.sum(each => each.base)
  total_load = @judged.sum(each => each.load)
  if total_base >= least_base { return base * (total_load / total_base) }

  excess = (total_load - total_base * @factor) / F64(@judged.size)
  base * @factor + max(excess, 0.0)
}
