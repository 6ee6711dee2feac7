// What an event makes of a quarter's base, which is the load that would be expected without it.

import ./calendar { Event, Factor }
import ./week { Slot }

// The base comes from the pattern of `slot`.
pub data Plan { slot: Slot, factor: Factor }

// Returns the plan for one of the event's quarters.
pub fn Plan.new(event: Event, own_slot: Slot) -> Plan {
  slot = if event.like is some(weekday) { week.same_time_on(weekday, own_slot) } else { own_slot }
  Plan { slot, factor: event.factor }
}

pub fn Plan.load(self, base: F64) -> F64 { base * @factor }
