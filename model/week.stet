// Finds where a quarter hour falls in the week. That depends only on its time and the zone, and
// never on how many readings came before it, so a gap can't shift the weekly pattern.

import zone { Zone }
import ./quarters { Quarter, micros_per_quarter }

// A quarter hour of the week by the local clock. 0 is the first one on Monday.
pub type Slot = Int where 0 <= it < quarters.per_week

pub data Place { quarter: Quarter, slot: Slot }

// 1970 began on a Thursday.
const first_slot = 3 * quarters.per_day

pub fn place(quarter: Quarter, local: Zone) -> Place {
  start = quarters.start_of(quarter)
  offset = (local.offset_at(start).seconds * 1_000_000).floor_div(micros_per_quarter)
  Place { quarter, slot: (first_slot + quarter + offset).floor_mod(quarters.per_week) }
}
