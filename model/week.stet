// Finds where a quarter hour falls in the week. That depends only on its time and the zone, and
// never on how many readings came before it, so a gap can't shift the weekly pattern.

import zone { LocalTime, Zone }
import ./quarters { Quarter, micros_per_quarter }

// A quarter hour of the week by the local clock. 0 is the first one on Monday.
pub type Slot = Int where 0 <= it < quarters.per_week

// Weekdays are numbered as in Go, from 0 for Sunday.
pub type Weekday = Int where 0 <= it <= 6

pub data Place { quarter: Quarter, slot: Slot }

// 1970 began on a Thursday.
const first_slot = 3 * quarters.per_day

spec fn slot_of(clock: LocalTime) -> Int {
  (clock.date.weekday() - 1) * 96 + Int(clock.time.hour) * 4 + Int(clock.time.minute) / 15
}

pub fn place(quarter: Quarter, local: Zone) -> Place {
  claim result.quarter == quarter

  // The slot is the weekday and the time that the zone's clocks show as the quarter begins. That's
  // from the year 1 until mid-December 9999, since a date can't go much further.
  claim if -69_039_552 <= quarter <= 281_557_000 {
    result.slot == slot_of(local.to_local(Moment.from_seconds(quarter * 900)))
  }

  start = quarters.start_of(quarter)
  offset = (local.offset_at(start).seconds * 1_000_000).floor_div(micros_per_quarter)
  Place { quarter, slot: (first_slot + quarter + offset).floor_mod(quarters.per_week) }
}

pub fn same_time_on(weekday: Weekday, slot: Slot) -> Slot {
  (weekday - 1).floor_mod(7) * quarters.per_day + slot % quarters.per_day
}
