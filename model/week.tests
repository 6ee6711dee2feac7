import time
import tzdata

fn slot_at(utc: Str, zone_name: Str) -> Slot {
  moment = time.parse(utc) else panic("a bad time in a test")
  place(quarters.containing(moment), tzdata.load(zone_name) else panic("a bad zone in a test")).slot
}

expect slot_at("2026-01-05T00:00:00Z", "UTC") == 0
expect slot_at("2026-01-04T23:59:59Z", "UTC") == 671
expect slot_at("1969-12-29T00:15:00Z", "UTC") == 1

test "Monday at nine is one slot, in any zone and season" {
  expect slot_at("2026-01-05T14:00:00Z", "America/New_York") == 36
  expect slot_at("2026-07-06T13:00:00Z", "America/New_York") == 36
  expect slot_at("2026-01-05T03:15:00Z", "Asia/Kathmandu") == 36
}

test "every quarter has a place, however far off" (quarter: Quarter) {
  local = tzdata.load("Europe/Berlin") else panic("a bad zone in a test")
  expect place(quarter, local).quarter == quarter
}
