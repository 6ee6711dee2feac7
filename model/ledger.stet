// The events that have finished. It's only for the operator: no forecast or verdict reads it.

import ./calendar { Event }
import ./plan { Judged }

const most_finished = 100

// The event is as it was announced, except that a cancelled one ends with its last finished
// quarter. Its actual factor is the one that should have been announced.
pub data Finished { event: Event, actual_factor: F64? }

type Totals { requests: F64 = 0.0, base: F64 = 0.0 }

fn Totals.actual_factor(self) -> F64? {
  if @base < plan.least_base { none } else { @requests / @base }
}

pub type Ledger {
  pub readonly finished: List<Finished> = [],

  // The events that are under way, by their start. One reading can reach into several.
  running: Map<Moment, Totals> = Map(),
}
  claim @finished.size <= 100

// Whether this is `before` with an entry added for each event, and all but the latest 100 dropped.
pub spec fn Ledger.follows(self, before: Ledger, events: [Event]) -> Bool {
  dropped = max(before.finished.size + events.size - 100, 0)
  kept = before.finished.size - dropped
  @finished.size == kept + events.size and every at, entry in @finished {
    if at < kept {
      identical(entry, before.finished[at + dropped])
    } else {
      identical(entry.event, events[at - kept])
    }
  }
}

// Whether each entry ends by the start of every later one, and of each of these events.
pub spec fn Ledger.is_before(self, events: [Event]) -> Bool {
  every at, entry in @finished {
    (every later in at + 1..@finished.size { entry.event.end <= @finished[later].event.start })
      and every event in events { entry.event.end <= event.start }
  }
}

pub fn Ledger.new() -> Ledger { Ledger {} }

pub fn Ledger.add(edit self, event: Event, judged: Judged) {
  claim never panics
  claim identical(@finished, old @finished)

  edit totals = @running.get_or_insert(event.start, Totals {})
  totals.requests += judged.load
  totals.base += judged.base
}

pub fn Ledger.finish_all(edit self, events: [Event]) {
  claim never panics
  claim @follows(old self, events)

  for event in events { @finish(event) }
}

pub fn Ledger.finish(edit self, event: Event) {
  claim never panics
  claim @follows(old self, [event])

  totals = @running.swap_remove(event.start) else Totals {}
  @finished.push(Finished { event, actual_factor: totals.actual_factor() })
  if @finished.size > most_finished { _ = @finished.remove(0) }
}
