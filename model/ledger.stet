// The events that have finished. It's only for the operator: no forecast or verdict reads it.

import ./calendar { Event }
import ./plan { Judged }

const most_finished = 100

// The event is as it was announced, except that a cancelled one ends with its last finished
// quarter. Its actual factor is the one that should have been announced.
pub data Finished { event: Event, actual_factor: F64? }

type Totals { requests: F64 = 0.0, base: F64 = 0.0 }

fn Totals.actual_factor(self) -> F64? {
  if @base < plan.least_base { none } else { @requests / @base }
}

pub type Ledger {
  pub readonly finished: List<Finished> = [],

  // The events that are under way, by their start. One reading can reach into several.
  running: Map<Moment, Totals> = Map(),
}

pub fn Ledger.new() -> Ledger { Ledger {} }

pub fn Ledger.add(edit self, event: Event, judged: Judged) {
  edit totals = @running.get_or_insert(event.start, Totals {})
  totals.requests += judged.load
  totals.base += judged.base
}

pub fn Ledger.finish(edit self, event: Event) {
  totals = @running.swap_remove(event.start) else Totals {}
  @finished.push(Finished { event, actual_factor: totals.actual_factor() })
  if @finished.size > most_finished { _ = @finished.remove(0) }
}
