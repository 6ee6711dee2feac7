// The events that have finished. It's only for the operator: no forecast or verdict reads it.

import ./calendar { Event }

const most_finished = 100

// The event is as it was announced, except that a cancelled one ends with its last finished
// quarter.
pub data Finished { event: Event }

pub type Ledger { pub readonly finished: List<Finished> = [] }

pub fn Ledger.new() -> Ledger { Ledger {} }

pub fn Ledger.finish(edit self, event: Event) {
  @finished.push(Finished { event })
  if @finished.size > most_finished { _ = @finished.remove(0) }
}
