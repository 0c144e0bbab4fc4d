// The launches that are waiting for a job, and whose turn it is.
import unix
import ./ledger { Ledger, Waiter }
import ./processes
import ./timing

pub fn is_suspended(waiter: Waiter) -> Bool { processes.state_of(waiter.guard) == :paused }

// Returns the first launch that this one has to let go before it.
pub fn first_ahead(ledger: Ledger, number: Int) -> Int? {
  for (other, waiter) in ledger.queue() {
    if other < number and not is_suspended(waiter) { return other }
  }

  none
}

// Puts this guard's launch in the queue.
pub fn join(edit ledger: Ledger, number: Int) {
  ledger.join_queue(number, Waiter {
    guard: processes.identify(Process.pid()),
    since: timing.now().steady,
  })
}
