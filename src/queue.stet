// The launches that are waiting for a job, and whose turn it is.
import unix
import ./ledger { Ledger, Waiter }
import ./processes
import ./timing

// Returns the first launch that this one has to let go before it.
pub fn first_ahead(ledger: Ledger, number: Int) -> Int? {
  ledger.queue().map(place => place.0).first_where(other => other < number)
}

// Puts this guard's launch in the queue.
pub fn join(edit ledger: Ledger, number: Int) {
  ledger.join_queue(number, Waiter {
    guard: processes.identify(Process.pid()),
    since: timing.now().steady,
  })
}
