// The launches that are waiting for a job, and whose turn it is.
import unix
import ./family { Trail }
import ./ledger { Ledger, Waiter }
import ./processes { Sighting }
import ./store { Presence, Turn }
import ./timing

pub type Capacity = Int where it >= 1, "has to be 1 or more"

pub fn is_suspended(waiter: Waiter) -> Bool { processes.state_of(waiter.guard) == :paused }

// Returns the first launch that this one has to let go before it.
pub fn first_ahead(ledger: Ledger, number: Int) -> Int? {
  for (other, waiter) in ledger.queue() {
    if other < number and not is_suspended(waiter) { return other }
  }

  none
}

pub fn is_full(ledger: Ledger, capacity: Capacity?) -> Bool {
  capacity is some(most) and ledger.queue().size >= most
}

// Puts this guard's launch in the queue.
pub fn join(edit ledger: Ledger, number: Int) {
  ledger.join_queue(number, Waiter {
    guard: processes.identify(Process.pid()),
    since: timing.now().steady,
  })
}

// What a waiter found in its way. Checking on these takes no turn, and costs little however long
// the queue is, so it can be done far more often than a look. It only says when to look.
pub type Blockers { ahead: List<(Int, Waiter)>, trail: Trail?, in_run: List<Sighting> }

pub fn Blockers.new(turn: Turn, number: Int, in_run: [Sighting]) -> Blockers {
  ahead = turn.ledger.queue().filter(place => place.0 < number and not turn.is_replacer(number))
  Blockers { ahead: ahead.reversed(), trail: turn.latest_run?.trail, in_run }
}

// A waiter that has since started its job is in the way too, for as long as its guard is there.
pub fn Blockers.any_remains(self, presence: Presence) -> Bool {
  @ahead.any(((number, waiter)) => presence.sees(number) and not is_suspended(waiter))
    or (@trail is some(trail) and @in_run.any(process => trail.still_has(process.id)))
}
