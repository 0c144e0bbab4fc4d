// The launches that are waiting for a job, and whose turn it is.
import unix
import ./family { Trail }
import ./ledger { Ledger, Waiter }
import ./presence { Presence }
import ./processes { Sighting }
import ./store { Turn }
import ./timing

pub type Capacity = Int where it >= 1, "has to be 1 or more"

pub type IfFull = give_up | displace

pub fn is_suspended(waiter: Waiter) -> Bool { processes.state_of(waiter.guard) == :paused }

// Each earlier launch that's waiting was seen to be suspended.
pub spec fn may_pass_all_before(ledger: Ledger, number: Int) -> Bool {
  every earlier, launch in ledger.open {
    if earlier < number and launch.waiter is some(waiter) {
      processes.state_of(waiter.guard) returned some(:paused)
    }
  }
}

// Returns the first launch that this one has to let go before it.
pub fn first_ahead(ledger: Ledger, number: Int) -> Int? {
  claim if succeeds { may_pass_all_before(ledger, result else number) }
  claim if succeeds and result is some(first) {
    first < number
      and ledger.open.get(first)?.waiter is some(waiter)
      and last processes.state_of(waiter.guard) returned state
      and state != :paused
  }

  for (other, waiter) in ledger.queue() {
    if other < number and not is_suspended(waiter) { return other }
  }

  none
}

// Returns the waiters that have to go before another can join, or none if it can't.
pub fn find_room(queue: [(Int, Waiter)], capacity: Capacity?, may_displace: Bool) -> List<Int>? {
  // A launch is refused just when those that it can't displace would fill the queue by themselves.
  claim (result is none)
    == (capacity is some(most)
      and queue.count(place => not (may_displace and place.1.gives_way)) >= most)

  // Just enough go, and they're the earliest of those that give way.
  claim if result is some(displaced) {
    displaced.size == (if capacity is some(most) { max(queue.size - most + 1, 0) } else { 0 })
      and (may_displace or displaced.is_empty())
      and displaced
        == queue.filter(place => place.1.gives_way).map(place => place.0)[..displaced.size]
  }

  claim if result is some(displaced) and is_rising(queue.map(place => place.0)) {
    is_rising(displaced)
  }

  some(most) = capacity else return []
  if queue.size < most { return [] }

  excess = queue.size - (most - 1)
  willing = queue.filter(place => place.1.gives_way).map(place => place.0)
  if may_displace and willing.size >= excess { willing[..excess] } else { none }
}

// Puts this guard's launch in the queue, in place of those that it displaces.
pub fn join(edit ledger: Ledger, number: Int, gives_way: Bool, displaced: [Int]) {
  claim every other in displaced { not ledger.open.has(other) }
  claim if (every other in displaced { (old ledger).is_waiting(other) }) and is_rising(displaced) {
    ledger.queue_size() <= (old ledger).queue_size() - displaced.size + 1
  }

  for at, other in displaced {
    invariant if (every it in displaced { (old ledger).is_waiting(it) }) and is_rising(displaced) {
      ledger.queue_size() == (old ledger).queue_size() - at
        and every it in displaced[at..] { ledger.is_waiting(it) }
    }

    ledger.close(other, :cut_short, gave_place_to(number))
  }

  if not displaced.is_empty() {
    ledger.note(number, "displaced {displaced.map(other => "#{other}").join(", ")}")
  }

  guard = processes.identify(Process.pid())
  ledger.join_queue(number, Waiter { guard, since: timing.now().steady, gives_way })
}

pub spec fn is_rising(numbers: [Int]) -> Bool {
  every i in 0..numbers.size, j in i + 1..numbers.size { numbers[i] < numbers[j] }
}

pub fn gave_place_to(displacer: Int) -> Text { "gave its place to #{displacer}" }

// What a waiter found in its way. Checking on these takes no turn, and costs little however long
// the queue is, so it can be done far more often than a look. It only says when to look.
pub type Blockers { ahead: List<(Int, Waiter)>, trail: Trail?, in_run: List<Sighting> }

pub fn Blockers.new(turn: Turn, number: Int, in_run: [Sighting]) -> Blockers {
  ahead =
    turn.state.ledger.queue().filter(place => place.0 < number and not turn.goes_first(number))
  Blockers { ahead: ahead.reversed(), trail: turn.state.latest_run?.trail, in_run }
}

pub fn Blockers.any_remains(self, presence: Presence) -> Bool {
  @ahead.any(((number, waiter)) => is_still_ahead(presence, number, waiter))
    or (@trail is some(trail) and @in_run.any(process => trail.still_has(process.id)))
}

// A waiter that has since started its job is in the way too, for as long as its guard is there.
fn is_still_ahead(presence: Presence, number: Int, waiter: Waiter) -> Bool {
  presence.sees(number) and presence.notice(number) is none and not is_suspended(waiter)
}
