// How long a launch has waited to start a try, and when it next looks at what's in its way.
import sockets { SignalQueue }
import unix { SignalKind }
import ./ledger { Ledger }
import ./presence { Presence }
import ./queue { Blockers }

const longest_pause = 5s
const check_interval = 250ms

// Times the wait for one try. Its limit is --max-wait.
pub type WaitTimer { since: MonotonicTime, limit: Duration? }

pub fn WaitTimer.new(limit: Duration?) -> WaitTimer {
  WaitTimer { since: Clock.monotonic(), limit }
}

pub fn WaitTimer.waited(self) -> Duration { Clock.monotonic() - @since }

// Returns how long the launch has waited, if it may wait no longer.
pub fn WaitTimer.expired_after(self) -> Duration? {
  waited = @waited()
  if @limit is some(limit) and waited >= limit { waited } else { none }
}

// The time until the next look. It's `length`, or as little as `shortest` if the way seems clear.
pub type Pause { length: Duration, shortest: Duration, blockers: Blockers }

// Some holders, such as a stranger, can only be checked on by looking. The first waiter then looks
// as often as it can without keeping others from their turns. `look` is how long the last one took.
pub fn WaitTimer.pause(self, look: Duration, ledger: Ledger, take blockers: Blockers) -> Pause {
  Pause {
    length: @pause_length(at_least: fair_pause(ledger, look)),
    shortest: min(look * 5, check_interval * 2),
    blockers,
  }
}

// Each look reads all of /proc, so a long wait looks less often.
fn WaitTimer.pause_length(self, at_least: Duration) -> Duration {
  waited = @waited()
  time_left = (@limit else forever) - waited
  min(max((waited / 10).clamp(50ms, longest_pause), at_least), max(time_left, 0s))
}

// A look takes a turn. If each waiting launch pauses for this long after one, they leave most of
// the time for others, however many they are.
fn fair_pause(ledger: Ledger, look: Duration) -> Duration {
  min(look * 3, longest_pause) * ledger.open.count((_, launch) => launch.started is none)
}

// Returns a signal if one ends the pause. A notice for the launch `number` ends it too.
pub fn Pause.rest(self, presence: Presence, number: Int, signals: SignalQueue) -> SignalKind? {
  began = Clock.monotonic()
  var rested = 0s
  loop {
    if signals.next(wait: min(@length - rested, check_interval)) is some(signal) { return signal }

    rested = Clock.monotonic() - began
    if rested >= @length or presence.notice(number) is not none { return none }
    if rested >= @shortest and not @blockers.any_remains(presence) { return none }
  }
}
