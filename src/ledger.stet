// Accounts for launches. Each is open from its arrival until it's closed, once, into an entry for
// the history.
import json { Json }
import time
import ./processes { ProcessId }

pub type Outcome = run | skipped | abandoned

// A launch's place in the queue. `since` is when it joined, by the steady clock. One that
// gives way may be displaced.
pub data Waiter { guard: ProcessId, since: time.Milliseconds, gives_way: Bool = false }
pub Waiter is Json { since as "since_ms" }

// `story` explains what happened to the launch, a step at a time.
pub data Launch {
  number: Int,
  arrived: Moment,
  command: List<Text>,
  waiter: Waiter? = none,
  started: Moment? = none,
  replaced_by: Int? = none,
  story: List<Text> = [],
}

// How a job ended, as its guard saw it. A signal is given as in a shell, as 128 plus its number.
pub data Ending { exit_code: u8, run_time: time.Milliseconds }
Ending is Json { run_time as "run_ms" }

// A closed launch, which is one line of the history.
pub data Entry {
  number: Int,
  outcome: Outcome,
  arrived: Moment,
  command: List<Text>,
  started: Moment? = none,
  ending: Ending? = none,
  replaced_by: Int? = none,
  story: List<Text>,
}

pub Entry is Json { is_saved = true }

// Why a launch is being closed. An ending comes with the launch whose job it was.
pub type Closing = skipped | cut_short | ended(LaunchId, Ending)

pub type Ledger {
  pub readonly arrivals: Size = 0,
  pub readonly open: Map<Int, Launch> = Map(),
  // The entries that have yet to be added to the history.
  pub readonly closed: List<Entry> = [],
}
  claim every number, launch in @open { launch.number == number and 1 <= number <= @arrivals }
  claim every entry in @closed { 1 <= entry.number <= @arrivals }

pub Ledger is Json { skip closed }

pub fn Ledger.new() -> Ledger { Ledger {} }

// How many times a launch is in the ledger, whether open or closed.
spec fn Ledger.mentions(self, number: Int) -> Int {
  @closed.count(entry => entry.number == number) + if @open.has(number) { 1 } else { 0 }
}

// Opens a launch, and returns its number.
pub fn Ledger.arrive(edit self, now: Moment, command: [Text]) -> Int {
  claim result == old @arrivals + 1 and @arrivals == result
  claim @open.has(result) and @mentions(result) == 1
  claim every other: Int {
    other == result or @mentions(other) == (old self).mentions(other)
  }

  @arrivals += 1
  @open[@arrivals] = Launch { number: @arrivals, arrived: now, command }
  @arrivals
}

// Adds a step to a launch's story. A closed launch's story is final.
pub fn Ledger.note(edit self, number: Int, step: Str) {
  claim every other: Int { @mentions(other) == (old self).mentions(other) }

  if edit @open.get(number) is some(launch) { launch.story.push(step) }
}

pub spec fn Ledger.queue_size(self) -> Int { @open.count((_, launch) => launch.waiter is not none) }

// The launches that are waiting, in the order of their numbers.
pub fn Ledger.queue(self) -> List<(Int, Waiter)> {
  claim result.size == @queue_size()
  claim every place in result { @open.get(place.0)?.waiter == place.1 }
  claim every number, launch in @open {
    if launch.waiter is some(waiter) { result.has((number, waiter)) }
  }

  claim every i in 0..result.size, j in i + 1..result.size { result[i].0 < result[j].0 }

  places = @open.filter_map((number, launch) => (number, try launch.waiter))
  prove places.all_distinct(place => place.0)
  places.sorted_by(place => place.0)
}

pub fn Ledger.is_waiting(self, number: Int) -> Bool { @open.get(number)?.waiter is not none }

pub fn Ledger.join_queue(edit self, number: Int, waiter: Waiter) {
  claim every other: Int { @mentions(other) == (old self).mentions(other) }

  edit launch = @open.get(number) else panic("the launch is open")
  launch.waiter = waiter
}

pub fn Ledger.start(edit self, number: Int, now: Moment) {
  require @open.has(number)
  claim @open.get(number) is some(launch) and launch.started == now and launch.waiter is none
  claim every other: Int { @mentions(other) == (old self).mentions(other) }

  edit launch = @open.get(number) else panic("the launch is open")
  launch.started = now
  launch.waiter = none
}

// The newcomer leaves the queue, since it goes first from now on.
pub fn Ledger.mark_replaced(edit self, number: Int, newcomer: Int) {
  claim not @is_waiting(newcomer)
  claim every other: Int { @mentions(other) == (old self).mentions(other) }

  if edit @open.get(number) is some(launch) { launch.replaced_by = newcomer }
  if edit @open.get(newcomer) is some(launch) { launch.waiter = none }
  @note(number, "was told to stop by #{newcomer}")
}

// Closes a launch with a last step. It does nothing if the launch is closed already.
pub fn Ledger.close(edit self, number: Int, closing: Closing, step: Str) {
  // An entry never gets another launch's ending, even if the two have the same number.
  proved require if closing is :ended(whose, _) {
    whose.number == number and @open.get(number)?.arrived == whose.arrived
  }

  claim not @open.has(number)
  claim every other: Int { @mentions(other) == (old self).mentions(other) }

  // A launch counts as run if it started its job, and only then, however it came to be closed.
  claim if (old @open).get(number) is some(was) {
    @closed.last() is some(entry)
      and entry.number == number
      and (entry.outcome is :run) == (was.started is not none)
  }

  launch = @open.swap_remove(number) else return
  outcome: Outcome = if launch.started is not none {
    :run
  } else if closing is :skipped {
    :skipped
  } else {
    :abandoned
  }

  ending: Ending? = if closing is :ended(_, seen) { seen } else { none }
  @closed.push(Entry {
    number,
    outcome,
    arrived: launch.arrived,
    command: launch.command,
    started: launch.started,
    ending,
    replaced_by: launch.replaced_by,
    story: launch.story + [step],
  })
}

// Closes a launch whose guard is gone, and so never will.
pub fn Ledger.close_orphan(edit self, number: Int) {
  claim not @open.has(number)
  claim every other: Int { @mentions(other) == (old self).mentions(other) }

  has_started = @open.get(number) is some(launch) and launch.started is not none
  @close(
    number,
    :cut_short,
    if has_started {
      "its guard died, so how the job ended is unknown"
    } else {
      "its guard died before starting the job"
    },
  )
}

// Tells launches apart even if a number was used twice, as it is once state.json has been removed.
pub data LaunchId { number: Size, arrived: Moment }

pub fn Ledger.is_open(self, id: LaunchId) -> Bool { @open.get(id.number)?.arrived == id.arrived }

// Takes note of a launch that's in the history already, so that it isn't closed a second time, and
// its number isn't used again.
pub fn Ledger.mark_archived(edit self, id: LaunchId) {
  claim not @is_open(id) and @arrivals == max(old @arrivals, id.number)
  claim every other: LaunchId { other == id or @is_open(other) == (old self).is_open(other) }

  @arrivals = max(@arrivals, id.number)
  if @is_open(id) { _ = @open.swap_remove(id.number) }
}

// Call this once the closed entries are in the history.
pub fn Ledger.forget_closed(edit self) { @closed.clear() }
