import system { FakeDisk }
import unix { FakeProcess }
import ./fixtures { ProcStat, nightly }
import ./processes { LockMark, ProcessTable }
import ./store { Run }

with Fs, Disk, FileInfo, FileControl = FakeDisk.new(), Process = FakeProcess.new()

const job = ProcessId { pid: 100, start: 500 }

// Launches 1 to 3 are open, and the first has started its job.
fn three_launches() -> Turn {
  Fs.files["/proc/sys/kernel/random/boot_id"] = copy "first\n".bytes
  var turn = store.take_turn(nightly())
  for _ in 0..3 { _ = turn.state.ledger.arrive(Clock.now(), ["report"]) }
  turn.state.latest_run = Run {
    launch: 1,
    trail: Trail {
      boot: "first",
      job,
      mark: LockMark { inode: 1, offset: 1 },
      owns_session_until: job.start,
    },
    started: timing.now(),
    allowed_silence: none,
  }

  turn
}

// What a launch finds when none of the run's processes are in sight. It's none if the job is free.
fn finding(turn: Turn, asker: Int, zombies: List<Sighting> = []) -> Diagnosis? {
  ProcessTable.read.answer_next(:listed(zombies))
  look_at_latest_run(nightly(), turn, asker)?.facts.diagnosis()
}

test "a run that's out of sight is in the way for as long as its guard is there" {
  var turn = three_launches()
  expect finding(turn, 2) == :unknown
  turn.state.ledger.close_orphan(1)
  expect finding(turn, 2) is none
}

test "a launch that has replaced a run goes first, unless it has gone too" {
  var turn = three_launches()
  if edit turn.state.latest_run is some(run) {
    run.replacer = 2
    run.trail.condemned.push(job)
  }

  // It needn't wait for the old guard, which may be suspended.
  if each(true, false) { turn.state.ledger.close_orphan(1) }
  expect finding(turn, 2) is none and finding(turn, 3) == :being_replaced
  turn.state.ledger.close_orphan(2)
  expect finding(turn, 3) is none
}

fn zombie() -> Sighting {
  Sighting { id: job, name: "sh", parent: 90, session: job.pid, state: :exited }
}

test "a launch that may try again keeps out all but itself, until it's closed or replaced" {
  var turn = three_launches()
  if edit turn.state.latest_run is some(run) { run.next_try = :if_it_fails }
  expect finding(turn, 1, [zombie()]) is none and finding(turn, 2, [zombie()]) == :unknown

  if each(true, false) {
    turn.state.ledger.close_orphan(1)
  } else if edit turn.state.latest_run is some(run) {
    run.replacer = 2
  }

  expect finding(turn, 2, [zombie()]) is none
}

test "a guard that may try again isn't waited for if its job is seen to need no other try" {
  var turn = three_launches()
  if edit turn.state.latest_run is some(run) { run.next_try = :if_it_fails }
  for (start, wchan, status, is_free) in [
    (500, 1, 0, true),
    (500, 1, 9, true),    // It was killed.
    (500, 0, 134, true),  // It dumped core.
    (500, 1, 7 << 8, false),
    (500, 1, 137 << 8, false),
    (500, 0, 0, false),  // The status is withheld.
    (501, 1, 0, false),  // Its pid has been reused.
  ] {
    stat = ProcStat { pid: job.pid, name: "a) b", state: "Z", start, wchan, wait_status: status }
    Fs.files[stat.path()] = stat.line().into_bytes()
    expect (finding(turn, 2, [zombie()]) is none) == is_free
  }
}

fn sighting(pid: Int, parent: Int, session: Int) -> Sighting {
  Sighting { id: ProcessId { pid, start: 600 }, name: "sh", parent, session }
}

test "a launch doesn't wait for itself, even if nothing shows that its session is still the run's" {
  var turn = three_launches()
  turn.state.ledger.close_orphan(1)
  own = Process.pid()
  ProcessTable.read.answer_next(
    :listed(
      if each(true, false) {
        [sighting(own, parent: 1, session: job.pid)]
      } else {
        [sighting(110, parent: 1, session: job.pid), sighting(own, parent: 110, session: own)]
      }
    )
  )

  expect look_at_latest_run(nightly(), turn, 2)?.facts.diagnosis() == :own_run
}
