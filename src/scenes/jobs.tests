// The simulated machine's jobs: which have begun, and how they look to a guard.
import sim
import tasks
import ../processes { LockMark, ProcessTable, Sighting }

// The machine's jobs, each alone in its session. Only a nested one, or its guard, shows that it
// holds a run's lock.
pub data FakeTable {}

pub FakeTable is ProcessTable {
  fn read(self, since: Int, mark: LockMark) -> ProcessTable.read {
    if sim.should_fail("process table") { return :unreadable("too many open files") }

    // A listing takes time, so it may show a child that ended before its parent did.
    child = Jobs.blocked()
    if Jobs.listing_time() > 0s { _ = tasks.sleep(Jobs.listing_time()) }
    var found = List<Sighting>()
    for pid in Jobs.pids() {
      id = processes.identify(pid) catch _ { continue }
      if id.start >= since {
        found.push(Sighting { id, name: "job", parent: 1, session: pid })
      }
    }

    for (pid, held) in Jobs.nested() {
      if held != mark { continue }
      id = processes.identify(pid) catch _ { continue }
      found.push(Sighting { id, name: "nested", parent: 1, session: pid, holds_lock: true })
    }

    if child is some(process) { found.push(process) }
    :listed(found)
  }
}

pub shared port Jobs = JobLog {
  enter,
  pids,
  pids_of,
  commands,
  overlaps,
  blocked,
  set_blocked,
  listing_time,
  set_listing_time,
  nested,
  nest,
}

pub data JobLog {
  begun: List<(Text, Int)> = [],
  commands_begun: List<Text> = [],
  overlap_count: Int = 0,
  // A process that's blocked in the kernel, where no signal reaches it.
  blocked_process: Sighting? = none,
  time_to_list: Duration = 0s,
  // Each process that's inside another job's run, with that run's lock.
  insiders: List<(Int, LockMark)> = [],
}

fn JobLog.enter(edit self, name: Str, pid: Int, command: Str, is_alone: Bool) {
  @begun.push((name, pid))
  @commands_begun.push(command)
  if not is_alone { @overlap_count += 1 }
}

fn JobLog.pids(self) -> List<Int> { @begun.map(it => it.1) }

fn JobLog.pids_of(self, name: Str) -> List<Int> {
  @begun.filter(it => it.0 == name).map(it => it.1)
}

fn JobLog.commands(self) -> List<Text> { @commands_begun }
fn JobLog.overlaps(self) -> Int { @overlap_count }
fn JobLog.blocked(self) -> Sighting? { @blocked_process }
fn JobLog.set_blocked(edit self, process: Sighting?) { @blocked_process = process }
fn JobLog.listing_time(self) -> Duration { @time_to_list }
fn JobLog.set_listing_time(edit self, time: Duration) { @time_to_list = time }
fn JobLog.nested(self) -> List<(Int, LockMark)> { @insiders }
fn JobLog.nest(edit self, pid: Int, held: LockMark) { @insiders.push((pid, held)) }
