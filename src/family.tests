import system { FakeDisk }
import ./fixtures { ProcStat }
import ./processes { ProcessTable }

const trail = Trail {
  boot: "a",
  job: ProcessId { pid: 100, start: 500 },
  mark: LockMark { inode: 1, offset: 1 },
  owns_session_until: 500,
}

fn process(pid: Int, session: Int, parent: Int = 1, start: Int = 600) -> Sighting {
  Sighting { id: ProcessId { pid, start }, name: "sh", parent, session }
}

fn job() -> Sighting { process(100, 100, start: 500) }

fn holder(pid: Int, session: Int) -> Sighting {
  Sighting { ..process(pid, session), holds_lock: true }
}

fn Family.pids(self) -> (List<Int>, List<Int>) {
  (@members.map(member => member.id.pid), @suspects.map(suspect => suspect.id.pid))
}

test "a run has the job, its session, the lock's holders and all their descendants" {
  sightings = [
    process(99, 98, parent: 104),
    job(),
    process(101, 100),
    process(102, 102, parent: 101),
    holder(103, 103),
    process(104, 104, parent: 103),
  ]

  expect trail.pick(sightings).pids() == ([99, 100, 101, 102, 103, 104], [])
}

test "a daemon that left the session and closed the lock is no part of a run" {
  expect trail.pick([job(), process(101, 101), process(102, 101, parent: 101)]).pids()
    == ([100], [])
}

test "a zombie is no part of a run" {
  expect trail.pick([Sighting { ..job(), state: :exited }]).is_empty()
}

test "a stranger that has reused the job's pid, or a member's, is no part of a run" {
  expect trail.pick([process(100, 100), process(101, 100, parent: 100)]).is_empty()
  expect trail.pick([holder(103, 103), process(104, 104, parent: 103, start: 550)]).pids()
    == ([103], [])
}

test "a process in the session is only a suspect until something vouches for it" {
  expect trail.pick([process(101, 100)]).pids() == ([], [101])
  expect trail.pick([process(101, 100), holder(102, 100)]).pids() == ([101, 102], [])
  expect trail.pick([process(101, 100), holder(102, 102)]).pids() == ([102], [101])

  var claimed = trail
  claimed.claim_session([process(101, 100), process(102, 102, start: 900)])
  expect claimed.pick([process(101, 100), process(103, 100, start: 700)]).pids() == ([101, 103], [])
  expect claimed.pick([process(103, 100, start: 700)]).pids() == ([], [103])
}

test "a condemned process stays a member, and vouches for what's older in its session" {
  var marked = trail
  marked.condemn([process(102, 100, start: 700), process(103, 103)])
  expect marked.pick([process(103, 103)]).pids() == ([103], [])
  expect marked.pick([process(101, 100)]).pids() == ([101], [])
}

type Pid = Int where 100 <= it <= 106
data Drawn { parent: Pid, session: Pid, holds_lock: Bool }

test "while the job lives, the members are those that a slow search finds" (drawn: [Drawn; 6]) {
  var sightings: List<Sighting> = [job()]
  for at, it in drawn {
    sightings.push(Sighting {
      ..process(101 + at, it.session, it.parent),
      holds_lock: it.holds_lock,
    })
  }

  var expected = sightings.filter(it => it.session == 100 or it.holds_lock).map(it => it.id.pid)
  for _ in sightings {
    for it in sightings {
      if expected.has(it.parent) { expected.push_unique(it.id.pid) }
    }
  }

  expect trail.pick(sightings).pids() == (expected.sorted(), [])
}

test "after a reboot, a process with the job's pid and start time is a stranger"
    with Fs, Disk, FileInfo, FileControl = FakeDisk.new() {
  boot = each("a", "b")
  Fs.files["/proc/sys/kernel/random/boot_id"] = copy "{boot}\n".bytes
  if boot == "a" { ProcessTable.read.answer_next(:listed([job()])) }
  expect trail.survey().is_empty() == (boot == "b")
  expect ProcessTable.read.calls.size == if boot == "a" { 1 } else { 0 }
}

test "a process is no longer counted on once it has exited, left as a daemon or lost its pid"
    with Fs, Disk, FileInfo, FileControl = FakeDisk.new() {
  for (pid, state, session, start, is_still_there) in [
    (100, "S", 100, 500, true),
    (101, "T", 100, 600, true),
    (102, "Z", 100, 600, false),
    (103, "S", 103, 600, false),
    (104, "S", 100, 700, false),
  ] {
    stat = ProcStat { pid, state, session, start }
    Fs.files[stat.path()] = stat.line().into_bytes()
    expect trail.still_has(ProcessId { pid, start: min(start, 600) }) == is_still_there
  }

  expect not trail.still_has(ProcessId { pid: 105, start: 600 })
}
