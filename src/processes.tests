import system { FakeDisk }
import ./fixtures { ProcStat }

with Fs, Disk, FileInfo, FileControl = FakeDisk.new()

fn show(stat: ProcStat) { Fs.files[stat.path()] = stat.line().into_bytes() }

fn fd_info(offset: Int, inode: Int) -> Text {
  "pos:\t{offset}\nflags:\t0100002\nlock:\t1: FLOCK  ADVISORY  WRITE 2630 fe:00:{inode} 0 EOF\n"
}

test "a process can't disguise itself by its name" (name: Text) {
  for tricky in [name, "{name}) Z 1 1 1 ({name}"] {
    expect parse_stat(ProcStat { pid: 42, name: tricky, parent: 7, session: 9 }.line())
      == Sighting { id: ProcessId { pid: 42, start: 500 }, name: tricky, parent: 7, session: 9 }
  }
}

test "a process is read from the fields up to its start time, and needs no others" {
  line = ProcStat { pid: 42 }.line()
  fields = line.words().list()
  expect parse_stat(fields[..22].join(" ")) is some(process) and parse_stat(line) == process
  expect parse_stat(fields[..21].join(" ")) is none
}

test "a zombie has exited only if all its threads have" {
  expect parse_stat(ProcStat { pid: 42, state: "Z" }.line())?.state == :exited
  expect parse_stat(ProcStat { pid: 42, state: "Z", threads: 2 }.line())?.state == :active
  expect parse_stat(ProcStat { pid: 42, state: "T" }.line())?.state == :paused
}

test "a process's state isn't taken from another that has its pid" {
  show(ProcStat { pid: 42, name: "jobguard", state: "T" })
  show(ProcStat { pid: 43, name: "jobguard", state: "t" })
  expect state_of(ProcessId { pid: 42, start: 500 }) == :paused
  expect state_of(ProcessId { pid: 43, start: 500 }) == :traced
  expect state_of(ProcessId { pid: 42, start: 499 }) is none
  expect state_of(ProcessId { pid: 44, start: 500 }) is none
}

test "only the run's own hold on the lock counts" {
  mark = LockMark { inode: 77, offset: 123 }
  expect shows_lock(fd_info(123, 77), mark)
  for (offset, inode) in [(0, 77), (1234, 77), (123, 177), (123, 771)] {
    expect not shows_lock(fd_info(offset, inode), mark)
  }

  expect not shows_lock("pos:\t123\nino:\t77\n", mark)
}

test "the list leaves out processes that are older, or have gone" {
  show(ProcStat { pid: 10, name: "old", start: 499 })
  show(ProcStat { pid: 11, name: "holder" })
  show(ProcStat { pid: 12, name: "other", state: "R" })
  for (path, contents) in [
    ("11/fdinfo/8", fd_info(123, 77)),
    ("13/comm", "gone"),
    ("uptime", "1"),
  ] {
    Fs.files["/proc/{path}"] = contents.into_bytes()
  }

  found = scan(500, LockMark { inode: 77, offset: 123 })
  expect found.map(it => (it.id.pid, it.holds_lock)) == [(11, true), (12, false)]
}

test "a process that forks and exits as it's being listed can't hide its child" {
  // Each listing shows a parent that has gone by the time that it's looked at.
  for parent in 10..each(11, 14) { Fs.list.answer_next(:ok(["{parent}"])) }
  show(ProcStat { pid: 20, name: "child" })
  expect scan(500, LockMark { inode: 77, offset: 123 }).map(it => it.id.pid) == [20]
}

test "a process that has forked and is still there as a zombie can't hide its child" {
  Fs.list.answer_next(:ok(["10"]))
  show(ProcStat { pid: 10, name: "parent", state: "Z" })
  show(ProcStat { pid: 20, name: "child" })
  expect scan(500, LockMark { inode: 77, offset: 123 }).map(it => (it.id.pid, it.state))
    == [(10, :exited), (20, :active)]
}

test "a process that can't be read isn't taken for gone, unless it's another user's" {
  show(ProcStat { pid: 10, name: "job" })
  mark = LockMark { inode: 77, offset: 123 }
  Fs.read.answer_next(:failed(:other))
  expect scan(500, mark) fails io.Error { reason: :other, .. }
  Fs.list.answer_next(:ok(["10"]))
  Fs.list.answer_next(:failed(:other))  // This is the list of its descriptors.
  expect scan(500, mark) fails io.Error { reason: :other, .. }
  Fs.read.answer_next(:failed(:denied))
  expect scan(500, mark).is_empty()
}
