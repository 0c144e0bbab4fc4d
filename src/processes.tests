import system { FakeDisk }

fn stat_line(pid: Int, name: Str, state: Str, threads: Int = 1, start: Int = 500) -> Text {
  "{pid} ({name}) {state} 7 8 9 0 -1 4194304 245 117 1 1 0 0 0 0 20 0 {threads} 0 {start} 2654208 386\n"
}

fn fd_info(offset: Int, inode: Int) -> Text {
  "pos:\t{offset}\nflags:\t0100002\nlock:\t1: FLOCK  ADVISORY  WRITE 2630 fe:00:{inode} 0 EOF\n"
}

test "a process can't disguise itself by its name" (name: Text) {
  for tricky in [name, "{name}) Z 1 1 1 ({name}"] {
    expect parse_stat(stat_line(42, tricky, "S"))
      == Sighting { id: ProcessId { pid: 42, start: 500 }, name: tricky, parent: 7, session: 9 }
  }
}

test "a zombie has exited only if all its threads have" {
  expect parse_stat(stat_line(42, "sh", "Z"))?.state == :exited
  expect parse_stat(stat_line(42, "sh", "Z", threads: 2))?.state == :active
  expect parse_stat(stat_line(42, "sh", "T"))?.state == :paused
}

test "a process's state isn't taken from another that has its pid"
    with Fs, Disk, FileInfo, FileControl = FakeDisk.new() {
  Fs.files["/proc/42/stat"] = stat_line(42, "jobguard", "T").into_bytes()
  Fs.files["/proc/43/stat"] = stat_line(43, "jobguard", "t").into_bytes()
  expect state_of(ProcessId { pid: 42, start: 500 }) == :paused
  expect state_of(ProcessId { pid: 43, start: 500 }) == :traced
  expect state_of(ProcessId { pid: 42, start: 499 }) is none
  expect state_of(ProcessId { pid: 44, start: 500 }) is none
}

test "only the run's own hold on the lock counts" {
  mark = LockMark { inode: 77, offset: 123 }
  expect shows_lock(fd_info(123, 77), mark)
  for (offset, inode) in [(0, 77), (1234, 77), (123, 177), (123, 771)] {
    expect not shows_lock(fd_info(offset, inode), mark)
  }

  expect not shows_lock("pos:\t123\nino:\t77\n", mark)
}

test "the list leaves out processes that are older, or have gone"
    with Fs, Disk, FileInfo, FileControl = FakeDisk.new() {
  for (path, contents) in [
    ("10/stat", stat_line(10, "old", "S", start: 499)),
    ("11/stat", stat_line(11, "holder", "S")),
    ("11/fdinfo/8", fd_info(123, 77)),
    ("12/stat", stat_line(12, "other", "R")),
    ("13/comm", "gone"),
    ("uptime", "1"),
  ] {
    Fs.files["/proc/{path}"] = contents.into_bytes()
  }

  found = scan(500, LockMark { inode: 77, offset: 123 })
  expect found.map(it => (it.id.pid, it.holds_lock)) == [(11, true), (12, false)]
}

test "a process that forks and exits as it's being listed can't hide its child"
    with Fs, Disk, FileInfo, FileControl = FakeDisk.new() {
  // Each listing shows a parent that has gone by the time that it's looked at.
  for parent in 10..each(11, 14) { Fs.list.answer_next(:ok(["{parent}"])) }
  Fs.files["/proc/20/stat"] = stat_line(20, "child", "S").into_bytes()
  expect scan(500, LockMark { inode: 77, offset: 123 }).map(it => it.id.pid) == [20]
}

test "nor can one that's still there as a zombie"
    with Fs, Disk, FileInfo, FileControl = FakeDisk.new() {
  Fs.list.answer_next(:ok(["10"]))
  Fs.files["/proc/10/stat"] = stat_line(10, "parent", "Z").into_bytes()
  Fs.files["/proc/20/stat"] = stat_line(20, "child", "S").into_bytes()
  expect scan(500, LockMark { inode: 77, offset: 123 }).map(it => (it.id.pid, it.state))
    == [(10, :exited), (20, :active)]
}

test "a process that can't be read isn't taken for gone, unless it's another user's"
    with Fs, Disk, FileInfo, FileControl = FakeDisk.new() {
  Fs.files["/proc/10/stat"] = stat_line(10, "job", "S").into_bytes()
  mark = LockMark { inode: 77, offset: 123 }
  Fs.read.answer_next(:failed(:other))
  expect scan(500, mark) fails io.Error { reason: :other, .. }
  Fs.list.answer_next(:ok(["10"]))
  Fs.list.answer_next(:failed(:other))  // This is the list of its descriptors.
  expect scan(500, mark) fails io.Error { reason: :other, .. }
  Fs.read.answer_next(:failed(:denied))
  expect scan(500, mark).is_empty()
}
