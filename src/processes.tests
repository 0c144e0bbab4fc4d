import system { FakeDisk }

fn stat_line(pid: Int, name: Str, state: Str, threads: Int = 1, start: Int = 500) -> Text {
  "{pid} ({name}) {state} 7 8 9 0 -1 4194304 245 117 1 1 0 0 0 0 20 0 {threads} 0 {start} 2654208 386\n"
}

fn fd_info(offset: Int, inode: Int) -> Text {
  "pos:\t{offset}\nflags:\t0100002\nlock:\t1: FLOCK  ADVISORY  WRITE 2630 fe:00:{inode} 0 EOF\n"
}

test "a process can't disguise itself by its name" (name: Text) {
  for tricky in [name, "{name}) Z 1 1 1 ({name}"] {
    expect parse_stat(stat_line(42, tricky, "S"))
      == Sighting { id: ProcessId { pid: 42, start: 500 }, name: tricky, parent: 7, session: 9 }
  }
}

test "a zombie has exited only if all its threads have" {
  expect parse_stat(stat_line(42, "sh", "Z"))?.state == :exited
  expect parse_stat(stat_line(42, "sh", "Z", threads: 2))?.state == :active
  expect parse_stat(stat_line(42, "sh", "T"))?.state == :paused
}

test "only the run's own hold on the lock counts" {
  mark = LockMark { inode: 77, offset: 123 }
  expect shows_lock(fd_info(123, 77), mark)
  for (offset, inode) in [(0, 77), (1234, 77), (123, 177), (123, 771)] {
    expect not shows_lock(fd_info(offset, inode), mark)
  }

  expect not shows_lock("pos:\t123\nino:\t77\n", mark)
}

test "the list leaves out processes that are older, or have gone"
    with Fs, Disk, FileInfo, FileControl = FakeDisk.new() {
  for (path, contents) in [
    ("10/stat", stat_line(10, "old", "S", start: 499)),
    ("11/stat", stat_line(11, "holder", "S")),
    ("11/fdinfo/8", fd_info(123, 77)),
    ("12/stat", stat_line(12, "other", "R")),
    ("13/comm", "gone"),
    ("uptime", "1"),
  ] {
    Fs.files["/proc/{path}"] = contents.into_bytes()
  }

  found = scan(500, LockMark { inode: 77, offset: 123 })
  expect found.map(it => (it.id.pid, it.holds_lock)) == [(11, true), (12, false)]
}
