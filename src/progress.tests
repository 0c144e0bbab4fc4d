import sim
import system { FakeDisk, FileTime }
import tasks
import server/scenarios { CommandResult, run_command, wait }
import ./fixtures { nightly, on_machine }

// What a job may put in place of its progress file.
type Substitute =
  | read_only_file
  | unreadable_file
  | folder
  | sealed_folder
  | pipe
  | hard_link
  | link
  | broken_link
  | looping_link

const precious: Text = "the job's own data"

fn Substitute.put_at(self, file: Path) {
  io.save("notes", precious)
  io.remove(file)
  match self {
    :read_only_file | :unreadable_file => {
      io.save(file, "page 1\n")
      file_details.chmod(file, if self is :read_only_file { 0o400 } else { 0 })
    }
    :folder | :sealed_folder => {
      io.make_folders("{file}/pages/1")
      if self is :sealed_folder { file_details.chmod("{file}/pages", 0o500) }
    }
    :pipe => file_details.make_pipe(file, 0o600)
    :hard_link => file_details.make_hard_link("notes", file)
    :link => file_details.make_symlink("../../notes", file)
    :broken_link => file_details.make_symlink("no/such/file", file)
    :looping_link => file_details.make_symlink("progress", file)
  }
}

test "a run gets a new, empty file, whatever the last ones left there"
    with Fs, Disk, FileInfo, FileControl = FakeDisk.new() {
  place = nightly()
  substitute = each(Substitute.all)
  for _ in 0..2 {
    substitute.put_at(path(place))
    expect reset(place) == "/here/jobs/nightly/progress"
    expect io.read(path(place)).is_empty()
    io.open_to_write(path(place)).add("page 2")
    expect io.read_text("notes") == precious
  }

  expect io.list_names(place.path()).size == if substitute is :sealed_folder { 3 } else { 1 }
}

fn pass_an_hour() -> Moment {
  _ = tasks.sleep(1h)
  Clock.now()
}

// A file's time lags the clock by up to a tick of 10 ms.
fn is_at(report: Report, moment: Moment) -> Bool {
  report is :seen(at, _) and moment - 10ms <= at < moment + 1s
}

type Change = write | backdate | postdate | move_old_file_in | remove

test "any change is a report, whatever time the job puts on the file"
    with Fs, Disk, FileInfo, FileControl = FakeDisk.new() {
  place = nightly()
  io.save("old", "page 1\n")
  _ = reset(place)
  changed = pass_an_hour()
  match each(Change.all) {
    :write => io.open_to_write(path(place)).add("page 1\n")
    :backdate => set_time(path(place), changed - 24h)
    :postdate => set_time(path(place), changed + 24h)
    :move_old_file_in => io.rename("old", path(place))
    :remove => io.remove(path(place))
  }

  expect is_at(latest(place), changed)
  _ = pass_an_hour()
  expect is_at(latest(place), changed)  // Looking is no report.
}

fn set_time(file: Path, to: Moment) {
  file_details.set_times(file, FileTime.of(to), FileTime.of(to))
}

test "putting something else in the file's place is a report, and a link hides the run's silence"
    with Fs, Disk, FileInfo, FileControl = FakeDisk.new() {
  place = nightly()
  _ = reset(place)
  changed = pass_an_hour()
  substitute = each(Substitute.all)
  substitute.put_at(path(place))
  _ = pass_an_hour()
  if substitute is :link | :broken_link | :looping_link {
    expect latest(place) == :hidden(:link("nightly"))
  } else {
    expect is_at(latest(place), changed)
  }
}

test "the message is the last line that has something on it"
    with Fs, Disk, FileInfo, FileControl = FakeDisk.new() {
  place = nightly()
  io.save(path(place), "page 1\n".repeat(each(0, 1000)) + "page 2\n\n")
  expect latest(place) is :seen(_, "page 2")
}

// What a job may have made of its progress file, at any moment.
type Form = absent | text(Text) | other(Substitute)

// The texts differ in length, and the longer ones aren't read whole.
fn all_forms() -> List<Form> {
  texts: List<Text> = [
    "",
    "row 9\n",
    "row 10000\n",
    "row 1\n".repeat(40) + "row 2\n",
    "row 3\n".repeat(45) + "row 45\n",
  ]
  [Form.absent] + texts.map(text => Form.text(text)) + Substitute.all.map(it => Form.other(it))
}

fn Form.last_line(self) -> Text {
  match self {
    :text(text) => text.lines().last() else ""
    :other(:read_only_file) => "page 1"
    :other(:hard_link) => precious
    else => ""
  }
}

// A text is written over the last one in place, as by `>`.
fn Form.put_in_place_of(self, earlier: Form) {
  on_machine(() => {
    file = path(nightly())
    if earlier is :other(:sealed_folder) and io.exists("{file}/pages") {
      file_details.chmod("{file}/pages", 0o700)
    }

    if self is not :text(_) or earlier is not :text(_) { io.remove_tree(file) }
    match self {
      :absent => {}
      :text(text) => {
        opened = io.open_to_write(file)
        opened.resize(0)
        opened.add(text)
      }
      :other(substitute) => substitute.put_at(file)
    }
  })
}

// Runs a program once for each of its file operations, and makes a change just before that one.
fn at_each_operation(program: fn() -> u8, prepare: fn(), change: fn(), check: fn(CommandResult)) {
  scenarios.run(program, autostart: false, () => {
    var operation = 1
    loop {
      prepare()
      wait(1h)
      (found, changed) =
        sim.pause_at_file_operation(operation, 1m, () => run_command(""), _ => change())
      if changed is none { break }
      check(found)
      operation += 1
    }

    expect operation > 1
  })
}

// Stands in for a guard, and prints whether the last report is new, and what it says.
fn look() -> u8 {
  report = latest(JobFolder("jobs", "nightly")) catch e { return io.report(125, "{e}") }
  match report {
    :seen(at, message) =>
      Console.print("{if Clock.now() - at < 1m { "new" } else { "old" }}: {message}")
    :hidden(_) => Console.print("hidden")
  }

  0
}

// What `look` prints of a file that's still.
fn Form.as_seen(self, age: Str) -> CommandResult {
  is_link = self is :other(:link | :broken_link | :looping_link)
  CommandResult { stdout: if is_link { "hidden\n" } else { "{age}: {@last_line()}\n" } }
}

test "a look finds the old report or the new, however and whenever the file changes"
    with scenarios {
  set_time_limit(120s)
  (earlier, later) = (each(all_forms()), each(all_forms()))
  at_each_operation(
    look,
    prepare: () => earlier.put_in_place_of(later),
    change: () => later.put_in_place_of(earlier),
    check: found => {
      // A change that has been seen is a report, whichever line is quoted.
      expect [
        earlier.as_seen(if earlier is :absent { "new" } else { "old" }),
        earlier.as_seen("new"),
        later.as_seen("new"),
        Form.absent.as_seen("new"),
      ].has(found)
      expect run_command("") == later.as_seen("new")
    },
  )
}

test "a line that's added during a look never leaves it with nothing to quote" with scenarios {
  earlier = Form.text("row 1\n".repeat(each(1, 1000)))
  at_each_operation(
    look,
    prepare: () => earlier.put_in_place_of(:absent),
    change: () => on_machine(() => io.append_lines(path(nightly()), "row 2\n")),
    check: found => {
      expect found.stdout is "old: row 1\n" | "new: row 1\n" | "new: row 2\n"
    },
  )
}

// Stands in for a guard that's starting a run.
fn renew() -> u8 {
  Console.print(reset(JobFolder("jobs", "nightly")) catch e { return io.report(125, "{e}") })
  0
}

test "a run gets its file, however and whenever a daemon changes the last one" with scenarios {
  set_time_limit(120s)
  (earlier, later) = (each(all_forms()), each(all_forms()))
  at_each_operation(
    renew,
    prepare: () => earlier.put_in_place_of(later),
    change: () => later.put_in_place_of(earlier),
    check: found => {
      expect found == CommandResult { stdout: "/here/jobs/nightly/progress\n" }
    },
  )
}
