import system { FakeDisk, FileTime }
import tasks

with Fs, Disk, FileInfo, FileControl = FakeDisk.new()

fn nightly() -> JobFolder {
  place = JobFolder("jobs", "nightly")
  place.create()
  place
}

// What a job may put in place of its progress file.
type Substitute =
  | read_only_file
  | unreadable_file
  | folder
  | sealed_folder
  | pipe
  | hard_link
  | link
  | broken_link
  | looping_link

const precious: Text = "the job's own data"

fn Substitute.put_at(self, file: Path) {
  io.save("data", precious)
  io.remove(file)
  match self {
    :read_only_file | :unreadable_file => {
      io.save(file, "page 1\n")
      file_details.chmod(file, if self is :read_only_file { 0o400 } else { 0 })
    }
    :folder | :sealed_folder => {
      io.make_folders("{file}/pages/1")
      if self is :sealed_folder { file_details.chmod("{file}/pages", 0o500) }
    }
    :pipe => file_details.make_pipe(file, 0o600)
    :hard_link => file_details.make_hard_link("data", file)
    :link => file_details.make_symlink("../../data", file)
    :broken_link => file_details.make_symlink("no/such/file", file)
    :looping_link => file_details.make_symlink("progress", file)
  }
}

test "a run gets a new, empty file, whatever the last ones left there" {
  place = nightly()
  substitute = each(Substitute.all)
  for _ in 0..2 {
    substitute.put_at(path(place))
    expect reset(place) == "/here/jobs/nightly/progress"
    expect io.read(path(place)).is_empty()
    io.open_to_write(path(place)).add("page 2")
    expect io.read_text("data") == precious
  }

  expect io.list_names(place.path()).size == if substitute is :sealed_folder { 3 } else { 1 }
}

fn pass_an_hour() -> Moment {
  _ = tasks.sleep(1h)
  Clock.now()
}

// A file's time lags the clock by up to a tick of 10 ms.
fn is_at(report: Report, moment: Moment) -> Bool {
  report is :seen(at, _) and moment - 10ms <= at < moment + 1s
}

type Change = write | backdate | postdate | move_old_file_in | remove

test "any change is a report, whatever time the job puts on the file" {
  place = nightly()
  io.save("old", "page 1\n")
  _ = reset(place)
  changed = pass_an_hour()
  match each(Change.all) {
    :write => io.open_to_write(path(place)).add("page 1\n")
    :backdate => set_time(path(place), changed - 24h)
    :postdate => set_time(path(place), changed + 24h)
    :move_old_file_in => io.rename("old", path(place))
    :remove => io.remove(path(place))
  }

  expect is_at(latest(place), changed)
  _ = pass_an_hour()
  expect is_at(latest(place), changed)  // Looking is no report.
}

fn set_time(file: Path, to: Moment) {
  file_details.set_times(file, FileTime.of(to), FileTime.of(to))
}

test "putting something else there is a report, and a link keeps the run from falling silent" {
  place = nightly()
  _ = reset(place)
  changed = pass_an_hour()
  substitute = each(Substitute.all)
  substitute.put_at(path(place))
  _ = pass_an_hour()
  if substitute is :link | :broken_link | :looping_link {
    expect latest(place) == :hidden(:link("nightly"))
  } else {
    expect is_at(latest(place), changed)
  }
}

test "the message is the last line that has something on it" {
  place = nightly()
  io.save(path(place), "page 1\n".repeat(each(0, 1000)) + "page 2\n\n")
  expect latest(place) is :seen(_, "page 2")
}
