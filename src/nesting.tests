import system { FakeDisk }
import ./fixtures { nightly }
import ./processes { ProcessId }

with Fs, Disk, FileInfo, FileControl = FakeDisk.new()

const trail = Trail {
  boot: "first",
  job: ProcessId { pid: 100, start: 500 },
  mark: LockMark { inode: 1, offset: 1 },
  owns_session_until: 500,
}

fn folder_with_run() -> JobFolder {
  place = nightly()
  place.renew_inner_folder(trail.mark)
  place
}

// A process of this name in the run's session, whose child leads another.
fn with_leader_under(name: Str) -> Family {
  parent = Sighting { id: ProcessId { pid: 110, start: 600 }, name, parent: 100, session: 100 }
  leader = Sighting {
    id: ProcessId { pid: 120, start: 600 },
    name: "sh",
    parent: 110,
    session: 120,
  }

  Family { members: [parent, leader] }
}

fn is_hidden(place: JobFolder, family: Family) -> Bool {
  progress.newest(reports(place, trail, family)) is :hidden(_)
}

test "a job that reports to an unknown file hides the run's silence, even once it has gone" {
  place = folder_with_run()
  folder_path = each("/here/jobs/nightly", "/here/jobs/db", "/here/other/nightly")
  Fs.files["/proc/120/environ"] = "A=1\0JOBGUARD_PROGRESS={folder_path}/progress\0".into_bytes()
  for family in [with_leader_under("sh"), Family {}] {
    expect is_hidden(place, family) == (folder_path != "/here/jobs/nightly")
  }
}

test "the job of another user's guard hides the run's silence, but that user's other processes don't" {
  place = folder_with_run()
  is_guard = each(true, false)
  for file in ["110/environ", "110/maps", "120/environ", "120/maps"] {
    Fs.files["/proc/{file}"] = []
    Fs.denied.push("/proc/{file}")
  }

  expect is_hidden(place, with_leader_under(if is_guard { "jobguard" } else { "sudo" })) == is_guard
}

test "an inner job whose state is missing or damaged hides the run's silence" {
  place = folder_with_run()
  io.save("{place.inner_folder(trail.mark)}/db", "")
  if each(true, false) { Fs.files["jobs/db/state.json"] = copy "?".bytes }
  expect progress.newest(reports(place, trail, Family {})) == :hidden(:unreadable("db"))
}
