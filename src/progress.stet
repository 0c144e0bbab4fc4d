// The progress file. A job reports by changing it in any way, as with touch or echo.
import file_details
import io
import ./diagnosis { Obstacle }
import ./folder { JobFolder }

pub type Report = seen(at: Moment, message: Text) | hidden(Obstacle)

const message_bytes = 200

fn path(place: JobFolder) -> Path { "{place.path()}/progress" }

// Makes an empty file for a new run, and returns a path that works from any folder. The last run
// may have left anything under that name, such as a link or a folder, and none of it may lock the
// job.
pub fn reset(place: JobFolder) -> Text {
  // Nothing that a daemon does to the file meanwhile makes this fail. Only a folder that can't be
  // found, or won't let a name be changed or added, can.
  claim if fails {
    io.real_path(place.path()) failed _
      or any io.rename failed problem { problem.reason is not :missing }
      or any io.create_new failed problem { problem.reason is not :exists }
  }

  io.remove_tree(path(place), durable: false) catch _ {
    aside: Path = "{place.path()}/progress.{Random.below(1 << 30)}"
    io.rename(path(place), aside, durable: false) catch io.Error { reason: :missing, .. } {}
  }

  // If a daemon gets there first, that's just as if it had changed the new file.
  _ = create_if_missing(place)
  "{io.real_path(place.path())}/progress"
}

// Returns none if a job has just put something there, which this neither opens nor follows.
fn create_if_missing(place: JobFolder) -> io.File? {
  io.create_new(path(place), replacing: none) catch io.Error { reason: :exists, .. } { none }
}

// The time is the file's ctime, which `cp -p` and `touch -d` can't put back. `mapped` has the
// inodes that the run can write through its memory, which may leave that time as it was.
pub fn latest(place: JobFolder, mapped: [Int] = []) -> Report {
  claim if succeeds and last file_details.metadata returned some(found) {
    match result {
      :seen(at, _) =>
        found.kind is not :link and not mapped.has(found.inode) and at == found.changed.moment()
      :hidden(_) => found.kind is :link or mapped.has(found.inode)
    }
  }

  // Nothing that a job does to the file makes this fail. Only a folder or a disk that won't give a
  // name's details, or take a new file, can.
  claim if fails {
    file_details.metadata failed _
      or file_details.metadata_of failed _
      or any io.create_new failed problem { problem.reason is not :exists }
  }

  // The time is read last, so whatever is quoted has counted as a report.
  message = last_line(place)

  // A job that removes the file may be about to write a new one, so that counts as a report.
  details = file_details.metadata(path(place), follow: false) else {
    created = create_if_missing(place) else return :seen(Clock.now(), "")
    return :seen(file_details.metadata_of(created).changed.moment(), "")
  }

  // A link may lead where the guard can't look, and the job may be writing there right now.
  if details.kind is :link { return :hidden(:link(place.name)) }
  if mapped.has(details.inode) { return :hidden(:mapped(place.name)) }
  :seen(details.changed.moment(), message)
}

// One that's hidden may be the newest of all.
pub fn newest(reports: [Report]) -> Report {
  require not reports.is_empty()
  claim reports.has(result)
  claim if result is :seen(newest_time, _) {
    every report in reports { report is :seen(at, _) and at <= newest_time }
  }

  var best = 0
  for index, report in reports {
    :seen(time, _) = report else return report
    if not (reports[best] is :seen(best_time, _) and best_time >= time) { best = index }
  }

  reports[best]
}

// This is only quoted, so a run is judged without it if it can't be read. A job can cause almost
// any failure here, by putting something else in the file's place.
fn last_line(place: JobFolder) -> Text {
  tail = read_tail(io.Folder.open_to_read(place.path()).open("progress")) catch _ { none }
  tail?.utf8_lossy().trim().lines().last() else ""
}

// Returns none if the job rewrites the file meanwhile, so that no scrap of a line is quoted. The
// buffer has room for lines that it adds.
fn read_tail(file: io.File) -> List<u8>? {
  start = max(file.size() - message_bytes, 0)
  var buffer = [u8(0); 8192]
  rest = buffer[..file.read_at(start, edit buffer)]
  has_whole_tail = rest.size < buffer.size and (start == 0 or rest.size >= message_bytes)

  // One read may take several system calls, and so join the parts of two texts.
  if not has_whole_tail or file.read_exact(start, rest.size) != rest { return none }
  copy rest.last_items(message_bytes)
}
