// The progress file. A job reports by changing it in any way, as with touch or echo.
import file_details
import io
import ./diagnosis { Obstacle }
import ./folder { JobFolder }

pub type Report = seen(at: Moment, message: Text) | hidden(Obstacle)

const message_bytes = 200

fn path(place: JobFolder) -> Path { "{place.path()}/progress" }

// Makes an empty file for a new run, and returns a path that works from any folder. The last run
// may have left anything under that name, such as a link or a folder, and none of it may lock the
// job.
pub fn reset(place: JobFolder) -> Text {
  io.remove_tree(path(place), durable: false) catch io.Error { reason: :denied | :busy, .. } {
    io.rename(path(place), "{place.path()}/progress.{Random.below(1 << 30)}", durable: false)
  }

  io.save(path(place), "", durable: false)
  io.real_path(path(place))
}

// The time is the file's ctime, which `cp -p` and `touch -d` can't put back. `mapped` has the
// inodes that the run can write through its memory, which may leave that time as it was.
pub fn latest(place: JobFolder, mapped: [Int] = []) -> Report {
  claim if succeeds and last file_details.metadata returned some(found) {
    match result {
      :seen(at, _) =>
        found.kind is not :link and not mapped.has(found.inode) and at == found.changed.moment()
      :hidden(_) => found.kind is :link or mapped.has(found.inode)
    }
  }

  // Nothing that a job does to the file makes this fail. Only a folder or a disk that won't give a
  // name's details, or take a new file, can.
  claim if fails {
    file_details.metadata failed _
      or file_details.metadata_of failed _
      or any io.create_new failed problem { problem.reason is not :exists }
  }

  // A job that removes the file may be about to write a new one, so that counts as a report.
  details = file_details.metadata(path(place), follow: false)
    else file_details.metadata_of(io.open_to_write(path(place), durable: false))

  // A link may lead where the guard can't look, and the job may be writing there right now.
  if details.kind is :link { return :hidden(:link(place.name)) }
  if mapped.has(details.inode) { return :hidden(:mapped(place.name)) }
  :seen(details.changed.moment(), last_line(place))
}

// One that's hidden may be the newest of all.
pub fn newest(reports: [Report]) -> Report {
  require not reports.is_empty()
  claim reports.has(result)
  claim if result is :seen(newest_time, _) {
    every report in reports { report is :seen(at, _) and at <= newest_time }
  }

  var best = 0
  for index, report in reports {
    :seen(time, _) = report else return report
    if not (reports[best] is :seen(best_time, _) and best_time >= time) { best = index }
  }

  reports[best]
}

// This is only quoted, so a run is judged without it if the job has made it unreadable.
fn last_line(place: JobFolder) -> Text {
  file = file_details.open_regular_file(path(place)) catch e {
    if e.reason is :missing | :denied | :is_folder | :not_file { return "" } else { fail e }
  }

  var tail = List<u8>()
  file.read_with(
    at: max(file.size() - message_bytes, 0),
    max_bytes: message_bytes,
    piece => tail.extend(piece),
  )
  tail.utf8_lossy().trim().lines().last() else ""
}
