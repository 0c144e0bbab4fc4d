// Tells a job's folder from one of the user's, before a guard changes anything in it.
import file_details
import io
import ./archive
import ./folder { JobFolder }
import ./presence
import ./store

pub data NotJobFolder { path: Text }

pub NotJobFolder is Shown {
  fn text(self) -> LogLine {
    "{@path} isn't a job's folder: it has files, but none of a guard's"
  }
}

// Fails unless the folder is empty, or a guard has used it.
pub fn require_job_folder(place: JobFolder) {
  names = io.list_names(place.path())
  if not names.is_empty() and not names.any(name => is_guards_work(place, name)) {
    fail NotJobFolder { path: place.path().display() }
  }
}

// The user's files may have the same names, so this goes by what's in them too.
fn is_guards_work(place: JobFolder, name: Str) -> Bool {
  if name is not "guards" | "state.json" | "history.jsonl" {
    return place.is_inner_folder(name) and io.exists("{place.path()}/lock")
  }

  path: Path = "{place.path()}/{name}"
  if file_details.metadata(path, follow: false)?.kind != :file { return false }
  file = io.open(path) catch io.Error { reason: :denied | :missing, .. } { return false }
  match name {
    "guards" => presence.is_guards_file(file)
    "state.json" => store.glance(place) is not none
    else => archive.starts_with_entry(file)
  }
}
