// The folder that holds all that's known about one job, and the job's lock.
import file_details
import io
import unix
import ./processes { LockMark }

pub type Name = Text where is_name(it), "may only have letters, digits, - and _"

fn is_name(text: Str) -> Bool {
  not text.is_empty() and text.bytes.all(b => b.is_letter() or b.is_digit() or b is '-' | '_')
}

pub type JobFolder { pub readonly top: Path, pub readonly name: Name }

pub fn JobFolder.new(top: Path, name: Name) -> JobFolder { JobFolder { top, name } }

pub fn JobFolder.path(self) -> Path { "{@top}/{@name}" }

// The folder is private because anyone who can read a lock file can hold the lock.
pub fn JobFolder.create(self) { io.make_private_folders(@path()) }

// A guard that was killed as it made the folders above this one may have left them unsynced, and a
// power cut would then take the history with them. They're outside this program's limits, so this
// syncs their whole file system. On a disk that can't do that, it syncs as far up as it may.
pub fn JobFolder.sync_folders_above(self) {
  opened = io.Folder.open_to_edit(@path())
  if FileControl.sync_filesystem(opened.handle) is not :done { io.make_folders(@top) }
}

// Where the guards that are inside one run make themselves known.
pub fn JobFolder.inner_folder(self, run: LockMark) -> Path { "{@path()}/inner.{run.offset}" }

// This file shows that a job has run inside that run, and its reports can't be seen from here.
pub fn JobFolder.hidden_flag(self, run: LockMark) -> Path { "{@inner_folder(run)}/.hidden" }

// The same path, as it works from any folder.
pub fn JobFolder.real_hidden_flag(self, run: LockMark) -> Text {
  "{io.real_path(@inner_folder(run))}/.hidden"
}

// The jobs whose latest runs have marks with these offsets.
pub fn jobs_with_runs(top: Path, offsets: [Int]) -> List<Name> {
  names = io.list_names(top) catch io.Error { reason: :denied, .. } { [] }
  names.filter_map(name => Name.of(name)).filter(name => offsets.any(offset => {
    io.exists("{top}/{name}/inner.{offset}") catch io.Error { reason: :denied, .. } { false }
  }))
}

// Says if a name in the job's folder is some run's inner folder, and not something of the user's.
// Guards put only empty files there.
pub fn JobFolder.is_inner_folder(self, name: Str) -> Bool {
  offset = name.strip_prefix("inner.")?.parse_digits(10) else return false
  path: Path = "{@path()}/{name}"
  if name != "inner.{offset}" or file_details.metadata(path, follow: false)?.kind != :folder {
    return false
  }

  entries = io.list(path) catch io.Error { reason: :denied | :missing, .. } { return false }
  entries.all(entry => entry.stat.kind is :file and entry.stat.size == 0)
}

// An earlier run's folder is never read again, so one that resists removal may stay.
pub fn JobFolder.renew_inner_folder(self, run: LockMark) {
  for name in io.list_names(@path()).filter(entry => @is_inner_folder(entry)) {
    io.remove_tree("{@path()}/{name}", durable: false) catch io.Error {
      reason: :denied | :busy | :not_empty,
      ..,
    } {}
  }

  io.make_folders(@inner_folder(run), durable: false)
}

// The job's lock. It lasts until every process that shares this open file has closed it.
pub type JobLock { pub readonly file: io.File }

// Returns none if the lock is busy. The short wait is for a holder that's in the middle of exiting.
pub fn JobFolder.try_lock(self) -> JobLock? {
  file = io.open_to_write("{@path()}/lock", durable: false)
  file.lock(100ms) catch io.Error { reason: :busy, .. } { return none }
  JobLock { file }
}
