// The file `guards`, through which a job's guards see which of them are alive, and tell one that it
// has been displaced.
import io
import ./folder { JobFolder }
import ./store { Turn }

// This is the first file that a job's folder gets, and no power cut may keep a later one without
// it.
fn open_guards(place: JobFolder) -> io.File {
  path: Path = "{place.path()}/guards"
  io.open_to_write(path, durable: not io.exists(path))
}

// Shows that a launch's guard is alive, until it's dropped. It's a lock on the byte of the file
// that has the launch's number. Unlike a process ID, that can't outlast the guard.
pub type Presence { guards: io.File }

pub fn show(turn: Turn, number: Int) -> Presence {
  guards = open_guards(turn.place)
  if Disk.lock(guards.handle, number, 1, :shared) is :failed(cause) { fail guards.error(cause) }
  Presence { guards }
}

// The open launches whose guards have died.
pub fn orphans(turn: Turn) -> List<Int> {
  guards = open_guards(turn.place)
  turn.state.ledger.open.keys().filter(number => not is_present(guards, number))
}

fn is_present(guards: io.File, number: Int) -> Bool {
  match Disk.lock(guards.handle, number, 1, :exclusive) {
    :done => false
    :failed(:busy) => true
    :failed(cause) => fail guards.error(cause)
  }
}

// Says if another launch's guard is alive. Unlike `is_present`, it takes no lock, which a guard in
// its turn could mistake for a presence.
pub fn Presence.sees(self, number: Int) -> Bool {
  match Disk.is_locked(@guards.handle, number, 1) {
    :locked => true
    :unlocked => false
    :failed(cause) => fail @guards.error(cause)
  }
}

// A guard that's displaced learns of it from a notice in the file, where each launch has 8 bytes
// for its displacer's number. A notice is written before the commit, so it's only true if the
// launch is no longer open. It needs no sync, since it's no use once that guard has gone.
const notice_bytes = 8

pub fn Presence.post_notice(self, number: Int, displacer: Int) {
  @guards.write_at(number * notice_bytes, u64(displacer).le_bytes())
}

pub fn Presence.notice(self, number: Int) -> Int? {
  displacer = try @guards.read_exact(number * notice_bytes, notice_bytes)?.le64(0)
  if displacer == 0 { none } else { Int.of(displacer) }
}

pub fn Presence.clear_notice(self, number: Int) {
  if @notice(number) is not none { @post_notice(number, 0) }
}

// Says if guards could have written a file. No launch has the number 0, so its notice is blank.
pub fn is_guards_file(file: io.File) -> Bool {
  file.size() == 0 or file.read_exact(0, notice_bytes)?.le64(0) == 0
}
