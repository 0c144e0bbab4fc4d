// The machine's processes, as /proc shows them.
import error
import io
import json { Json }
import system
import unix

// Names one process, even after its pid has been reused. `start` is in clock ticks since boot.
pub data ProcessId { pid: Int, start: Int }
pub ProcessId is Json

// Half of Linux's default range of pids. One tick is too short to use that many.
const widest_pid_gap = 16_384

// Within a tick, the pids give the order, though they may have wrapped around.
pub fn ProcessId.is_older(self, other: ProcessId) -> Bool {
  if @start != other.start { return @start < other.start }
  if (@pid - other.pid).abs() < widest_pid_gap { @pid < other.pid } else { @pid > other.pid }
}

// A process that's traced has been stopped by a debugger, or for a moment by strace.
pub type State = active | paused | traced | exited

pub data Sighting {
  id: ProcessId,
  name: Text,
  parent: Int,
  session: Int,
  state: State = :active,
  holds_lock: Bool = false,
}

// Identifies one run's hold on a lock file. The guard leaves the open file at a random offset,
// which every copy of the descriptor shares and /proc shows. The inode alone wouldn't tell the
// run's hold from a later one, such as an administrator's flock(1).
pub data LockMark { inode: Int, offset: Int }
pub LockMark is Json

// Differs after each reboot, when process IDs and start times begin again.
pub fn boot_id() -> Text { io.read_text("/proc/sys/kernel/random/boot_id").trim() }

pub fn identify(pid: Int) -> ProcessId {
  :ok(info) = Machine.process(pid) else fail error.other("process {pid} can't be found")
  ProcessId { pid, start: info.start_time else fail error.other("process {pid} has no start time") }
}

// Returns none if the process has gone or is out of sight, as it is in another container.
pub fn state_of(id: ProcessId) -> State? {
  sighting = try read_stat(id.pid)
  if sighting.id == id { sighting.state } else { none }
}

// How a process ended, as wait(2) would give it, if it's a zombie and /proc shows that.
pub fn wait_status(id: ProcessId) -> Int? {
  stat = try read_if_visible("/proc/{id.pid}/stat")
  sighting = try parse_stat(stat)
  if sighting.id != id or sighting.state is not :exited { return none }

  // Where the status is withheld, as another user's is, it reads 0. So does the field wchan, which
  // is otherwise 1 for a zombie since Linux 5.16.
  fields = (try stat.cut_last(')').1).words().list()
  status = try fields.get(49)?.to_int()
  if status == 0 and fields[32] == "0" { none } else { status }
}

// The variables that a process was started with, each as NAME=VALUE.
pub fn environment(pid: Int) -> List<Text> {
  io.read("/proc/{pid}/environ").split(0).map(entry => system.decode_file_name(entry))
}

// The inodes of the files that a process can change through its memory. Their devices are left out,
// since on btrfs or an overlay, /proc gives another than stat does.
pub fn inodes_mapped_for_writing(pid: Int) -> List<Int> {
  maps = read_if_visible("/proc/{pid}/maps") else return []
  maps.lines().filter_map(line => {
    access = try line.words().get(1)
    if access.has('w') and access.has('s') { line.words().get(4)?.to_int() } else { none }
  })
}

// This process, its visible ancestors, and the leaders of their sessions.
pub fn lineage() -> Set<Int> {
  var ancestors = Set<Int>(), leaders = Set<Int>(), pid = Process.pid()
  while ancestors.add(pid) and read_stat(pid) is some(process) {
    leaders.add(process.session)
    pid = process.parent
  }

  ancestors.union(leaders)
}

// Lists the visible processes that started at `since` or later.
pub fn list(since: Int, mark: LockMark) -> List<Sighting> {
  match ProcessTable.read(since, mark) {
    :listed(found) => found
    :unreadable(why) => fail error.other("the processes can't be listed: {why}")
    :timed_out | :canceled | :malformed => fail error.other("listing the processes was cut short")
  }
}

pub port ProcessTable {
  read(since: Int, mark: LockMark) readonly within forever
    -> listed(List<Sighting>) | unreadable(Text)
}

type ProcFolder {}

default ProcessTable = ProcFolder {}

ProcFolder is ProcessTable {
  fn read(self, since: Int, mark: LockMark) -> ProcessTable.read {
    :listed(scan(since, mark) catch e { return :unreadable("{e}") })
  }
}

// A process may fork and exit between the listing and our look at it, which would hide its child.
// So this lists again until it has seen every new process alive.
fn scan(since: Int, mark: LockMark) -> List<Sighting> {
  var found = List<Sighting>(), seen = Set<Int>()
  loop {
    var is_complete = true
    for pid in io.list_names("/proc").filter_map(name => name.to_int()) {
      if not seen.add(pid) { continue }
      sighting = look_at(pid, since, mark)
      if sighting is none or sighting?.state == :exited { is_complete = false }
      if sighting is some(process) and process.id.start >= since { found.push(process) }
    }

    if is_complete { return found }
  }
}

// Only a process that's young enough to have inherited the lock has its descriptors searched.
pub fn look_at(pid: Int, since: Int, mark: LockMark) -> Sighting? {
  sighting = try read_stat(pid)
  if sighting.id.start < since { return sighting }

  descriptors = io.list_names("/proc/{pid}/fdinfo") catch e {
    if is_out_of_sight(e) { [] } else { fail e }
  }

  for descriptor in descriptors {
    if read_if_visible("/proc/{pid}/fdinfo/{descriptor}") is some(info) and shows_lock(info, mark) {
      return Sighting { ..sighting, holds_lock: true }
    }
  }

  sighting
}

fn read_stat(pid: Int) -> Sighting? {
  stat = try read_if_visible("/proc/{pid}/stat")
  parse_stat(stat) else fail error.other("/proc/{pid}/stat isn't in the usual form")
}

fn read_if_visible(path: Path) -> Text? {
  contents = io.read(path) catch e {
    if is_out_of_sight(e) { return none } else { fail e }
  }

  contents.utf8_lossy()
}

// The process has gone, or is another user's. One that goes during a read gives ESRCH.
pub fn is_out_of_sight(failure: io.Error) -> Bool {
  failure.reason is :missing | :denied or FileInfo.take_cause(failure.reason)?.name() == "ESRCH"
}

// Reads /proc/PID/stat. The name is in parentheses, and may itself have spaces and parentheses.
fn parse_stat(stat: Str) -> Sighting? {
  (pid, some(rest)) = stat.cut_text(" (") else return none
  (name, some(tail)) = rest.cut_last(')') else return none
  fields = tail.words().list()
  if fields.size < 20 { return none }

  // A process whose first thread has exited shows as a zombie while its other threads run on.
  threads = try fields[17].to_int()
  state: State = match fields[0] {
    "Z" | "X" if threads <= 1 => :exited
    "T" => :paused
    "t" => :traced
    else => :active
  }

  Sighting {
    id: ProcessId { pid: try pid.to_int(), start: try fields[19].to_int() },
    name,
    parent: try fields[1].to_int(),
    session: try fields[3].to_int(),
    state,
  }
}

// Reads /proc/PID/fdinfo/N, which lists a lock only for the open file that holds it.
fn shows_lock(info: Str, mark: LockMark) -> Bool {
  lines = info.lines()
  lines.has("pos:\t{mark.offset}")
    and lines.any(line => line.starts_with("lock:") and line.contains(":{mark.inode} "))
}
