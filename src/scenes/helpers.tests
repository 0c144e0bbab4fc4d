// What the scenario tests do to the job `nightly`, and how they read what became of it.
import json
import unix
import server/scenarios { remove_file, run_command, start_command, wait, write_file }
import ../fixtures { ProcStat, on_machine }
import ../ledger { Entry }
import ../processes { ProcessId, Sighting }
import ./jobs { Jobs }

pub const top_path: Path = "/home/ann/.local/state/jobguard"
pub const folder_path: Path = "{top_path}/nightly"

// Returns each launch's number and outcome, as in "#1 run, #2 skipped".
pub fn outcomes(options: Str = "") -> Text {
  printed = run_command("history nightly {options}")
  expect printed.exit_code == 0
  headings = printed.stdout.lines().filter(line => line.starts_with("#"))
  headings.map(line => line.words().list()).map(words => "{words[0]} {words[2]}").join(", ")
}

// Returns the steps of one launch's story.
pub fn story(number: Int) -> List<Text> {
  lines = run_command("history nightly").stdout.lines().map(line => copy line)
  start = lines.find_where(line => line.starts_with("#{number} ")) else return []
  rest = lines[start + 1..]
  rest[..rest.find_where(line => line.starts_with("#")) else rest.size].map(
    line => copy line.trim()
  )
}

pub fn status() -> Text { run_command("status nightly").stdout.trim() }
pub fn report(message: Str) { write_file("{folder_path}/progress", message) }

// Starts a launch, and lets it make its first decision.
pub fn launch_with(options: Str, seconds: Int = 0) -> scenarios.HostProcess {
  guard = start_command("run nightly {options} -- work {seconds} 0")
  wait(1s)
  guard
}

pub fn saved_entries() -> List<Entry> {
  printed = run_command("history nightly --json").stdout
  printed.lines().map(line => json.decode<Entry>(line) catch e { panic("{e}") })
}

// The numbers of the launches that have run, in the order that they started.
pub fn run_order() -> List<Int> {
  saved_entries().filter_map(entry => (try entry.started, entry.number)).sorted().map(it => it.1)
}

// The numbers of the waiters that `status` lists.
pub fn queued() -> List<Int> {
  status().lines()[1..].map(line => line[1..].cut(' ').0.to_int() else panic("it has a number"))
}

// Suspends a guard between its turns. README.md gives the limit on one that's suspended during one.
pub fn stop_between_turns(guard: scenarios.HostProcess) {
  loop {
    guard.signal(:stop)
    if start_command("history nightly").wait_for_exit(500ms) == 0 { return }
    guard.signal(:cont)
    wait(30ms)
  }
}

// Shows a process in /proc, in a state such as S or T.
pub fn show_state(pid: Int, state: Str) {
  id = on_machine(() => processes.identify(pid))
  stat = ProcStat { pid, state, start: id.start }
  write_file(stat.path(), stat.line())
}

pub fn suspend(guard: scenarios.HostProcess) {
  stop_between_turns(guard)
  show_state(pid_of(guard), "T")
}

pub fn resume(guard: scenarios.HostProcess) {
  remove_file("/proc/{pid_of(guard)}/stat")
  guard.signal(:cont)
}

pub fn displacing(capacity: Int) -> Text {
  "--if-busy wait --max-queue {capacity} --if-full displace"
}

pub const passed_on: List<unix.SignalKind> = [:term, :int, :hup, :quit]

pub const replacing = "run nightly --if-stuck replace -- work 0 0"

// Gives a job a child that no signal reaches. `of` is how many began before that job.
pub fn block_a_child(of: Int = 0) {
  parent = on_machine(() => processes.identify(Jobs.pids()[of]))
  Jobs.set_blocked(Sighting {
    id: ProcessId { pid: 77, start: parent.start },
    name: "cp",
    parent: parent.pid,
    session: parent.pid,
  })
}

// The simulated machine numbers its processes in order.
pub fn pid_of(process: scenarios.HostProcess) -> Int {
  pid = 4_000_000 + process.n
  expect scenarios.process_with_pid(pid).n == process.n
  pid
}
