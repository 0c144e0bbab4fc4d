// Starts the job's process, hands it the lock and waits for it.
import error
import exec
import io
import sockets { SignalQueue }
import system
import tasks
import ./descriptors
import ./family { Trail }
import ./folder { JobFolder, JobLock }
import ./nesting { Replacement }
import ./processes { LockMark }
import ./progress

pub type Words = List<Text> where it.size > 0, "needs a command to run"

pub type Exit = exited(Int) | killed(signal: Int)

// The exit code that a shell would report.
pub fn Exit.code(self) -> u8 {
  match self {
    :exited(code) => u8(code)
    :killed(signal) => u8(128 + signal)
  }
}

pub Exit is Shown {
  fn text(self) -> Text {
    match self {
      :exited(code) => "exited with {code}"
      :killed(signal) => "was killed by signal {signal}"
    }
  }
}

pub fn command_of(words: Words) -> Command { exec.any_program(words[0], words[1..]) }

// The exit code that a shell gives for a command that it can't run.
pub fn exit_code_for(cause: system.FsError) -> u8 {
  if cause is :missing { 127 } else { 126 }
}

// Returns why the command can't be run, if that can be told without trying.
pub fn why_not_runnable(words: Words) -> system.FsError? {
  exec.check_exists(command_of(words)) catch cause { return cause }
  none
}

// `around` has the jobs whose runs it's inside.
pub type Job {
  child: exec.ChildId,
  around: List<JobFolder>,
  pub readonly began: MonotonicTime,
  pub readonly trail: Trail,
}

// Starts the job's process, which waits at the gate until its trail is on record. It gets a session
// of its own and outlives the guard, so killing a guard loses no work. The guard keeps no copy of
// the lock, so whoever holds it afterward is the job's.
pub fn start(
  place: JobFolder,
  command: Words,
  take lock: JobLock,
  take around: List<JobFolder>,
) -> Job {
  boot = processes.boot_id()
  mark = LockMark { inode: lock.file.stat().inode, offset: 1 + Random.below(1 << 30) }
  :ok(shared_lock) = Exec.from_file(lock.file.handle, mark.offset)
    else fail error.other("the lock can't be passed down")
  place.renew_inner_folder(mark)
  settings = [
    exec.any_env("JOBGUARD_PROGRESS", progress.reset(place)),
    exec.any_env("JOBGUARD_HIDDEN", place.real_hidden_flag(mark)),
  ]

  gate: List<Text> = ["--dir={exec.path_argument(place.top)}", "gate", "--", place.name]
  began = Clock.monotonic()
  child = descriptors.start(gate + command, shared_lock, settings)

  id = processes.identify(Exec.pid(child))
  Job { child, around, began, trail: Trail { boot, job: id, mark, owns_session_until: id.start } }
}

// Waits for the job, and meanwhile passes the guard's signals on to its process group. Also returns
// whether the guard got any, even too late to pass on.
pub fn Job.wait(self, signals: SignalQueue) -> (Exit, Bool) {
  var was_signaled = false, heard_from = Set<Replacement>()
  loop {
    (end, received) = tasks.race(() => exec.wait_for_end(@child), () => signals.next())
    if received is not none { was_signaled = true }
    match end {
      :exited(code) => return (:exited(code), was_signaled)
      :killed(signal) => return (:killed(signal), was_signaled)
      :gone => panic("the job is waited for only until it ends")
      :timed_out => {}
    }

    some(signal) = received else continue
    is_shared = signal is :term and @shares_sigterm(edit heard_from)
    if not is_shared and Exec.signal(@child, signal, true) is :failed(cause) {
      io.print_error("jobguard: can't pass a signal on to the job: {cause}")
    }

    // No other try can follow now. A failure here mustn't leave the job without its guard.
    descriptors.let_go() catch e {
      io.print_error("jobguard: can't close its copies of the job's descriptors: {e}")
    }
  }
}

// Replacing a run sends one SIGTERM to a guard inside it, and one to that guard's job. A second
// would cut the job's cleanup short. Any further one that the guard gets is someone else's.
fn Job.shares_sigterm(self, edit heard_from: Set<Replacement>) -> Bool {
  replacements = nesting.replacements_of(@trail.job, @around) catch e {
    io.print_error("jobguard: can't tell whether the job is being replaced: {e}")
    return false
  }

  heard_from.add(replacements.first_where(it => not heard_from.has(it)) else return false)
}
