// Starts the job's process, hands it the lock and waits for it.
import error
import exec
import ./folder { JobLock }

pub type Words = List<Text> where it.size > 0, "needs a command to run"

pub type Exit = exited(Int) | killed(signal: Int)

// The exit code that a shell would report.
pub fn Exit.code(self) -> u8 {
  match self {
    :exited(code) => u8(code)
    :killed(signal) => u8(128 + signal)
  }
}

pub Exit is Shown {
  fn text(self) -> Text {
    match self {
      :exited(code) => "exited with {code}"
      :killed(signal) => "was killed by signal {signal}"
    }
  }
}

// Shell scripts tend to reuse 3 and 9, and a POSIX shell can't close a descriptor above 9.
const lock_descriptor = 8

pub type Job { child: exec.ChildId, pub readonly began: MonotonicTime }

// The job gets a session of its own and outlives the guard, so killing a guard loses no work.
pub fn start(command: Words, take lock: JobLock) -> Job {
  :ok(shared_lock) =
    Exec.from_file(lock.file.handle, 0) else fail error.other("the lock can't be passed down")
  options = exec.Start {
    input: :inherit,
    output: :inherit,
    error: :inherit,
    extra_fds: [shared_lock.id()],
    first_extra_fd: lock_descriptor,
    passes_inherited_fds: true,
    group: :new_session,
    settings: [exec.any_env("JOBGUARD_LOCK_FD", "{lock_descriptor}")],
  }

  began = Clock.monotonic()
  match exec.start_detached(exec.any_program(command[0], command[1..]), options) {
    :started(child) => Job { child, began }
    :not_runnable => fail error.other("the job isn't a program")
    :failed(cause) => fail error.other("the job didn't start: {cause}")
  }
}

pub fn Job.wait(self) -> Exit {
  match exec.wait_for_end(@child) {
    :exited(code) => :exited(code)
    :killed(signal) => :killed(signal)
    :gone | :timed_out => panic("the job is waited for once, with no time limit")
  }
}
