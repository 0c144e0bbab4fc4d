// One launch, from its arrival to its end.
import cli
import error
import io
import printf
import ./folder { JobFolder, JobLock }
import ./holder { Holder }
import ./job { Job }
import ./ledger { Closing, Ending }
import ./store { Presence, Run, Turn }
import ./timing
import ./wording

// EX_TEMPFAIL: the job didn't run, and a later launch may.
const not_run_code: u8 = 75

pub type Silence = Duration
  where it >= 1s and it == it.round_down(1ms), "has to be 1s or more, in whole milliseconds"

pub data Options {
  // how long this run may go without reporting progress (default: learned from past runs)
  silence: Silence?,
}

pub Options is cli.Cli { silence as "--silence TIME" }

pub data Request { place: JobFolder, command: job.Words, options: Options }

type Guard { request: Request, number: Int, presence: Presence }

// Returns the guard's exit code.
pub fn run(request: Request) -> u8 {
  guard = Guard.arrive(request)
  guard.carry_out() catch e {
    guard.record_failure("{e}")
    fail e
  }
}

// The arrival is saved first, so that the launch is in the history whatever happens next.
fn Guard.arrive(request: Request) -> Guard {
  request.place.create()
  var turn = store.take_turn(request.place)
  number = turn.ledger.arrive(Clock.now(), request.command)
  presence = turn.show_presence(number)
  turn.commit()
  Guard { request, number, presence }
}

fn Guard.carry_out(self) -> u8 {
  if job.why_not_runnable(@request.command) is some(cause) {
    @give_up(:cut_short, "can't run {@request.command[0]}: {cause}")
    return job.exit_code_for(cause)
  }

  match @try_start() {
    :started(running) => @supervise(running)
    :busy(found) => {
      @give_up(:skipped, "skipped, as {wording.describe(found)}")
      not_run_code
    }
  }
}

type Attempt = started(Job) | busy(Holder)

fn Guard.try_start(self) -> Attempt {
  var turn = store.take_turn(@request.place)
  match take holder.examine(@request.place, turn) {
    :free(lock) => :started(@start(edit turn, lock))
    :busy(found) => :busy(found)
  }
}

fn Guard.start(self, edit turn: Turn, take lock: JobLock) -> Job {
  if not turn.ledger.open.has(@number) { fail error.other("the launch is no longer on record") }
  running = job.start(@request.place, @request.command, lock)
  turn.ledger.start(@number, Clock.now())
  turn.ledger.note(@number, "started, as no other run was going")
  turn.latest_run = Run {
    launch: @number,
    trail: running.trail,
    started: timing.now(),
    allowed_silence: @request.options.silence,
  }

  turn.commit()
  running
}

fn Guard.supervise(self, running: Job) -> u8 {
  exit = running.wait()
  run_time = (Clock.monotonic() - running.began).round_down(1ms)

  // The session was the job's until a moment ago, so its suspects are no strangers.
  family = running.trail.survey()
  leftovers = family.members + family.suspects
  var step = "{exit} after {wording.duration(run_time)}"
  if not leftovers.is_empty() { step.add(", and left behind {wording.names(leftovers)}") }

  var turn = store.take_turn(@request.place)
  turn.ledger.close(@number, :ended(Ending { exit_code: exit.code(), run_time }), step)
  if exit is :exited(0) { turn.past_runs.add(run_time) }
  if edit turn.latest_run is some(latest) and latest.launch == @number {
    latest.trail.claim_session(leftovers)
    if leftovers.is_empty() { turn.latest_run = none }
  }

  turn.commit()
  exit.code()
}

fn Guard.give_up(self, closing: Closing, step: Str) {
  @close(closing, step)
  @tell(step)
}

// If this can't be saved either, the next turn finds that the guard is gone, and closes the launch.
fn Guard.record_failure(self, problem: Str) {
  @close(:cut_short, "its guard failed: {problem}") catch _ {}
}

fn Guard.close(self, closing: Closing, step: Str) {
  var turn = store.take_turn(@request.place)
  turn.ledger.close(@number, closing, step)
  turn.commit()
}

fn Guard.tell(self, message: Str) {
  io.print_error(
    "jobguard: {@request.place.name} #{@number}: {printf.replace_control_chars(message)}"
  )
}
