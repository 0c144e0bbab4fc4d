// One launch, from its arrival to its end.
import io
import ./folder { JobFolder }
import ./job { Job }
import ./ledger { Closing, Ending }
import ./store { Presence, Turn }
import ./wording

// EX_TEMPFAIL: the job didn't run, and a later launch may.
const not_run_code: u8 = 75

pub data Request { place: JobFolder, command: job.Words }

type Guard { request: Request, number: Int, presence: Presence }

// Returns the guard's exit code.
pub fn run(request: Request) -> u8 {
  guard = Guard.arrive(request)
  guard.carry_out() catch e {
    guard.record_failure("{e}")
    fail e
  }
}

// The arrival is saved first, so that the launch is in the history whatever happens next.
fn Guard.arrive(request: Request) -> Guard {
  request.place.create()
  var turn = store.take_turn(request.place)
  number = turn.ledger.arrive(Clock.now(), request.command)
  presence = turn.show_presence(number)
  turn.commit()
  Guard { request, number, presence }
}

fn Guard.carry_out(self) -> u8 {
  running = @try_start() else return @turn_away(:skipped, "skipped, as the lock is busy")
  @supervise(running)
}

fn Guard.try_start(self) -> Job? {
  var turn = store.take_turn(@request.place)
  lock = try @request.place.try_lock()
  running = job.start(@request.command, lock)
  turn.ledger.start(@number, Clock.now())
  turn.ledger.note(@number, "started, as no other run was going")
  turn.commit()
  running
}

fn Guard.supervise(self, running: Job) -> u8 {
  exit = running.wait()
  run_time = (Clock.monotonic() - running.began).round_down(1ms)
  ending = Ending { exit_code: exit.code(), run_time }
  @close(:ended(ending), "{exit} after {wording.duration(run_time)}")
  ending.exit_code
}

fn Guard.turn_away(self, closing: Closing, step: Str) -> u8 {
  @close(closing, step)
  @tell(step)
  not_run_code
}

// If this can't be saved either, the next turn finds that the guard is gone, and closes the launch.
fn Guard.record_failure(self, problem: Str) {
  @close(:cut_short, "its guard failed: {problem}") catch _ {}
}

fn Guard.close(self, closing: Closing, step: Str) {
  var turn = store.take_turn(@request.place)
  turn.ledger.close(@number, closing, step)
  turn.commit()
}

fn Guard.tell(self, message: Str) {
  io.print_error("jobguard: {@request.place.name} #{@number}: {message}")
}
