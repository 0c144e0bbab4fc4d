// One launch, from its arrival to its end.
part launch/tries, launch/first_try, launch/retry, launch/ending, launch/story

import io
import printf
import sockets { SignalQueue }
import system { FsError }
import unix { SignalKind }
import ./descriptors
import ./family { Trail }
import ./folder { JobFolder, JobLock }
import ./folder_check { NotJobFolder }
import ./holder { Holder, Situation }
import ./job { Job }
import ./ledger { Closing, Ending, LaunchId, Ledger }
import ./limits { Limits }
import ./nesting { OuterRun }
import ./pacing { Pause, WaitTimer }
import ./policy { Policy }
import ./presence { Presence }
import ./processes { ProcessId, Sighting }
import ./queue { Blockers }
import ./replace { Condemned }
import ./store { NotOnRecord, Run, Turn }
import ./timing { PastRuns }
import ./wording

// EX_TEMPFAIL: the job didn't run, and a later launch may.
const not_run_code: u8 = 75

pub data Request { place: JobFolder, command: job.Words, policy: Policy, limits: Limits }

type Guard {
  request: Request,
  number: Size,
  arrived: Moment,
  presence: Presence,
  // It counts from the launch's arrival, or from when its latest try failed.
  timer: WaitTimer,
  // The turn in which it arrived, until its first decision. So no later launch decides before it.
  first_turn: Turn?,
  // What it has waited for so far. Each is in its story once.
  waited_for: List<Situation> = [],
  // How the latest try that's over ended.
  last_exit: job.Exit? = none,
}
  claim if @first_turn is some(turn) { turn.state.ledger.open.has(@number) }

// Each try so far exited with an error, and its guard had no signal to pass on.
spec fn has_only_seen_errors() -> Bool {
  every Job.wait returned seen { seen.0 is :exited(code) and code != 0 and not seen.1 }
}

// Returns the guard's exit code.
pub fn run(request: Request) -> u8 {
  // A launch starts its job only once it's on record, and has found nothing left of the latest run.
  // `job.start` needs a JobLock too.
  claim before job.start(_, _, _, _) {
    Guard.arrive returned _ and last holder.look_at_latest_run returned none
  }

  // It arrives once, and starts its job once more than its retries at the most.
  claim Ledger.arrive.calls.size <= 1 and job.start.calls.size <= request.limits.retries + 1

  // It never starts it again after a success or a signal.
  claim before job.start(_, _, _, _) { has_only_seen_errors() }

  // The policy that decides on a replacement is the one that this launch was given.
  claim before replace.begin(_, _, _, policy) { policy == request.policy }

  descriptors.make_room() catch e {
    var guard = Guard.arrive(request)
    guard.close_after_failure("{e}")
    fail e
  }

  // A search of PATH may be slow, so it's made before the turn.
  why_not_runnable = job.why_not_runnable(request.command)
  sockets.receive_signals([:term, :int, :hup, :quit], signals => {
    var guard = Guard.arrive(request)
    guard.carry_out(why_not_runnable, signals) catch e {
      guard.close_after_failure("{e}")
      fail e
    }
  })
}

// The arrival is saved first, so that the launch is in the history whatever happens next.
fn Guard.arrive(request: Request) -> Guard {
  claim Ledger.arrive.calls.size <= 1
  claim if succeeds { Ledger.arrive.calls.size == 1 and Turn.commit returned _ }
  claim if succeeds { Ledger.arrive(_, result.arrived, _) returned result.number }
  claim if succeeds { result.request.policy == request.policy }

  // `create` would tell the user to change the mode of a folder that's about to be refused.
  if io.exists(request.place.path()) { folder_check.require_job_folder(request.place) }
  request.place.create()
  var turn = store.take_turn(request.place)
  if turn.state.ledger.arrivals == 0 { request.place.sync_folders_above() }
  arrived = Clock.now()
  number = turn.state.ledger.arrive(arrived, request.command)
  shown = presence.show(turn, number)
  turn.commit()
  Guard {
    request,
    number,
    arrived,
    presence: shown,
    timer: WaitTimer(request.limits.max_wait),
    first_turn: turn,
  }
}

fn Guard.id(self) -> LaunchId { LaunchId { number: @number, arrived: @arrived } }

fn Guard.take_turn(edit self) -> Turn {
  @first_turn.take() else store.take_turn_for(@request.place, @id())
}

fn Guard.carry_out(edit self, why_not_runnable: FsError?, signals: SignalQueue) -> u8 {
  claim job.start.calls.size <= old @request.limits.retries + 1
  claim before replace.begin(_, _, _, policy) { policy == old @request.policy }

  if why_not_runnable is some(cause) {
    @close_and_print("can't run {@request.command[0]}: {cause}")
    return job.exit_code_for(cause)
  }

  match take @start_when_free(:first, signals) {
    :started(running) => @see_through(running, signals)
    :interrupted(signal) => {
      @close_and_print("was interrupted by signal {signal.number} before starting the job")
      Signals.exit_with_signal(signal)
      signal.exit_code()
    }
    :cannot_replace(problem) => {
      @close_and_print(Try.first.gave_up(problem))
      not_run_code
    }
    :refused => not_run_code
  }
}
