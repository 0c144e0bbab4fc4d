// One launch, from its arrival to its end.
part launch/first_try, launch/retry, launch/ending, launch/story

import io
import printf
import sockets { SignalQueue }
import system { FsError }
import unix { SignalKind }
import ./descriptors
import ./family { Trail }
import ./folder { JobFolder, JobLock }
import ./folder_check { NotJobFolder }
import ./holder { Holder, Situation }
import ./job { Job }
import ./ledger { Ending, LaunchId, Ledger }
import ./limits { Limits }
import ./nesting { OuterRun }
import ./pacing { Pause, WaitTimer }
import ./policy { Policy }
import ./presence { Presence }
import ./processes { ProcessId, Sighting }
import ./queue { Blockers }
import ./replace { Condemned }
import ./store { NotOnRecord, Run, Turn }
import ./timing { PastRuns }
import ./wording

// EX_TEMPFAIL: the job didn't run, and a later launch may.
const not_run_code: u8 = 75

pub data Request { place: JobFolder, command: job.Words, policy: Policy, limits: Limits }

type Guard {
  request: Request,
  number: Size,
  arrived: Moment,
  presence: Presence,
  // It counts from the launch's arrival, or from when its latest try failed.
  timer: WaitTimer,
  // The turn in which it arrived, until its first decision. So no later launch decides before it.
  first_turn: Turn?,
  // What it has waited for so far. Each is in its story once.
  waited_for: List<Situation> = [],
  // How the latest try that's over ended.
  last_exit: job.Exit? = none,
}
  claim if @first_turn is some(turn) { turn.state.ledger.open.has(@number) }

// Each try so far exited with an error, and its guard had no signal to pass on.
spec fn has_only_seen_errors() -> Bool {
  every Job.wait returned seen { seen.0 is :exited(code) and code != 0 and not seen.1 }
}

// Returns the guard's exit code.
pub fn run(request: Request) -> u8 {
  // A launch starts its job only once it's on record, and has found nothing left of the latest run.
  // `job.start` needs a JobLock too.
  claim before job.start(_, _, _, _) {
    Guard.arrive returned _ and last holder.look_at_latest_run returned none
  }

  // It arrives once, and starts its job once more than its retries at the most.
  claim Ledger.arrive.calls.size <= 1 and job.start.calls.size <= request.limits.retries + 1

  // It never starts it again after a success or a signal.
  claim before job.start(_, _, _, _) { has_only_seen_errors() }

  // The policy that decides on a replacement is the one that this launch was given.
  claim before replace.begin(_, _, _, policy) { policy == request.policy }

  descriptors.make_room() catch e {
    var guard = Guard.arrive(request)
    guard.close_after_failure("{e}")
    fail e
  }

  // A search of PATH may be slow, so it's made before the turn.
  why_not_runnable = job.why_not_runnable(request.command)
  sockets.receive_signals([:term, :int, :hup, :quit], signals => {
    var guard = Guard.arrive(request)
    guard.carry_out(why_not_runnable, signals) catch e {
      guard.close_after_failure("{e}")
      fail e
    }
  })
}

// The arrival is saved first, so that the launch is in the history whatever happens next.
fn Guard.arrive(request: Request) -> Guard {
  claim Ledger.arrive.calls.size <= 1
  claim if succeeds { Ledger.arrive.calls.size == 1 and Turn.commit returned _ }
  claim if succeeds { Ledger.arrive(_, result.arrived, _) returned result.number }
  claim if succeeds { result.request.policy == request.policy }

  // `create` would tell the user to change the mode of a folder that's about to be refused.
  if io.exists(request.place.path()) { folder_check.require_job_folder(request.place) }
  request.place.create()
  var turn = store.take_turn(request.place)
  if turn.state.ledger.arrivals == 0 { request.place.sync_folders_above() }
  arrived = Clock.now()
  number = turn.state.ledger.arrive(arrived, request.command)
  shown = presence.show(turn, number)
  turn.commit()
  Guard {
    request,
    number,
    arrived,
    presence: shown,
    timer: WaitTimer(request.limits.max_wait),
    first_turn: turn,
  }
}

fn Guard.id(self) -> LaunchId { LaunchId { number: @number, arrived: @arrived } }

fn Guard.take_turn(edit self) -> Turn {
  @first_turn.take() else store.take_turn_for(@request.place, @id())
}

fn Guard.carry_out(edit self, why_not_runnable: FsError?, signals: SignalQueue) -> u8 {
  claim job.start.calls.size <= old @request.limits.retries + 1
  claim before replace.begin(_, _, _, policy) { policy == old @request.policy }

  if why_not_runnable is some(cause) {
    @close_and_print("can't run {@request.command[0]}: {cause}")
    return job.exit_code_for(cause)
  }

  match take @start_when_free(:first, signals) {
    :started(running) => @see_through(running, signals)
    :interrupted(signal) => {
      @close_and_print("was interrupted by signal {signal.number} before starting the job")
      Signals.exit_with_signal(signal)
      signal.exit_code()
    }
    :cannot_replace(problem) => {
      @close_and_print(Try.first.gave_up(problem))
      not_run_code
    }
    :refused => not_run_code
  }
}

// The try that a launch means to start. `failures` is how many have come before it.
type Try = first | retry(failed: Ended, failures: Int)

fn Try.gave_up(self, reason: Str, waited: Duration? = none) -> Text {
  what = if self is :first { "" } else { " on another try" }
  when = if waited is some(length) { " after waiting {wording.duration(length)}" } else { "" }
  "gave up{what}{when}, as {reason}"
}

// What comes of one turn at the job. By the end of that turn, any `why` is in the history.
type Decision =
  | started(Job)
  | must_wait(Pause)
  | replacing(Condemned)
  | gave_up(why: Text)
  | skipped(why: Text)  // This is only for a first try.
  | ruled_out           // This is only for a retry, after a signal or another launch's replacement.

// How the wait for a try ends. After a refusal, there's nothing left to record or print.
type Start = started(Job) | interrupted(SignalKind) | cannot_replace(problem: Text) | refused

// Waits or replaces for as long as the launch decides to. Only the deciding depends on the try.
fn Guard.start_when_free(edit self, next: Try, signals: SignalQueue) -> Start {
  // It starts the job only if it says so, and then once.
  claim job.start.calls.size <= 1
  claim if succeeds {
    job.start.calls.size == (if result is :started(_) { 1 } else { 0 })
  }

  // It keeps to the options that it was given.
  claim @request.limits.retries == old @request.limits.retries
    and @request.policy == old @request.policy

  var received = signals.next(wait: 0s)
  loop {
    invariant job.start never called and @request.limits.retries == old @request.limits.retries
    invariant @request.policy == old @request.policy

    if received is some(signal) { return :interrupted(signal) }

    decision = match next {
      :first => @decide_on_first_try()
      :retry(failed, failures) => @decide_on_retry(failed, failures, signals)
    }

    match take decision {
      :started(running) => return :started(running)
      :must_wait(pause) => received = pause.rest(@presence, @number, signals)
      :replacing(condemned) => {
        if @finish_replacing(condemned) is some(problem) { return :cannot_replace(problem) }
        received = signals.next(wait: 0s)
      }
      :gave_up(why) | :skipped(why) => {
        @print(why)
        return :refused
      }
      :ruled_out => return :refused
    }
  }
}

// Returns why the run hasn't gone, if it hasn't. This takes no turn while it waits, so others can
// still arrive.
fn Guard.finish_replacing(self, condemned: Condemned) -> Text? {
  old_run = condemned.name
  step = match condemned.finish(@request.limits.grace) {
    :stopped => "{old_run} stopped at SIGTERM"
    :killed => "{old_run} had to be killed after {wording.duration(@request.limits.grace)}"
    :survived(survivors) => return "{wording.names(survivors)} of {old_run} can't be killed"
  }

  @record_step(step)
  @print("replaced {old_run}, as {wording.describe(:run(condemned.evidence))}")
  none
}

fn Guard.pause_for(self, turn: Turn, found: Holder, began: MonotonicTime) -> Pause {
  look = Clock.monotonic() - began
  @timer.pause(look, turn.state.ledger, Blockers(turn, @number, found.processes()))
}

// `failures` is how many tries have come before this one.
fn Guard.start(self, edit turn: Turn, take lock: JobLock, failures: Int) -> Job {
  // A run goes on record as started, with its own processes and its own allowance. It says
  // whether another try may follow.
  claim if succeeds { Turn.commit returned _ }
  claim before Turn.commit(saved) {
    saved.state.ledger.open.get(@number)?.started is not none
      and saved.state.latest_run is some(run)
      and run.launch == @number
      and run.allowed_silence == @request.limits.silence
      and (run.next_try is none) == (failures == @request.limits.retries)
      and run.replacer is none
      and last job.start returned started
      and run.trail == started.trail
      and last timing.now returned now
      and run.started == now
  }

  // Its reports go on record as counting for each run that the guard was found to be inside.
  claim before Turn.commit(saved) {
    last nesting.enter returned entered and every id in entered {
      saved.state.outer_runs.any(outer => outer.id == id)
        and every outer in saved.state.outer_runs { outer.id != id or outer.reports is :in_file(_) }
    }
  }

  nesting.pass_on_hidden_flag(@request.place, turn.state.outer_runs)
  earlier = nesting.keep_last_report(@request.place, turn.state.outer_runs)
  around = nesting.enter(@request.place)
  outer_jobs = around.map(id => JobFolder(@request.place.top, id.job))
  running = job.start(@request.place, @request.command, lock, outer_jobs)
  is_last_try = failures == @request.limits.retries
  if is_last_try { descriptors.let_go() }

  turn.state.outer_runs = around.map(id => OuterRun { id, reports: :in_file(running.trail.mark) })
    + earlier.filter(outer => not around.has(outer.id))
  if turn.state.ledger.open.get(@number)?.started is none {
    turn.state.ledger.start(@number, Clock.now())
    turn.state.ledger.note(
      @number,
      if turn.state.ledger.open.get(@number)?.story.is_empty() == true {
        "started, as no other run was going"
      } else {
        "started after waiting {wording.duration(@timer.waited())}"
      },
    )
  }

  turn.state.latest_run = Run {
    launch: @number,
    trail: running.trail,
    started: timing.now(),
    allowed_silence: @request.limits.silence,
    next_try: if is_last_try { none } else { :if_it_fails },
  }

  turn.commit()
  running
}
