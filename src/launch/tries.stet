// What every try goes through until its job starts, whether it's the first or a retry.
part of launch

// The try that a launch means to start. `failures` is how many have come before it.
type Try = first | retry(failed: Ended, failures: Int)

fn Try.gave_up(self, reason: Str, waited: Duration? = none) -> Text {
  what = if self is :first { "" } else { " on another try" }
  when = if waited is some(length) { " after waiting {wording.duration(length)}" } else { "" }
  "gave up{what}{when}, as {reason}"
}

// What comes of one turn at the job. By the end of that turn, any `why` is in the history.
type Decision =
  | started(Job)
  | must_wait(Pause)
  | replacing(Condemned)
  | gave_up(why: Text)
  | skipped(why: Text)  // This is only for a first try.
  | ruled_out           // This is only for a retry, after a signal or another launch's replacement.

// How the wait for a try ends. After a refusal, there's nothing left to record or print.
type Start = started(Job) | interrupted(SignalKind) | cannot_replace(problem: Text) | refused

// Waits or replaces for as long as the launch decides to. Only the deciding depends on the try.
fn Guard.start_when_free(edit self, next: Try, signals: SignalQueue) -> Start {
  // It starts the job only if it says so, and then once.
  claim job.start.calls.size <= 1
  claim if succeeds {
    job.start.calls.size == (if result is :started(_) { 1 } else { 0 })
  }

  // It keeps to the options that it was given.
  claim @request.limits.retries == old @request.limits.retries
    and @request.policy == old @request.policy

  var received = signals.next(wait: 0s)
  loop {
    invariant job.start never called and @request.limits.retries == old @request.limits.retries
    invariant @request.policy == old @request.policy

    if received is some(signal) { return :interrupted(signal) }

    decision = match next {
      :first => @decide_on_first_try()
      :retry(failed, failures) => @decide_on_retry(failed, failures, signals)
    }

    match take decision {
      :started(running) => return :started(running)
      :must_wait(pause) => received = pause.rest(@presence, @number, signals)
      :replacing(condemned) => {
        if @finish_replacing(condemned) is some(problem) { return :cannot_replace(problem) }
        received = signals.next(wait: 0s)
      }
      :gave_up(why) | :skipped(why) => {
        @print(why)
        return :refused
      }
      :ruled_out => return :refused
    }
  }
}

// Returns why the run hasn't gone, if it hasn't. This takes no turn while it waits, so others can
// still arrive.
fn Guard.finish_replacing(self, condemned: Condemned) -> Text? {
  old_run = condemned.name
  step = match condemned.finish(@request.limits.grace) {
    :stopped => "{old_run} stopped at SIGTERM"
    :killed => "{old_run} had to be killed after {wording.duration(@request.limits.grace)}"
    :survived(survivors) => return "{wording.names(survivors)} of {old_run} can't be killed"
  }

  @record_step(step)
  @print("replaced {old_run}, as {wording.describe(:run(condemned.evidence))}")
  none
}

fn Guard.pause_for(self, turn: Turn, found: Holder, began: MonotonicTime) -> Pause {
  look = Clock.monotonic() - began
  @timer.pause(look, turn.state.ledger, Blockers(turn, @number, found.processes()))
}

// `failures` is how many tries have come before this one.
fn Guard.start(self, edit turn: Turn, take lock: JobLock, failures: Int) -> Job {
  // A run goes on record as started, with its own processes and its own allowance. It says
  // whether another try may follow.
  claim if succeeds { Turn.commit returned _ }
  claim before Turn.commit(saved) {
    saved.state.ledger.open.get(@number)?.started is not none
      and saved.state.latest_run is some(run)
      and run.launch == @number
      and run.allowed_silence == @request.limits.silence
      and (run.next_try is none) == (failures == @request.limits.retries)
      and run.replacer is none
      and last job.start returned started
      and run.trail == started.trail
      and last timing.now returned now
      and run.started == now
  }

  // Its reports go on record as counting for each run that the guard was found to be inside.
  claim before Turn.commit(saved) {
    last nesting.enter returned entered and every id in entered {
      saved.state.outer_runs.any(outer => outer.id == id)
        and every outer in saved.state.outer_runs { outer.id != id or outer.reports is :in_file(_) }
    }
  }

  nesting.pass_on_hidden_flag(@request.place, turn.state.outer_runs)
  earlier = nesting.keep_last_report(@request.place, turn.state.outer_runs)
  around = nesting.enter(@request.place)
  outer_jobs = around.map(id => JobFolder(@request.place.top, id.job))
  running = job.start(@request.place, @request.command, lock, outer_jobs)
  is_last_try = failures == @request.limits.retries
  if is_last_try { descriptors.let_go() }

  turn.state.outer_runs = around.map(id => OuterRun { id, reports: :in_file(running.trail.mark) })
    + earlier.filter(outer => not around.has(outer.id))
  if turn.state.ledger.open.get(@number)?.started is none {
    turn.state.ledger.start(@number, Clock.now())
    turn.state.ledger.note(
      @number,
      if turn.state.ledger.open.get(@number)?.story.is_empty() == true {
        "started, as no other run was going"
      } else {
        "started after waiting {wording.duration(@timer.waited())}"
      },
    )
  }

  turn.state.latest_run = Run {
    launch: @number,
    trail: running.trail,
    started: timing.now(),
    allowed_silence: @request.limits.silence,
    next_try: if is_last_try { none } else { :if_it_fails },
  }

  turn.commit()
  running
}
