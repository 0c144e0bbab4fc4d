// A launch whose job has started: watching each try, and recording how the last one ended.
part of launch

// Returns the job's exit code. Once the job has ended, the caller is owed that code even if the
// launch's record has been removed, so that's no failure of the guard's.
fn Guard.see_through(edit self, running: Job, signals: SignalQueue) -> u8 {
  @supervise(running, signals) catch e {
    exit = @last_exit else fail e

    // The job's files may go at any point in a turn, so any failure can be the first sign of that.
    is_record_lost = e is NotOnRecord(_) | NotJobFolder(_) or not store.has_state(@request.place)
    if not is_record_lost { fail e }
    @print("is no longer on record, so the history won't say that its job {exit}")
    exit.code()
  }
}

// Watches the first try, makes any others, and closes the launch with the last one's ending.
fn Guard.supervise(edit self, running: Job, signals: SignalQueue) -> u8 {
  // What goes on record is how the job that it last watched ended.
  claim before Guard.close_with_ending(_, recorded) {
    last watch returned seen and recorded == seen
  }

  // It makes no more retries than it was given, and numbers them in order.
  claim job.start.calls.size <= old @request.limits.retries
  claim before Guard.start(_, _, _, failures) { failures == job.start.calls.size + 1 }

  // A try follows only one that was watched to its end, failed, and has left nothing.
  claim before job.start(_, _, _, _) {
    Job.wait.calls.size == job.start.calls.size + 1
      and has_only_seen_errors()
      and last holder.look_at_latest_run returned none
  }

  // It replaces a try's leftovers only if another try is to follow.
  claim before replace.begin(_, _, _, _) {
    has_only_seen_errors() and job.start.calls.size < old @request.limits.retries
  }

  // A try that exits with an error is the last only if none is left, or something rules it out.
  claim before Guard.close_with_ending(_, last_try) {
    if last_try.exit is :exited(code) and code != 0 and not last_try.was_signaled {
      job.start.calls.size == old @request.limits.retries or last Guard.try_again returned none
    }
  }

  var ended = watch(running, signals)
  @last_exit = ended.exit
  for retried in 0..@request.limits.retries {
    invariant job.start.calls.size == retried and Job.wait.calls.size == retried + 1
    invariant if ended.calls_for_retry() { has_only_seen_errors() }

    if not ended.calls_for_retry() { break }
    next = @try_again(ended, retried + 1, signals) else break
    ended = watch(next, signals)
    @last_exit = ended.exit
  }

  @close_with_ending(ended)
  ended.exit.code()
}

// How a run's job ended. `was_signaled` is about its guard.
data Ended {
  job: ProcessId,
  exit: job.Exit,
  was_signaled: Bool,
  run_time: Duration,
  leftovers: List<Sighting>,
}

fn Ended.calls_for_retry(self) -> Bool {
  @exit is :exited(code) and code != 0 and not @was_signaled
}

fn watch(running: Job, signals: SignalQueue) -> Ended {
  claim if succeeds {
    last Job.wait returned seen
      and (result.exit, result.was_signaled) == seen
      and result.job == running.trail.job
      and last Trail.survey(running.trail) returned found
      and result.leftovers == found.members + found.suspects
  }

  (exit, was_signaled) = running.wait(signals)
  run_time = (Clock.monotonic() - running.began).round_down(1ms)

  // The session was the job's until a moment ago, so its suspects are no strangers.
  leftovers = running.trail.survey().all()
  Ended { job: running.trail.job, exit, was_signaled, run_time, leftovers }
}

fn Guard.close_with_ending(self, ended: Ended) {
  // A run is taken off the record only by its own guard, which has found nothing left of it.
  claim before Turn.commit(saved) {
    every store.take_turn returned taken {
      if taken.state.latest_run is some(run) {
        (saved.state.latest_run is some(kept) and kept.trail.is_same_run(run.trail))
          or (run.launch == @number and ended.leftovers.is_empty())
      }
    }
  }

  // Only a run that succeeded and wasn't replaced counts among the past run times.
  claim before PastRuns.add(_, _) {
    ended.exit is :exited(0) and any store.take_turn returned taken {
      taken.state.ledger.open.get(@number)?.replaced_by is none
    }
  }

  Ended { exit, run_time, leftovers, .. } = ended
  var step = "{exit} after {wording.duration(run_time)}"
  if not leftovers.is_empty() { step.add(", and left behind {wording.names(leftovers)}") }

  var turn = store.take_turn_for(@request.place, @id())
  was_replaced = turn.state.ledger.open.get(@number)?.replaced_by is not none
  turn.state.ledger.close(@number, :ended(@id(), Ending { exit_code: exit.code(), run_time }), step)
  if exit is :exited(0) and not was_replaced { turn.state.past_runs.add(run_time) }
  if edit turn.state.latest_run is some(latest) and latest.launch == @number {
    latest.trail.claim_session(leftovers)
    if leftovers.is_empty() and not was_replaced { turn.state.latest_run = none }
  }

  // The next launch does this too, but not if the job's state has been taken away by then.
  nesting.pass_on_hidden_flag(@request.place, turn.state.outer_runs)
  turn.commit()
}
