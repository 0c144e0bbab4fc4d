// Deciding on a retry. Unlike a first try, it already has the job to itself, so it takes no place
// in the queue and is never skipped. It replaces only its own leftovers, and waits for anything
// else. Giving up leaves the launch open, for the failed try's ending.
part of launch

// Starts the next try once nothing is left of the one that failed. Returns none if that one has to
// be the last.
fn Guard.try_again(edit self, failed: Ended, failures: Int, signals: SignalQueue) -> Job? {
  claim job.start.calls.size <= 1
  claim if succeeds {
    job.start.calls.size == (if result is none { 0 } else { 1 })
  }

  @timer = WaitTimer(@request.limits.max_wait)
  retry: Try = :retry(failed, failures)
  match take @start_when_free(retry, signals) {
    :started(running) => {
      @print(@failure_step(failed, failures))
      running
    }
    :cannot_replace(problem) => {
      @record_and_print(retry.gave_up(problem))
      none
    }
    :interrupted(_) | :refused => none
  }
}

fn Guard.decide_on_retry(self, failed: Ended, failures: Int, signals: SignalQueue) -> Decision {
  claim if succeeds {
    job.start.calls.size == (if result is :started(_) { 1 } else { 0 })
  }

  // The next try starts only while the failed one is still the latest run, and no other launch
  // is replacing it. So none has put a run on record since.
  claim before job.start(_, _, _, _) {
    store.take_turn returned _ and every store.take_turn returned taken {
      taken.state.latest_run is some(run)
        and run.trail.job == failed.job
        and (run.replacer is none or run.replacer == run.launch)
    }
  }

  // All that it may replace is what that try left, and only if no other launch has begun to.
  claim before replace.begin(_, shown, _, _) {
    shown.state.latest_run is some(run)
      and run.trail.job == failed.job
      and (run.replacer is none or run.replacer == run.launch)
  }

  var turn = store.take_turn_for(@request.place, @id())
  if turn.state.latest_run?.trail.job != failed.job or not turn.may_try_again() {
    return :ruled_out
  }

  if edit turn.state.latest_run is some(run) { run.trail.claim_session(failed.leftovers) }

  began = Clock.monotonic()
  finding = holder.examine(@request.place, turn, @number)

  // No try follows a signal, even one that came during the look.
  if signals.next(wait: 0s) is not none { return :ruled_out }

  found = match take finding {
    :free(lock) => {
      turn.state.ledger.note(@number, @failure_step(failed, failures))
      return :started(@start(edit turn, lock, failures))
    }
    :busy(busy) => busy
  }

  if @request.policy.decide(found.facts()) is :replace {
    @record_retry_due(edit turn, failed, found)
    if replace.begin(@request.place, edit turn, @number, @request.policy) is some(condemned) {
      return :replacing(condemned)
    }
  }

  if @timer.expired_after() is some(waited) {
    why = Try.retry(failed, failures).gave_up(wording.describe(found), waited)
    turn.state.ledger.note(@number, why)
    turn.commit()
    return :gave_up(why)
  }

  @record_retry_due(edit turn, failed, found)
  :must_wait(@pause_for(turn, found, began))
}

// Once it's on record that the job has ended, whoever replaces its leftovers needn't wait for this
// guard to notice.
fn Guard.record_retry_due(self, edit turn: Turn, failed: Ended, found: Holder) {
  if edit turn.state.latest_run is some(run) and run.next_try != :due {
    run.next_try = :due
    turn.state.ledger.note(
      @number,
      "{failed.exit}, and waited to try again, as {wording.describe(found)}",
    )
    turn.commit()
  }
}

fn Guard.failure_step(self, failed: Ended, failures: Int) -> Text {
  "try {failures} of {u64(@request.limits.retries) + 1} {failed.exit}"
}
