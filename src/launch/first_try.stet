// Deciding on a launch's first try. It follows all of the launch's policy, and waits in the queue.
// If it's skipped or gives up, the launch is closed in the same turn.
part of launch

fn Guard.decide_on_first_try(edit self) -> Decision {
  // A launch is skipped only if its policy has just said so.
  claim before Ledger.close(_, _, closing, _) {
    closing is not :skipped or last Policy.decide returned :skip
  }

  // One that has been closed, as by being displaced, neither starts its job nor replaces a run.
  claim before Guard.follow_policy(_, shown) { shown.state.ledger.open.has(old @number) }

  // It's turned away only once that's on the disk, whichever guard wrote it.
  claim if succeeds and result is :skipped(_) | :gave_up(_) {
    Turn.commit returned _ or io.sync(@request.place.path()) returned _
  }

  // It starts the job only if it says so, and then once.
  claim job.start.calls.size <= 1
  claim if succeeds {
    job.start.calls.size == (if result is :started(_) { 1 } else { 0 })
  }

  // It keeps to the options that it was given.
  claim @request.limits.retries == old @request.limits.retries
    and @request.policy == old @request.policy

  var turn = @take_turn() catch NotOnRecord(gone) {
    displacer = @presence.notice(@number) else fail gone

    // A displacer that failed in its commit may have left a record that a power cut would undo.
    io.sync(@request.place.path())
    return :gave_up(queue.gave_place_to(displacer))
  }

  @presence.clear_notice(@number)  // Whoever left one didn't get as far as a commit.
  decision = @follow_policy(edit turn)
  if decision is :skipped(why) | :gave_up(why) {
    closing: Closing = if decision is :skipped(_) { :skipped } else { :cut_short }
    turn.state.ledger.close(@number, closing, why)
    turn.commit()
  }

  decision
}

fn Guard.follow_policy(edit self, edit turn: Turn) -> Decision {
  // Only a replacer, or the latest run's own launch, starts its job ahead of an earlier waiter that
  // isn't suspended.
  claim before Guard.start(_, shown, _, _) {
    shown.state.latest_run?.replacer == old @number
      or shown.state.latest_run?.launch == old @number
      or queue.may_pass_all_before(shown.state.ledger, old @number)
  }

  // It looks under its own number, and what it starts is its first try.
  claim before holder.look_at_latest_run(_, _, asker) { asker == old @number }
  claim before Guard.start(_, _, _, failures) { failures == 0 }

  // The reason for skipping a waiter is always a process that's in its way, or a replacement.
  claim if succeeds and result is :skipped(_) {
    not (old turn).state.ledger.is_waiting(old @number)
      or (last wording.describe(found) returned _ and match found {
        :stranger => true
        :run(seen) =>
          seen.family.members.size + seen.family.suspects.size > 0 or seen.facts.is_being_replaced
        :waiter(_) => false
      })
  }

  is_waiter = turn.state.ledger.is_waiting(@number)
  loop {
    match take @confirmed_verdict(turn, is_waiter) {
      :start(lock) => return :started(@start(edit turn, lock, failures: 0))
      :skip(found) => return :skipped("skipped, as {wording.describe(found)}")
      :wait(found, began) => return @wait_in_queue(edit turn, found, began)
      // If the run is spared, the launch has yet to decide, and so looks again.
      :replace => if replace.begin(@request.place, edit turn, @number, @request.policy)
          is some(condemned) {
        return :replacing(condemned)
      }
    }
  }
}

// What a launch's options say to do about what one look found. `began` is the look's start.
type Verdict = start(JobLock) | skip(Holder) | wait(Holder, began: MonotonicTime) | replace

// A look takes time, so it may see a child alive, and then miss the job that outlived it. A clean
// end would then seem to have left that child, so a waiter is skipped only if a second look agrees.
fn Guard.confirmed_verdict(self, turn: Turn, is_waiter: Bool) -> Verdict {
  claim if succeeds and is_waiter and result is :skip(found) { not found.is_handover() }

  verdict = @verdict(turn, is_waiter)
  if is_waiter and verdict is :skip(_) { @verdict(turn, is_waiter) } else { verdict }
}

fn Guard.verdict(self, turn: Turn, is_waiter: Bool) -> Verdict {
  began = Clock.monotonic()
  found = match take holder.examine(@request.place, turn, @number) {
    :free(lock) => return :start(lock)
    :busy(busy) => busy
  }

  if is_waiter and found.is_handover() { return :wait(found, began) }
  match @request.policy.decide(found.facts()) {
    :skip => :skip(found)
    :wait => :wait(found, began)
    :replace => :replace
  }
}

fn Guard.wait_in_queue(
  edit self,
  edit turn: Turn,
  found: Holder,
  began: MonotonicTime,
) -> Decision {
  // A launch that has a limit never makes the queue longer than that.
  claim before Turn.commit(saved) {
    if (old @request.limits.max_queue) is some(most) {
      saved.state.ledger.queue_size() <= most
        or saved.state.ledger.queue_size() <= (old turn).state.ledger.queue_size()
    }
  }

  // It displaces only if it was told to, and only waiters that were told the same.
  claim before Ledger.close(_, other, _, _) {
    (old @request.limits.if_full) == :displace
      and (old turn).state.ledger.open.get(other)?.waiter?.gives_way == true
  }

  Limits { max_queue, if_full, .. } = @request.limits
  expired_after = @timer.expired_after()
  is_joining = not turn.state.ledger.is_waiting(@number) and not turn.is_replacer(@number)
  may_displace = if_full == :displace and expired_after is none
  room = if is_joining {
    queue.find_room(turn.state.ledger.queue(), max_queue, may_displace)
  } else {
    []
  }

  if expired_after is not none or room is none {
    no_room = if room is none { "the queue is full and " } else { "" }
    return :gave_up(Try.first.gave_up("{no_room}{wording.describe(found)}", expired_after))
  }

  if is_joining and room is some(displaced) {
    prove queue.is_rising(displaced)
    prove every other in displaced { turn.state.ledger.is_waiting(other) }
    prove if max_queue is some(most) { turn.state.ledger.queue_size() - displaced.size < most }
    for other in displaced { @presence.post_notice(other, @number) }
    queue.join(
      edit turn.state.ledger,
      @number,
      gives_way: if_full == :displace,
      displaced: displaced,
    )
  }

  if is_joining or not @waited_for.has(found.situation()) {
    @waited_for.push(found.situation())
    turn.state.ledger.note(@number, "waited, as {wording.describe(found)}")
    turn.commit()
  }

  :must_wait(@pause_for(turn, found, began))
}
