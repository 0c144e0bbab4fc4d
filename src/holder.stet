// Examines whatever keeps a job from starting.
import unix
import ./diagnosis { Diagnosis, Facts, Silence }
import ./family { Family, Trail }
import ./folder { JobFolder, JobLock }
import ./nesting
import ./processes { ProcessId, Sighting }
import ./progress { Report }
import ./queue
import ./store { Run, Turn }
import ./timing { Stamp }

// Why the latest run is in a launch's way even if none of its processes is found.
pub type Reservation =
  | being_replaced           // Another launch is replacing it, and goes next.
  | replacing_own_leftovers  // Its launch is stopping what a failed try left, and then tries again.
  | may_try_again            // Its launch may yet start the job again.
  | guard_awaits_job         // Its job may be out of sight, as in another container.

// What's left of the latest run. `message` is from its last report.
pub data Evidence {
  launch: Int,
  job_pid: Int,
  family: Family,
  facts: Facts,
  message: Text,
  reservation: Reservation?,
}

// A stranger holds the lock, but is no process of the latest run that this guard can see. A waiter
// is in the way only if nothing else is.
pub type Holder = stranger | run(Evidence) | waiter(launch: Int)

pub fn Holder.facts(self) -> Facts? {
  if self is :run(evidence) { evidence.facts } else { none }
}

pub fn Holder.processes(self) -> List<Sighting> {
  if self is :run(evidence) { evidence.family.all() } else { [] }
}

// The last run has gone, and all that's left is for its guard, or an earlier waiter, to move on.
pub fn Holder.is_handover(self) -> Bool {
  match self {
    :stranger => false
    :run(evidence) => evidence.family.is_empty() and not evidence.facts.is_being_replaced
    :waiter(_) => true
  }
}

// Stays the same for as long as the same launch is in the way for the same reason.
pub type Situation = stranger | run(launch: Int, Diagnosis) | waiter(launch: Int)

pub fn Holder.situation(self) -> Situation {
  match self {
    :stranger => :stranger
    :run(evidence) => :run(evidence.launch, evidence.facts.diagnosis())
    :waiter(launch) => :waiter(launch)
  }
}

pub type Finding = free(JobLock) | busy(Holder)

// The job is free only if the latest run has gone, as well as its lock. `asker` is the launch that
// wants to know, if any. It also has to be that launch's turn.
pub fn examine(place: JobFolder, turn: Turn, asker: Int?) -> Finding {
  if look_at_latest_run(place, turn, asker) is some(evidence) { return :busy(:run(evidence)) }
  lock = place.try_lock() else return :busy(:stranger)
  if asker is some(number)
      and not turn.goes_first(number)
      and queue.first_ahead(turn.state.ledger, number) is some(first) {
    return :busy(:waiter(first))
  }

  :free(lock)
}

// Returns none if nothing is left of it.
pub fn look_at_latest_run(place: JobFolder, turn: Turn, asker: Int?) -> Evidence? {
  // The answer rests on a survey of the run on record.
  claim if succeeds and turn.state.latest_run is some(run) {
    last Trail.survey(run.trail) returned found and match result {
      some(evidence) => evidence.family == found
      none => found.members.is_empty() and found.suspects.is_empty()
    }
  }

  // A run with no process left is in the way only while its guard or its replacer is still there.
  claim if succeeds and result is some(evidence) and evidence.family.is_empty() {
    turn.state.latest_run is some(run)
      and (turn.state.ledger.open.has(run.launch)
        or (run.replacer is some(replacer) and turn.state.ledger.open.has(replacer)))
  }

  // Between two tries, it's in the way of every other launch. That lasts until its own launch is
  // closed or another replaces it, or its job is seen to have succeeded or been killed.
  claim if succeeds
      and result is none
      and turn.state.latest_run is some(run)
      and asker != run.launch {
    run.next_try is none
      or not turn.state.ledger.open.has(run.launch)
      or (run.replacer is not none and run.replacer != run.launch)
      or (last processes.wait_status(run.trail.job) returned some(status)
        and (status == 0 or status % 128 != 0))
  }

  // The silence is this run's, from its start and the newest report inside it. So is the allowance.
  claim if succeeds and result is some(evidence) {
    turn.state.latest_run is some(run)
      and evidence.launch == run.launch
      and last timing.now returned now
      and last nesting.reports(place, run.trail, evidence.family) returned reports
      and last progress.newest(reports) returned report
      and last measure(run.started, report, now, _) returned evidence.facts.silence
      and evidence.facts.allowed_silence
        == (run.allowed_silence else turn.state.past_runs.allowed_silence())
  }

  // This decides between --if-stuck and --if-leftover.
  claim if succeeds and result is some(evidence) and turn.state.latest_run is some(run) {
    evidence.facts.is_job_running == evidence.family.members.any(it => it.id == run.trail.job)
  }

  // A guard knows when it's among the processes that are in its way.
  claim if succeeds and result is some(evidence) {
    last Process.pid returned own
      and evidence.facts.includes_this_guard
        == (evidence.family.members + evidence.family.suspects).any(it => it.id.pid == own)
  }

  // The clock is read first, so that a delay between the two can't add to the silence.
  claim before timing.now() {
    nesting.reports never called and progress.latest never called
  }

  run = try turn.state.latest_run
  family = run.trail.survey()
  reservation = reservation_against(asker, turn, run, family)
  if family.is_empty() and reservation is none { return none }

  began = Clock.monotonic()
  now = timing.now()
  report = progress.newest(nesting.reports(place, run.trail, family))
  own_pid = Process.pid()
  facts = Facts {
    is_job_running: family.members.any(member => member.id == run.trail.job),
    has_members: not family.members.is_empty(),
    includes_this_guard: family.all().any(process => process.id.pid == own_pid),
    is_being_replaced: reservation is some(:being_replaced | :replacing_own_leftovers),
    elapsed: now.steady - run.started.steady,
    silence: measure(run.started, report, now, look_time: Clock.monotonic() - began),
    allowed_silence: run.allowed_silence else turn.state.past_runs.allowed_silence(),
    longest_past_run: turn.state.past_runs.longest(),
  }

  Evidence {
    launch: run.launch,
    job_pid: run.trail.job.pid,
    family,
    facts,
    message: if report is :seen(_, message) { message } else { "" },
    reservation,
  }
}

// No launch is kept out by a reservation of its own.
fn reservation_against(asker: Int?, turn: Turn, run: Run, family: Family) -> Reservation? {
  open = turn.state.ledger.open
  if run.replacer is some(replacer) and replacer != asker and open.has(replacer) {
    return if run.is_replacing_own_leftovers() { :replacing_own_leftovers } else { :being_replaced }
  }

  if asker == run.launch or not open.has(run.launch) { return none }
  if turn.may_try_again() and not (family.job_is_zombie and is_past_retrying(run.trail.job)) {
    return :may_try_again
  }

  is_job_accounted_for =
    run.next_try == :due or family.job_is_zombie or run.trail.condemned.has(run.trail.job)
  if is_job_accounted_for { none } else { :guard_awaits_job }
}

// Says if a job is seen to have succeeded or been killed. Its guard then needn't be waited for,
// though it may be suspended.
fn is_past_retrying(job: ProcessId) -> Bool {
  processes.wait_status(job) is some(status) and (status == 0 or status & signal_bits != 0)
}

const signal_bits = 0x7f

fn measure(started: Stamp, report: Report, now: Stamp, look_time: Duration) -> Silence {
  // A silence is given only if it was worked out from a report that was seen.
  claim if result is :measured(length) {
    report is :seen(at, _) and timing.silence(started, at, now, look_time) == length
  }

  match report {
    :seen(at, _) =>
      :measured(timing.silence(started, at, now, look_time) else return :unmeasured(:dated_ahead))
    :hidden(obstacle) => :unmeasured(obstacle)
  }
}
