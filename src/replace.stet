// Stops a run that has gone silent. This is the only module that signals another guard's job.
import tasks
import unix { SignalKind }
import ./family { Family, Trail }
import ./folder { JobFolder }
import ./holder { Evidence }
import ./policy { Policy }
import ./processes { ProcessId, Sighting }
import ./store { Turn }
import ./wording

const poll_interval = 20ms

// A process that's blocked in the kernel, as on a dead mount, only obeys a signal when it returns.
const time_to_pause = 1s
const time_to_die = 10s

// Surveys follow one another closely, unless the guard is suspended. A session that's in use at two
// of them is taken to be the same one, if they're no further apart than this.
const session_memory = 5s

// A run that has been told to stop. Only `begin` makes one. The evidence is from `looked` or later.
// `name` is what its replacer calls it.
pub type Condemned {
  pub readonly name: Text,
  pub readonly evidence: Evidence,
  trail: Trail,
  looked: MonotonicTime,
}
  claim @evidence.facts.has_outlasted_allowance()

spec fn was_found(trail: Trail, id: ProcessId) -> Bool {
  any Trail.survey(surveyed) returned found {
    surveyed == trail and found.members.any(member => member.id == id)
  }
}

// Tells the latest run to stop, if the policy still says so once the run is paused. Without that
// pause, it could report between the last look at its progress and the signal. Returns none if it
// was spared.
pub fn begin(place: JobFolder, edit turn: Turn, newcomer: Int, policy: Policy) -> Condemned? {
  claim before send(_, signal) {
    signal is :stop | :cont or (last Policy.decide returned :replace and Turn.commit returned _)
  }

  // No run is told to stop unless the last look at it found it silent for longer than it's allowed.
  claim before ProcessControl.signal_exact(_, _, signal) {
    signal is :stop | :cont
      or (last holder.look_at_latest_run returned some(seen)
        and seen.facts.has_outlasted_allowance())
  }

  // It's this policy that's asked, and about what that look found.
  claim before Policy.decide(asked, facts) {
    asked == policy and last holder.look_at_latest_run returned some(seen) and facts == seen.facts
  }

  // Every signal goes to a member that a survey of the run on record has found.
  claim before ProcessControl.signal_exact(pid, start, _) {
    (old turn).state.latest_run is some(run) and was_found(run.trail, ProcessId { pid, start })
  }

  // Whatever is paused is sent SIGCONT afterward, whether it's spared or not, and even on a
  // failure.
  claim after ProcessControl.signal_exact(pid, start, signal) returned _ {
    signal is :cont or ProcessControl.signal_exact(pid, start, :cont) called
  }

  // `finish` is left to follow the same run, and no stranger is marked as one of its members.
  claim before Trail.condemn(_, marked) {
    last Trail.survey returned found and marked == found.members
  }

  claim if succeeds and result is some(told) {
    (old turn).state.latest_run is some(run) and told.trail.is_same_run(run.trail)
  }

  claim if succeeds and result is not none { last Policy.decide returned :replace }
  claim before holder.look_at_latest_run(looked_in, shown, _) {
    pause returned _ and identical(shown, old turn) and identical(looked_in, place)
  }

  trail = (try turn.state.latest_run).trail
  spec on_record = trail
  var paused = Set<ProcessId>()
  condemned = {
    pause(trail, edit paused)
    condemn(place, edit turn, newcomer, policy)
  } catch e {
    send(paused.keys(), :cont)
    fail e
  }

  if condemned is some(run) {
    members = run.evidence.family.members.map(member => member.id)
    prove every id in members { was_found(on_record, id) }
    send(members, :term)
    paused.extend(members)  // Even one that someone else had paused has to clean up.
  }

  prove every id in paused { was_found(on_record, id) }
  send(paused.keys(), :cont)
  condemned
}

// A member may fork before it stops, so this goes on until it finds none active.
fn pause(trail: Trail, edit paused: Set<ProcessId>) {
  claim every id in paused { (old paused).has(id) or was_found(trail, id) }
  claim every ProcessControl.signal_exact(pid, start, _) returned _ {
    paused.has(ProcessId { pid, start })
  }

  // It goes on until a survey finds no member active, or else has sent SIGSTOP to all that are.
  claim if succeeds {
    last Trail.survey(trail) returned found and every member in found.members {
      member.state is not :active
        or ProcessControl.signal_exact(member.id.pid, member.id.start, :stop) called
    }
  }

  deadline = Clock.monotonic() + time_to_pause
  loop {
    invariant every id in paused { (old paused).has(id) or was_found(trail, id) }

    active =
      trail.survey().members.filter(member => member.state is :active).map(member => member.id)
    send(active, :stop)
    paused.extend(active)
    if active.is_empty() or Clock.monotonic() >= deadline { return }
    _ = tasks.sleep(poll_interval)
  }
}

// Takes the last look, and puts the decision on record.
fn condemn(place: JobFolder, edit turn: Turn, newcomer: Int, policy: Policy) -> Condemned? {
  claim if succeeds and result is some(told) {
    (old turn).state.latest_run is some(run)
      and every member in told.evidence.family.members { was_found(run.trail, member.id) }
  }

  looked = Clock.monotonic()
  evidence = try holder.look_at_latest_run(place, turn, newcomer)
  if policy.decide(evidence.facts) is not :replace { return none }

  edit run = turn.state.latest_run else panic("the evidence is about the latest run")
  run.replacer = newcomer
  run.trail.condemn(evidence.family.members)
  trail = copy run.trail
  name = wording.replaced(run)
  if not run.is_replacing_own_leftovers() {
    turn.state.ledger.mark_replaced(evidence.launch, newcomer)
  }

  turn.state.ledger.note(newcomer, "replaced {name}, as {wording.describe(:run(evidence))}")
  turn.commit()
  Condemned { name, evidence, trail, looked }
}

pub type Result = stopped | killed | survived(List<Sighting>)

// Waits for the run to go, and kills what's left of it after `grace`.
pub fn Condemned.finish(self, grace: Duration) -> Result {
  // It only signals the members that its latest survey found, and only surveys this run.
  claim before ProcessControl.signal_exact(pid, start, _) {
    last Trail.survey returned found
      and found.members.any(member => member.id == ProcessId { pid, start })
  }

  claim before Trail.survey(surveyed) { surveyed.is_same_run(@trail) }
  claim before Trail.condemn(_, marked) {
    last Trail.survey returned found and marked == found.members
  }

  claim before Trail.claim_session(_, owned) {
    last Trail.survey returned found and (owned == found.members or owned == found.suspects)
  }

  // A run counts as gone only once a survey has found no member.
  claim if succeeds and result is :stopped | :killed {
    last Trail.survey returned found and found.members.is_empty()
  }

  kill_time = Clock.monotonic() + grace
  var trail = @trail, first_kill: MonotonicTime? = none
  var session_seen = if_in_session(trail, @evidence.family.members, @looked)
  loop {
    looked = Clock.monotonic()
    Family { members, suspects, .. } = trail.survey()

    // A member has forked and gone since the last survey, as a job may when it's told to stop.
    if not suspects.is_empty()
        and session_seen is some(then)
        and Clock.monotonic() - then <= session_memory {
      trail.claim_session(suspects)
      continue
    }

    session_seen = if_in_session(trail, members, looked)
    if members.is_empty() {
      return if first_kill is none { :stopped } else { :killed }
    }

    trail.condemn(members)

    now = Clock.monotonic()
    if first_kill is some(then) and now - then >= time_to_die { return :survived(members) }
    if now >= kill_time {
      send(members.map(member => member.id), :kill)
      first_kill = first_kill else now
    }

    _ = tasks.sleep(poll_interval)
  }
}

// Returns the time of a survey, if it found a member in the run's session.
fn if_in_session(trail: Trail, members: [Sighting], looked: MonotonicTime) -> MonotonicTime? {
  if members.any(member => member.session == trail.job.pid) { looked } else { none }
}

// A process that has gone needs no signal, and `finish` reports one that can't be signaled.
fn send(targets: [ProcessId], signal: SignalKind) {
  claim every target in targets {
    ProcessControl.signal_exact(target.pid, target.start, signal) called
  }

  claim every ProcessControl.signal_exact(pid, start, sent) returned _ {
    sent == signal and targets.has(ProcessId { pid, start })
  }

  // Parents go first, so that a script doesn't see its child stop or die, and start the next step.
  // But they go on last: if one exits while its child's group is paused, Linux sends that SIGHUP.
  var in_order = copy targets
  in_order.sort_with((a, b) => if signal is :cont { b.is_older(a) } else { a.is_older(b) })
  for target in in_order {
    _ = ProcessControl.signal_exact(target.pid, target.start, signal)
  }
}
