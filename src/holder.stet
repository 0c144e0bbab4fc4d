// Examines whatever keeps a job from starting.
import ./diagnosis { Facts }
import ./family { Family }
import ./folder { JobFolder, JobLock }
import ./progress
import ./store { Turn }
import ./timing

// What's left of the latest run. `message` is from its last report.
pub data Evidence { launch: Int, job_pid: Int, family: Family, facts: Facts, message: Text }

// A stranger holds the lock, but is no process of the latest run that this guard can see.
pub type Holder = stranger | run(Evidence)

pub type Finding = free(JobLock) | busy(Holder)

// The job is free only if the latest run has gone, as well as its lock.
pub fn examine(place: JobFolder, turn: Turn) -> Finding {
  if look_at_latest_run(place, turn) is some(evidence) { return :busy(:run(evidence)) }
  if place.try_lock() is some(lock) { :free(take lock) } else { :busy(:stranger) }
}

// Returns none if nothing is left of it.
fn look_at_latest_run(place: JobFolder, turn: Turn) -> Evidence? {
  run = try turn.latest_run
  family = run.trail.survey()

  // A guard that's still waiting for its job shows that it's there, even in another container.
  may_be_hidden = turn.ledger.open.has(run.launch) and not family.job_is_zombie
  if family.is_empty() and not may_be_hidden { return none }

  // The clock is read first, so that a delay between the two can't add to the silence.
  now = timing.now()
  report = progress.latest(place)
  facts = Facts {
    is_job_running: family.members.any(member => member.id == run.trail.job),
    has_members: not family.members.is_empty(),
    elapsed: now.steady - run.started.steady,
    silence: timing.silence(run.started, report.at, now),
    allowed_silence: run.allowed_silence else turn.past_runs.allowed_silence(),
    longest_past_run: turn.past_runs.longest(),
  }

  Evidence {
    launch: run.launch,
    job_pid: run.trail.job.pid,
    family,
    facts,
    message: report.message,
  }
}
