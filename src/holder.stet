// Examines whatever keeps a job from starting.
import ./family { Family }
import ./folder { JobFolder, JobLock }
import ./processes { Sighting }
import ./store { Turn }

// What's left of the latest run.
pub data Evidence { launch: Int, family: Family }

// A stranger holds the lock, but is no process of the latest run that this guard can see.
pub type Holder = stranger | run(Evidence)

pub type Finding = free(JobLock) | busy(Holder)

// The job is free only if the latest run has gone, as well as its lock.
pub fn examine(place: JobFolder, turn: Turn) -> Finding {
  if look_at_latest_run(turn) is some(evidence) { return :busy(:run(evidence)) }
  if place.try_lock() is some(lock) { :free(take lock) } else { :busy(:stranger) }
}

// Returns none if nothing is left of it.
fn look_at_latest_run(turn: Turn) -> Evidence? {
  run = try turn.latest_run
  family = run.trail.survey()

  // A guard that's still waiting for its job shows that it's there, even in another container.
  may_be_hidden = turn.ledger.open.has(run.launch) and not family.job_is_zombie
  if family.is_empty() and not may_be_hidden { return none }
  Evidence { launch: run.launch, family }
}

pub fn Holder.describe(self) -> Text {
  match self {
    :stranger => "an unknown process holds the lock"
    :run(evidence) => "#{evidence.launch} is still there: {list(evidence.family.members + evidence.family.suspects)}"
  }
}

const most_listed = 5

pub fn list(sightings: [Sighting]) -> Text {
  listed = sightings.first_items(most_listed).map(it => "{it.name} (pid {it.id.pid})").join(", ")
  if sightings.size > most_listed {
    "{listed} and {sightings.size - most_listed} more"
  } else {
    listed
  }
}
