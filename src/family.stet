// Works out which processes belong to a run. The lock alone can't say, since a process may close it
// and work on, as the children of Python and sudo do.
import json { Json }
import ./processes { LockMark, ProcessId, Sighting }

// What a later guard needs to find a run's processes.
pub data Trail {
  boot: Text,
  // The job's first process, whose pid is also the ID of the run's session.
  job: ProcessId,
  mark: LockMark,
  // The session's ID was still the run's at this start time. Once a session is empty, its ID may go
  // to a stranger.
  owns_session_until: Int,
  // The members that were told to stop. They stay members when their parents have gone.
  condemned: List<ProcessId> = [],
}

pub Trail is Json

pub spec fn Trail.is_same_run(self, other: Trail) -> Bool {
  @boot == other.boot and @job == other.job and @mark == other.mark
}

// A run's living processes. The suspects have its session's ID, but nothing shows that they're the
// run's. They keep the next run out, and are never signaled.
pub data Family {
  members: List<Sighting> = [],
  suspects: List<Sighting> = [],
  job_is_zombie: Bool = false,
}

pub fn Family.is_empty(self) -> Bool { @members.is_empty() and @suspects.is_empty() }

pub fn Trail.survey(self) -> Family {
  claim if succeeds {
    (last processes.boot_id returned boot and boot != @boot)
      or (last processes.list(@job.start, @mark) returned listed and result == @pick(listed))
  }

  if @boot != processes.boot_id() { return Family {} }
  @pick(processes.list(@job.start, @mark))
}

fn Trail.pick(self, sightings: [Sighting]) -> Family {
  // No process that's older than the job is ever taken for part of it.
  claim every member in result.members { sightings.has(member) and member.id.start >= @job.start }

  // Nothing is missed that's the job, holds its lock or is in its session.
  spec is_pid_reused = any other in sightings {
    other.id.pid == @job.pid and other.id.start != @job.start
  }

  claim every process in sightings {
    if process.state is not :exited and process.id.start >= @job.start {
      (if process.id == @job or process.holds_lock { result.members.has(process) })
        and (if process.session == @job.pid and not is_pid_reused {
          result.members.has(process) or result.suspects.has(process)
        })
    }
  }

  // The dead never keep a job from running.
  claim every process in result.members + result.suspects { process.state is not :exited }

  living =
    sightings.filter(process => process.state is not :exited and process.id.start >= @job.start)
  may_own_session = not @has_lost_session(sightings)
  owns_session = may_own_session and sightings.any(process => @vouches_for_session(process))
  roots =
    living.filter(process => @is_known(process) or (owns_session and process.session == @job.pid))
  descendants = descendants_of(roots, living)
  is_member = Set.of(roots.map(root => root.id.pid)).union(descendants)
  Family {
    members: living.filter(process => is_member.has(process.id.pid)),
    suspects: living.filter(process => {
      may_own_session and process.session == @job.pid and not is_member.has(process.id.pid)
    }),
    job_is_zombie: sightings.any(process => process.id == @job and process.state is :exited),
  }
}

fn Trail.is_known(self, process: Sighting) -> Bool {
  process.id == @job or process.holds_lock or @condemned.has(process.id)
}

// Linux reuses a pid only once the session of that ID is empty.
fn Trail.has_lost_session(self, sightings: [Sighting]) -> Bool {
  sightings.any(process => process.id.pid == @job.pid and process.id != @job)
}

fn Trail.vouches_for_session(self, process: Sighting) -> Bool {
  process.session == @job.pid and (@is_known(process) or process.id.start <= @owns_session_until)
}

// Records that these processes are the run's, so that those in its session later vouch for the
// rest.
pub fn Trail.claim_session(edit self, owned: [Sighting]) {
  claim @is_same_run(old self) and @condemned == old @condemned
  claim @owns_session_until == old @owns_session_until
    or owned.any(process => process.session == @job.pid and process.id.start == @owns_session_until)

  for process in owned {
    if process.session == @job.pid {
      @owns_session_until = max(@owns_session_until, process.id.start)
    }
  }
}

pub fn Trail.condemn(edit self, members: [Sighting]) {
  claim @is_same_run(old self)
  claim every id: ProcessId {
    @condemned.has(id) == ((old @condemned).has(id) or members.any(member => member.id == id))
  }

  @claim_session(members)
  for member in members { @condemned.push_unique(member.id) }
}

fn descendants_of(roots: [Sighting], living: [Sighting]) -> Set<Int> {
  var children = Map<Int, List<ProcessId>>()
  for process in living { children.get_or_insert(process.parent, []).push(process.id) }

  var found = Set<Int>(), to_visit = roots.map(root => root.id)
  while to_visit.pop() is some(parent) {
    for child in children.get(parent.pid) else continue {
      // A child that's older than its parent had another parent of that pid.
      if child.start >= parent.start and found.add(child.pid) { to_visit.push(child) }
    }
  }

  found
}
