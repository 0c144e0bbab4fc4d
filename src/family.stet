// Works out which processes belong to a run. The lock alone can't say, since a process may close it
// and work on, as the children of Python and sudo do.
import json { Json }
import ./processes { LockMark, ProcessId, Sighting }

// What a later guard needs to find a run's processes.
pub data Trail {
  boot: Text,
  // The job's first process, whose pid is also the ID of the run's session.
  job: ProcessId,
  mark: LockMark,
  // The session's ID was still the run's at this start time. Once a session is empty, its ID may go
  // to a stranger.
  owns_session_until: Int,
  // The members that were told to stop. They stay members when their parents have gone.
  condemned: List<ProcessId> = [],
}

pub Trail is Json

pub spec fn Trail.is_same_run(self, other: Trail) -> Bool {
  @boot == other.boot and @job == other.job and @mark == other.mark
}

// A run's living processes. The suspects have its session's ID, or descend from one that has, but
// nothing shows that they're the run's. They keep the next run out, and are never signaled.
pub data Family {
  members: List<Sighting> = [],
  suspects: List<Sighting> = [],
  job_is_zombie: Bool = false,
}

pub fn Family.is_empty(self) -> Bool { @members.is_empty() and @suspects.is_empty() }
pub fn Family.all(self) -> List<Sighting> { @members + @suspects }

pub fn Trail.survey(self) -> Family {
  claim if succeeds {
    (last processes.boot_id returned boot and boot != @boot and result.is_empty())
      or (last processes.list(@job.start, @mark) returned listed and result == @pick(listed))
  }

  if @boot != processes.boot_id() { return Family {} }
  @pick(processes.list(@job.start, @mark))
}

// Says if a process that a survey found is plainly still the run's, with no look at any other.
pub fn Trail.still_has(self, id: ProcessId) -> Bool {
  processes.look_at(id.pid, @job.start, @mark) is some(process)
    and process.id == id
    and process.state is not :exited
    and (@is_known(process) or process.session == @job.pid)
}

fn Trail.pick(self, sightings: [Sighting]) -> Family {
  // No process that's older than the job is ever taken for part of it.
  claim every member in result.members { sightings.has(member) and member.id.start >= @job.start }

  // Nothing is missed that's the job, holds its lock or is in its session.
  spec is_pid_reused = any other in sightings {
    other.id.pid == @job.pid and other.id.start != @job.start
  }

  claim every process in sightings {
    if process.state is not :exited and process.id.start >= @job.start {
      (if process.id == @job or process.holds_lock { result.members.has(process) })
        and (if process.session == @job.pid and not is_pid_reused {
          result.members.has(process) or result.suspects.has(process)
        })
    }
  }

  // Nor is a member's child, or a process that was told to stop.
  claim every process in sightings {
    if process.state is not :exited and process.id.start >= @job.start {
      if @condemned.has(process.id) or result.members.any(member => is_child(process, member.id)) {
        result.members.has(process)
      }
    }
  }

  // Nor is a suspect's child, which that suspect may be waiting for.
  claim every process in sightings {
    if process.state is not :exited and process.id.start >= @job.start {
      if result.suspects.any(suspect => is_child(process, suspect.id)) {
        result.members.has(process) or result.suspects.has(process)
      }
    }
  }

  // No stranger is taken for a member: each is the run's in its own right, or is a member's child.
  claim every member in result.members {
    any process in sightings {
      process.id == member.id
        and (@is_tied(process, sightings)
          or result.members.any(parent => is_child(process, parent.id)))
    }
  }

  // No other process keeps a job from running.
  claim every suspect in result.suspects {
    any process in sightings {
      process.id == suspect.id
        and (process.session == @job.pid
          or result.suspects.any(parent => is_child(process, parent.id)))
    }
  }

  // The dead never keep a job from running.
  claim every process in result.members + result.suspects { process.state is not :exited }

  living =
    sightings.filter(process => process.state is not :exited and process.id.start >= @job.start)
  may_own_session = not @has_lost_session(sightings)
  owns_session = may_own_session and sightings.any(process => @vouches_for_session(process))
  roots =
    living.filter(process => @is_known(process) or (owns_session and process.session == @job.pid))
  is_member = with_descendants(roots.map(root => root.id), living)
  members = living.filter(process => is_member.has(process.id))
  in_session = living.filter(process => may_own_session and process.session == @job.pid)
  may_be_member = with_descendants(in_session.map(process => process.id), living)
  suspects =
    living.filter(process => may_be_member.has(process.id) and not is_member.has(process.id))

  // These steps carry the claims of `with_descendants` from IDs back to sightings.
  prove every root in roots { sightings.has(root) and @is_tied(root, sightings) }
  prove every root in roots { members.has(root) }
  prove every id in is_member { members.any(process => process.id == id) }
  prove every id in is_member {
    if has_parent(is_member, id, living) {
      any process in sightings {
        process.id == id and members.any(parent => is_child(process, parent.id))
      }
    }
  }

  prove every process in in_session { sightings.has(process) and process.session == @job.pid }
  prove every id in may_be_member { living.any(process => process.id == id) }
  prove every id in may_be_member {
    is_member.has(id) or suspects.any(process => process.id == id)
  }

  prove every id in may_be_member {
    if has_parent(may_be_member, id, living) and not is_member.has(id) {
      any process in sightings {
        process.id == id and suspects.any(parent => is_child(process, parent.id))
      }
    }
  }

  Family {
    members,
    suspects,
    job_is_zombie: sightings.any(process => process.id == @job and process.state is :exited),
  }
}

// The claims' own version of `is_known`, so that one slip can't change both.
spec fn Trail.is_marked(self, process: Sighting) -> Bool {
  process.id == @job or process.holds_lock or @condemned.has(process.id)
}

// A session counts only while its ID hasn't been reused, and something in it is surely the run's.
spec fn Trail.is_tied(self, process: Sighting, sightings: [Sighting]) -> Bool {
  @is_marked(process)
    or (process.session == @job.pid
      and (every other in sightings { other.id.pid != @job.pid or other.id == @job })
      and any other in sightings {
        other.session == @job.pid and (@is_marked(other) or other.id.start <= @owns_session_until)
      })
}

spec fn is_child(process: Sighting, parent: ProcessId) -> Bool {
  process.parent == parent.pid and process.id.start >= parent.start
}

fn Trail.is_known(self, process: Sighting) -> Bool {
  process.id == @job or process.holds_lock or @condemned.has(process.id)
}

// Linux reuses a pid only once the session of that ID is empty.
fn Trail.has_lost_session(self, sightings: [Sighting]) -> Bool {
  sightings.any(process => process.id.pid == @job.pid and process.id != @job)
}

fn Trail.vouches_for_session(self, process: Sighting) -> Bool {
  process.session == @job.pid and (@is_known(process) or process.id.start <= @owns_session_until)
}

// Records that these processes are the run's, so that those in its session later vouch for the
// rest.
pub fn Trail.claim_session(edit self, owned: [Sighting]) {
  claim @is_same_run(old self) and @condemned == old @condemned
  claim @owns_session_until == old @owns_session_until
    or owned.any(process => process.session == @job.pid and process.id.start == @owns_session_until)

  for process in owned {
    if process.session == @job.pid {
      @owns_session_until = max(@owns_session_until, process.id.start)
    }
  }
}

pub fn Trail.condemn(edit self, members: [Sighting]) {
  claim @is_same_run(old self)
  claim every id: ProcessId {
    @condemned.has(id) == ((old @condemned).has(id) or members.any(member => member.id == id))
  }

  @claim_session(members)
  for member in members { @condemned.push_unique(member.id) }
}

fn with_descendants(roots: [ProcessId], living: [Sighting]) -> Set<ProcessId> {
  claim every root in roots { result.has(root) }
  claim every parent in result { has_children(result, parent, living) }
  claim every id in result { roots.has(id) or has_parent(result, id, living) }

  var children = Map<Int, List<ProcessId>>()
  for at, process in living {
    invariant every pid: Int, id: ProcessId {
      (children.get(pid) is some(ids) and ids.has(id))
        == living[..at].any(it => it.parent == pid and it.id == id)
    }

    children.get_or_insert(process.parent, []).push(process.id)
  }

  var found = Set.of(roots), to_visit = copy roots
  while to_visit.pop() is some(parent) {
    invariant every root in roots { found.has(root) }
    invariant every id in to_visit { found.has(id) }
    invariant every id in found { to_visit.has(id) or has_children(found, id, living) }
    invariant every id in found { roots.has(id) or has_parent(found, id, living) }

    siblings = children.get(parent.pid) else continue
    for at, child in siblings {
      invariant found.has(parent) and every root in roots { found.has(root) }
      invariant every id in to_visit { found.has(id) }
      invariant every id in found {
        id == parent or to_visit.has(id) or has_children(found, id, living)
      }

      invariant every id in found { roots.has(id) or has_parent(found, id, living) }
      invariant every id in siblings[..at] { id.start < parent.start or found.has(id) }

      // A child that's older than its parent had another parent of that pid.
      if child.start >= parent.start and found.add(child) { to_visit.push(child) }
    }
  }

  found
}

spec fn has_children(found: Set<ProcessId>, parent: ProcessId, living: [Sighting]) -> Bool {
  every process in living {
    if is_child(process, parent) { found.has(process.id) }
  }
}

spec fn has_parent(found: Set<ProcessId>, id: ProcessId, living: [Sighting]) -> Bool {
  any process in living {
    process.id == id and any parent in found { is_child(process, parent) }
  }
}
