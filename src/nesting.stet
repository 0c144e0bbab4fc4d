// Makes a job's reports count for every run that it's inside.
//
// Before it starts its job, a guard leaves the job's name in the inner folder of each such run, and
// lists those runs in the job's own state. Whoever looks at one of them then reads this job's
// progress file too. So no guard has to stay alive to pass a report on. None takes another job's
// turn either, since a replacer may have paused the guard that has it.
//
// A guard under another --dir can't do that, so it raises the run's hidden flag instead.
import io
import json { Json }
import settings
import unix
import ./descriptors
import ./family { Family, Trail }
import ./folder { JobFolder, Name }
import ./processes { LockMark, ProcessId, Sighting }
import ./progress { Report }
import ./store

pub data RunId { job: Name, mark: LockMark }

// The progress file is still that of the run that was inside, or else its last report is kept here.
pub type Reports = in_file(inner: LockMark) | ended(last: Moment)

// A run that this job has run inside.
pub data OuterRun { id: RunId, reports: Reports }
pub OuterRun is Json

// Makes the job known to each run that this guard is inside, and returns those.
pub fn enter(place: JobFolder) -> List<RunId> {
  flag_run_elsewhere(place)
  outer = find_outer_runs(place)
  for id in outer {
    entry: Path = "{JobFolder(place.top, id.job).inner_folder(id.mark)}/{place.name}"

    // A run that an earlier version started has no such folder.
    _ = io.open_to_write(entry, durable: false) catch io.Error { reason: :missing, .. } { continue }
  }

  outer
}

// Only the nearest run is flagged. Those around it read its flag, or have been flagged themselves.
fn flag_run_elsewhere(place: JobFolder) {
  flag = settings.path("JOBGUARD_HIDDEN") else return
  if folder_of(folder_of(folder_of(flag.display()))) != io.real_path(place.top) { raise(flag) }
}

// A job's next run removes the last one's hidden flag, so the runs around that need their own.
pub fn pass_on_hidden_flag(place: JobFolder, outer_runs: [OuterRun]) {
  for outer in outer_runs {
    if outer.reports is :in_file(mark) and io.exists(place.hidden_flag(mark)) {
      raise(JobFolder(place.top, outer.id.job).hidden_flag(outer.id.mark))
    }
  }
}

fn raise(flag: Path) {
  // The run may be over, or out of this guard's reach. Then it's left to `has_unknown_job`.
  _ = io.open_to_write(flag, durable: false) catch io.Error {
    reason: :missing | :denied | :read_only,
    ..,
  } {
    return
  }
}

// A job may close its lock or clear its variables, so either serves as a clue. The clues only save
// reading every job's state.
fn find_outer_runs(place: JobFolder) -> List<RunId> {
  named = progress_files_of_lineage().filter_map(path => job_of(path))
  found = runs_around_guard(place, named)
  unexplained = descriptors.lock_offsets()
    .filter(offset => offset > 0 and not found.any(id => id.mark.offset == offset))
  if unexplained.is_empty() { return found }
  runs_around_guard(place, named + folder.jobs_with_runs(place.top, unexplained))
}

// Surveys the runs of these jobs, and of those that they're inside, to see which have this guard.
fn runs_around_guard(place: JobFolder, jobs: [Name]) -> List<RunId> {
  var found = List<RunId>(), seen = Set.of([place.name]), to_visit = copy jobs
  while to_visit.pop() is some(job) {
    if not seen.add(job) { continue }
    glance = store.glance(JobFolder(place.top, job)) else continue
    to_visit.append(glance.outer_runs.map(outer => outer.id.job))
    if glance.latest_run is some(run)
        and run.trail.survey().all().any(process => process.id.pid == Process.pid()) {
      found.push(RunId { job, mark: run.trail.mark })
    }
  }

  found
}

// A variable that's packed has another's name in front.
fn progress_files_of_lineage() -> List<Text> {
  var paths = List<Text>()
  for pid in processes.lineage() {
    entries = processes.environment(pid) catch e {
      if processes.is_out_of_sight(e) { continue } else { fail e }
    }

    for entry in entries {
      if entry.cut_text("JOBGUARD_PROGRESS=") is (_, some(path)) { paths.push(path) }
    }
  }

  paths
}

fn folder_of(path: Str) -> Str { path.cut_last('/').0 }

// The job whose folder a file would be in.
fn job_of(path: Str) -> Name? { Name.of(try folder_of(path).cut_last('/').1) }

// Keeps the last report for the runs that it counts for, before the next run gets a new progress
// file. Runs that are over are dropped.
pub fn keep_last_report(place: JobFolder, outer_runs: [OuterRun]) -> List<OuterRun> {
  outer_runs.filter(outer => not is_over(place, outer.id)).map(outer => {
    if outer.reports is :ended(_) { return outer }

    // A report that was hidden can't have come later than now.
    last = if progress.latest(place) is :seen(at, _) { at } else { Clock.now() }
    OuterRun { id: outer.id, reports: :ended(last) }
  })
}

fn is_over(place: JobFolder, id: RunId) -> Bool {
  store.glance(JobFolder(place.top, id.job)) is some(glance)
    and glance.latest_run?.trail.mark != id.mark
}

pub data Replacement { job: Name, replacer: Int }

// The replacements of these jobs' runs that have told a process to stop. Each goes on record before
// it sends any SIGTERM.
pub fn replacements_of(process: ProcessId, around: [JobFolder]) -> List<Replacement> {
  around.filter_map(outer => {
    run = try store.glance(outer)?.latest_run
    if not run.trail.condemned.has(process) { return none }
    Replacement { job: outer.name, replacer: try run.replacer }
  })
}

// The latest report of a run's own job, and of each that has run inside it.
pub fn reports(place: JobFolder, trail: Trail, family: Family) -> List<Report> {
  claim if succeeds {
    last progress.latest(place, _) returned own and result.first() == own
  }

  entries = io.list_names(place.inner_folder(trail.mark)) catch io.Error { reason: :missing, .. } {
    []
  }

  jobs = entries.filter_map(entry => Name.of(entry))
  id = RunId { job: place.name, mark: trail.mark }
  mapped = family.all().flat_map(process => processes.inodes_mapped_for_writing(process.id.pid))
  var inner = jobs.map(job => inner_report(JobFolder(place.top, job), id, mapped))

  // The flag outlasts the unknown job, which may report just before it ends.
  if has_unknown_job(place, trail, family, jobs) {
    io.make_folders(place.inner_folder(trail.mark), durable: false)
    io.save(place.hidden_flag(trail.mark), "", durable: false)
  }

  if io.exists(place.hidden_flag(trail.mark)) { inner.push(:hidden(:out_of_sight)) }
  [progress.latest(place, mapped)] + inner
}

fn inner_report(inner: JobFolder, id: RunId, mapped: [Int]) -> Report {
  glance = store.glance(inner) else return :hidden(:unreadable(inner.name))
  match glance.outer_runs.first_where(outer => outer.id == id)?.reports {
    some(:ended(last)) => :seen(last, "")
    some(:in_file(mark)) if io.exists(inner.hidden_flag(mark)) => :hidden(:out_of_sight)
    // With no entry, its run is about to go on record, or its state has been restored.
    some(:in_file(_)) | none => progress.latest(inner, mapped)
  }
}

// Looks for a job whose guard couldn't reach this run at all, as under sudo. Every job leads a
// session, and was given a progress file. If its variables are private, its parent gives it away.
fn has_unknown_job(place: JobFolder, trail: Trail, family: Family, inner_jobs: [Name]) -> Bool {
  everyone = family.all()
  everyone.filter(it => it.session == it.id.pid and it.id != trail.job).any(leader => {
    entries = processes.environment(leader.id.pid) catch e {
      if not processes.is_out_of_sight(e) { fail e }
      return everyone.any(it => it.id.pid == leader.parent and is_private_guard(it))
    }

    entries.filter_map(entry => entry.strip_prefix("JOBGUARD_PROGRESS=")).any(file => {
      is_known = job_of(file) is some(job) and (job == place.name or inner_jobs.has(job))
      not is_known or folder_of(folder_of(file)) != io.real_path(place.top)
    })
  })
}

fn is_private_guard(process: Sighting) -> Bool {
  if process.name != "jobguard" { return false }
  _ = processes.environment(process.id.pid) catch e { return e.reason is :denied }
  false
}
