// A job's process begins as a copy of this program, which becomes the job only once the run is on
// record. So however its guard dies, a job never runs without an entry in the history, or without a
// trail for later guards to follow.
import exec
import io
import unix
import ./descriptors
import ./folder { JobFolder }
import ./job
import ./processes
import ./store

// Returns an exit code if the process doesn't become the job.
pub fn pass(place: JobFolder, command: job.Words) -> u8 {
  claim before exec.replace(_, _) { is_admitted returned true }

  if not is_admitted(place) {
    return io.report(125, "jobguard: {place.name}: no run is on record")
  }

  options = exec.Start { passes_inherited_fds: true, settings: descriptors.job_settings() }
  cause = exec.replace(job.command_of(command), options)
  why: LogLine = if cause is :invalid { "it isn't a program, or has no #! line" } else { "{cause}" }
  io.report(job.exit_code_for(cause), "jobguard: can't run {command[0]}: {why}")
}

// The guard starts this process during its turn, so this waits until it has committed or died.
pub fn is_admitted(place: JobFolder) -> Bool {
  // Only the very process that's on record is admitted, and only once that record is on the disk.
  claim if succeeds and result {
    io.sync(place.path()) returned _ and any store.take_turn returned taken {
      taken.state.latest_run is some(run)
        and last Process.pid returned own
        and processes.identify(own) returned run.trail.job
        and processes.boot_id returned run.trail.boot
    }
  }

  turn = store.take_turn(place)

  // A guard that died in its commit may have left a record that a power cut would undo.
  io.sync(place.path())
  turn.state.latest_run is some(run)
    and run.trail.job == processes.identify(Process.pid())
    and run.trail.boot == processes.boot_id()
}
