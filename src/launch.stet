// One launch, from its arrival to its end.
import io
import ./folder { JobFolder }
import ./job

// EX_TEMPFAIL: the job didn't run, and a later launch may.
const not_run_code: u8 = 75

// Returns the guard's exit code.
pub fn run(place: JobFolder, command: job.Words) -> u8 {
  place.create()
  lock = place.try_lock()
    else return io.report(not_run_code, "jobguard: {place.name}: skipped: the lock is busy")
  job.start(command, lock).wait().code()
}
