// What the tests of several modules share.
import server/scenarios { main_host }
import ./folder { JobFolder }

// A job's folder, which this makes if it isn't there yet.
pub fn nightly() -> JobFolder {
  place = JobFolder("jobs", "nightly")
  place.create()
  place
}

// Does something on a scenario's simulated machine, where it mustn't fail.
pub fn on_machine<R: Owned, E: Shown>(action: fn() -> R fails E) -> R {
  main_host().run_function(() => action() catch e { panic("{e}") })
}

// What /proc/PID/stat says of a process. With no `session`, it leads one of its own. `wchan` and
// `wait_status` matter only in a zombie.
pub data ProcStat {
  pid: Int,
  name: Text = "sh",
  state: Text = "S",
  parent: Int = 1,
  session: Int? = none,
  threads: Int = 1,
  start: Int = 500,
  wchan: Int = 0,
  wait_status: Int = 0,
}

// The process group is always 8, so that a guard that took it for the session would be caught.
pub fn ProcStat.line(self) -> Text {
  "{@pid} ({@name}) {@state} {@parent} 8 {@session else @pid}"
    + " 0 -1 4194304 245 117 1 1 0 0 0 0 20 0 {@threads} 0 {@start}"
    + " 2654208 386{" 0".repeat(10)} {@wchan}{" 0".repeat(16)} {@wait_status}\n"
}

pub fn ProcStat.path(self) -> Text { "/proc/{@pid}/stat" }
