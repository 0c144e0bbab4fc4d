// jobguard run NAME [OPTIONS] -- COMMAND...
// jobguard status NAME
// jobguard history NAME [--last N] [--json]
import cli
import error
import io
import printf
import settings
import unix
import ./folder { JobFolder, Name }
import ./gate
import ./history
import ./holder
import ./job
import ./launch
import ./limits { Limits }
import ./policy { Policy }
import ./queue
import ./replace
import ./store
import ./timing
import ./wording

// Only a replacement signals another guard's job, and only by a process's ID and start time.
claim never uses ProcessControl except [replace.begin, replace.Condemned.finish]
claim never uses ProcessControl except [ProcessControl.signal_exact]

// Keeps a scheduled job from running over itself.
data Options {
  dir: cli.File?,  // where to keep locks and histories (default: ~/.local/state/jobguard)
  action: Action,
}

type Action =
  // launch a job, whose command follows --
  | run(name: Name, command: job.Words, Policy, Limits)
  | status(name: Name)                    // say what a launch would find now, and who is waiting
  | history(name: Name, history.View)     // explain each launch of a job
  | gate(name: Name, command: job.Words)  // only for jobguard's own use

Options is cli.Cli { dir as "--dir DIR", action as "COMMAND" }

// The guard itself failed. env and timeout use the same code.
const failure_code: u8 = 125

// XDG_STATE_HOME is ignored on purpose. A login shell may set it where cron doesn't, and their
// launches would then take different locks.
fn top_folder(dir: cli.File?) -> Path {
  dir?.path()
    else settings.path("HOME/.local/state/jobguard")
    else fail settings.invalid("HOME", "it isn't set, so pass --dir")
}

fn known_job(top: Path, name: Name) -> JobFolder {
  place = JobFolder(top, name)
  if not io.exists(place.path()) { fail error.other("no job named {name} has been launched") }
  place
}

// A line for what's in the way, and one for each waiter.
fn describe_now(place: JobFolder) -> Text {
  turn = store.take_turn(place)
  var text = match holder.examine(place, turn, none) {
    :free(_) => "idle"
    :busy(found) => printf.replace_control_chars(wording.describe(found))
  }

  now = timing.now().steady
  for (number, waiter) in turn.state.ledger.queue() {
    waited = wording.duration(now - waiter.since)
    text.add("\n#{number} is waiting: pid {waiter.guard.pid} has waited for {waited}")
    if queue.is_suspended(waiter) { text.add(" (suspended)") }
  }

  text
}

fn perform(options: Options) -> u8 {
  top = top_folder(options.dir)
  match options.action {
    :run(name, command, policy, limits) =>
      launch.run(launch.Request { place: JobFolder(top, name), command, policy, limits })
    :gate(name, command) => gate.pass(JobFolder(top, name), command)
    :status(name) => {
      Console.print(describe_now(known_job(top, name)))
      0
    }
    :history(name, view) => {
      history.print(known_job(top, name), view)
      0
    }
  }
}

fn main() -> u8 {
  options = cli.read<Options>("jobguard") catch e { return cli.report(e) }
  perform(options) catch e { io.report(failure_code, "jobguard: {e}") }
}
