// The history command.
import cli
import io
import json
import printf
import shlex
import time
import ./archive { Archive }
import ./folder { JobFolder }
import ./ledger { Entry, Launch }
import ./store

pub type Count = Int where it >= 1

pub data View {
  last: Count?,  // show only the latest N launches
  json: Bool,    // print a line of JSON for each launch that's over
}

pub View is cli.Cli { last as "-n --last N" }

// The lines of the history that can't be read.
pub data Damaged { lines: List<Int> }

Damaged is Shown {
  fn text(self) -> LogLine { "these lines of history.jsonl are damaged: {@lines}" }
}

// Prints the launches in the order that they arrived.
pub fn print(place: JobFolder, view: View) {
  (launches, archived) = snapshot(place)
  first = if view.last is some(count) { launches.arrivals - count + 1 } else { 1 }

  var blocks = List<(Int, Text)>()
  damaged = archived.each_entry(entry => {
    if entry.number >= first { blocks.push((entry.number, view.show(entry))) }
  })

  for entry in launches.closed {
    if entry.number >= first { blocks.push((entry.number, view.show(entry))) }
  }

  for number, launch in launches.open {
    if number >= first and not view.json { blocks.push((number, show_open(launch))) }
  }

  blocks.sort_by_int(block => block.0)
  io.with_stdout(add => for (_, block) in blocks { add(block) })
  if not damaged.is_empty() { fail Damaged { lines: damaged } }
}

// The turn ends here, so that a long history or a slow reader holds up no launch.
fn snapshot(place: JobFolder) -> (ledger.Ledger, Archive) {
  turn = store.take_turn(place)
  (turn.state.ledger, turn.archive())
}

fn View.show(self, entry: Entry) -> Text {
  if @json { return json.encode(entry) + "\n" }
  block(entry.number, entry.arrived, entry.outcome.name, entry.command, entry.story)
}

fn show_open(launch: Launch) -> Text {
  if launch.started is none {
    block(launch.number, launch.arrived, "waiting", launch.command, launch.story)
  } else {
    block(launch.number, launch.arrived, "run", launch.command, launch.story + ["is still running"])
  }
}

fn block(number: Int, arrived: Moment, outcome: Str, command: [Text], story: [Text]) -> Text {
  when = time.Timestamp.of(arrived.round_down(1s))
  words = shlex.join(command.map(word => word[..]))
  var text = "#{number}  {when}  {outcome.pad_end(9)}  {printf.replace_control_chars(words)}\n"
  for step in story { text.add("    {printf.replace_control_chars(step)}\n") }
  text
}
