import system { FakeDisk }
import tasks
import ./fixtures { nightly }

with Fs, Disk, FileInfo, FileControl = FakeDisk.new()

fn skip_one() {
  var turn = take_turn(nightly())
  number = turn.state.ledger.arrive(Clock.now(), ["report"])
  turn.state.ledger.close(number, :skipped, "busy")
  turn.commit()
}

fn archived() -> List<Int> {
  var numbers = List<Int>()
  expect take_turn(nightly()).archive().each_entry(entry => numbers.push(entry.number)).is_empty()
  numbers
}

test "a launch stays open for as long as its guard is present" {
  var turn = take_turn(nightly())
  number = turn.state.ledger.arrive(Clock.now(), ["report"])
  shown = presence.show(turn, number)
  turn.commit()
  _ = take turn
  expect take_turn(nightly()).state.ledger.open.has(1)

  _ = take shown
  expect take_turn(nightly()).state.ledger.closed.map(entry => entry.outcome) == [:abandoned]
}

test "what a crash left past the committed history doesn't count, and is written over" {
  skip_one()
  path: Path = "jobs/nightly/history.jsonl"
  first_line = io.read(path)
  io.save(path, concat([first_line, first_line, first_line, "\{\"numb"]))
  expect archived() == [1]
  skip_one()
  expect archived() == [1, 2] and io.read_text(path).lines().size == 2
}

test "the history can be rotated" {
  skip_one()
  skip_one()
  io.rename("jobs/nightly/history.jsonl", "old")
  skip_one()
  expect archived() == [3]
}

test "after a rotation, an entry that was never committed doesn't count" {
  skip_one()
  var turn = take_turn(nightly())
  _ = turn.state.ledger.arrive(Clock.now(), ["report"])
  turn.commit()
  _ = take turn
  io.rename("jobs/nightly/history.jsonl", "old")

  // A guard closes #2, and dies halfway through its commit.
  _ = take_turn(nightly()).write_entries()
  skip_one()
  expect archived() == [2, 3]
}

test "the history is kept if the state is lost or damaged" {
  skip_one()
  history = io.read("jobs/nightly/history.jsonl")
  path: Path = "jobs/nightly/state.json"
  if each(true, false) { io.remove(path) } else { io.save(path, "\{") }
  expect skip_one() fails error.Error { .. }
  expect io.read("jobs/nightly/history.jsonl") == history
}

const history_file: Path = "jobs/nightly/history.jsonl"
const state_file: Path = "jobs/nightly/state.json"

test "the history is kept if the state is restored from a backup" {
  skip_one()
  backup = io.read(state_file)
  skip_one()
  skip_one()
  io.save(state_file, backup)
  skip_one()
  expect archived() == [1, 2, 3, 4]
}

test "no number is used again if the backup is older than a rotation" {
  for _ in 0..3 { skip_one() }
  backup = io.read(state_file)
  io.remove(history_file)
  skip_one()
  io.save(state_file, backup)
  skip_one()
  expect archived() == [4, 5]
}

test "numbers are used again if the history is away when the state goes back, but no entry is lost" {
  skip_one()
  backup = io.read(state_file)
  for _ in 0..2 { skip_one() }
  io.rename(history_file, "old")
  io.save(state_file, backup)
  _ = tasks.sleep(1h)
  skip_one()
  io.save(history_file, io.read("old") + io.read(history_file))
  skip_one()
  expect archived() == [1, 2, 3, 2, 4]
}

test "a history that was moved away may be put back" {
  skip_one()
  skip_one()
  io.rename(history_file, "old")
  expect archived().is_empty()
  io.rename("old", history_file)
  skip_one()
  expect archived() == [1, 2, 3]
}

test "an edit to the history costs no launch its entry" {
  skip_one()
  skip_one()
  history = io.read_text(history_file)
  io.save(history_file, each(history.replace("report", "[redacted]"), copy history.trim()))
  skip_one()
  expect archived() == [1, 2, 3]
}

// What may happen to a job's files between launches.
type Mishap =
  | launch
  | crash_in_commit
  | back_up_state
  | restore_state
  | move_history_away
  | put_history_back
  | lengthen_lines
  | drop_last_newline

// A launch arrives, and its guard dies.
fn arrive_and_die() {
  var turn = take_turn(nightly())
  _ = turn.state.ledger.arrive(Clock.now(), ["report"])
  turn.commit()
}

fn text_of(path: Path) -> Text {
  io.read_text(path) catch io.Error { reason: :missing, .. } { "" }
}

test "whatever is done to the files, each launch that was over stays in the history once" (
  mishaps: [Mishap; 8],
) {
  // The history that's moved away is put back in front of what has been added since.
  var launches = 0, backup = "", moved_away = ""
  var steps: List<Mishap> = [:launch, :back_up_state]
  steps.extend(mishaps)
  steps.push(:put_history_back)
  for mishap in steps {
    match mishap {
      :launch => {
        skip_one()
        launches += 1
      }
      :crash_in_commit => {
        arrive_and_die()
        launches += 1
        _ = take_turn(nightly()).write_entries()
        skip_one()
        launches += 1
      }
      :back_up_state => {
        arrive_and_die()
        backup = io.read_text(state_file)
        skip_one()
        launches += 2
      }
      // Only the history can say which numbers have been used since the backup, so a guard has to
      // see the two together.
      :restore_state => if moved_away.is_empty() {
        io.save(state_file, backup)
        _ = take_turn(nightly())
      }
      :move_history_away => {
        moved_away.add(text_of(history_file).lines().map(line => "{line}\n").join(""))
        io.remove(history_file)
      }
      :put_history_back =>
        io.save(history_file, replace(edit moved_away, "") + text_of(history_file))
      :lengthen_lines => io.save(history_file, text_of(history_file).replace("report", "a report"))
      :drop_last_newline => io.save(history_file, text_of(history_file).trim())
    }
  }

  skip_one()
  expect archived() == List.filled_by(launches + 1, at => at + 1)
}

test "a job's folder serves after a power cut at any point in its first use" {
  place = nightly()
  is_launch = each(true, false)
  Disk.power_loss_after = each(0..12)
  {
    if is_launch {
      arrive_and_die()
    } else {
      _turn = take_turn(place)
      _ = place.try_lock()
    }
  } catch _ {}

  Disk.restart(each(0..10))
  skip_one()
  expect not archived().is_empty()
}
