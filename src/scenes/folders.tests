// A job's folder that has the user's files in it, or has lost the guard's.
import io
import server/scenarios { read_file, remove_file, run_command, start_command, wait, write_file }
import ../fixtures { on_machine }
import ../main { with_machine, with_machine_allowing_overlaps }
import ../processes { ProcessTable }
import ./helpers {
  block_a_child, folder_path, launch_with, saved_entries, stop_between_turns, story,
}
import ./jobs { FakeTable, JobLog, Jobs }

with Jobs = JobLog {}, ProcessTable = FakeTable {}

// The user's files may have the guard's names, or ones like them.
table FileName | text: Str {
  notes        | "notes"
  progress     | "progress"
  guards       | "guards"
  lock         | "lock"
  state        | "state.json"
  history      | "history.jsonl"
  page         | "inner.html"
  numbered     | "inner.7"
  padded       | "inner.007"
  prefix       | "inner."
}

type Shape = text | json | folder

fn put_in_folder(name: FileName, shape: Shape) {
  match shape {
    :text => write_file("{folder_path}/{name.text}", "keep me\n")
    :json => write_file("{folder_path}/{name.text}", "\{\"number\":1}\n")
    :folder => write_file("{folder_path}/{name.text}/week1", "keep me\n")
  }
}

// All that's in the job's folder, with each size and time.
fn folder_contents() -> List<(Text, io.Stat)> {
  on_machine(() => io.walk(folder_path, _ => true).map(entry => (entry.name, entry.stat)))
}

fn expect_refused_untouched() {
  contents = folder_contents()
  wait(1s)
  for action in ["status nightly", "history nightly", "run nightly -- work 0 0"] {
    refused = run_command(action)
    expect refused.exit_code == 125 and refused.stderr.contains("isn't a job's folder")
    expect folder_contents() == contents and Jobs.pids().is_empty()
  }
}

type Loss = folder | contents | state | state_and_history | older_state

fn lose_record(loss: Loss, older_state: Str) {
  match loss {
    :folder | :contents => on_machine(() => {
      io.remove_tree(folder_path)
      if loss is :contents { io.make_private_folders(folder_path) }
    })
    :state => remove_file("{folder_path}/state.json")
    :state_and_history => for file in ["state.json", "history.jsonl"] {
      remove_file("{folder_path}/{file}")
    }
    :older_state => write_file("{folder_path}/state.json", older_state)
  }
}

test "no command changes a folder that has one of the user's files, whatever its name"
    with scenarios {
  with_machine(() => {
    put_in_folder(each(FileName.all), each(Shape.all))
    expect_refused_untouched()
  })
}

test "no command changes a folder that has several of the user's files" (
  shapes: [Shape?; 9],
  first: Shape,
) with scenarios {
  with_machine(() => {
    put_in_folder(:notes, first)
    for at, shape in shapes { put_in_folder(FileName.all[at + 1], shape else continue) }
    expect_refused_untouched()
  })
}

test "the user's files stay in a job's folder, which serves whichever of its own have gone"
    with scenarios {
  with_machine(() => {
    expect run_command("run nightly -- work 0 0").exit_code == 0
    (names, shape) = ([FileName.notes, :page, :numbered, :padded, :prefix], each(Shape.all))
    before = folder_contents()
    for name in names { put_in_folder(name, shape) }
    added = folder_contents().filter(it => not before.has(it))

    for gone in each("", "state.json history.jsonl").words() { remove_file("{folder_path}/{gone}") }
    for gone in each("", "guards", "lock").words() { remove_file("{folder_path}/{gone}") }
    expect run_command("run nightly -- work 0 0").exit_code == 0
    expect added.all(it => folder_contents().has(it))
  })
}

test "a guard whose record has gone says so, and exits with its job's code" with scenarios {
  set_time_limit(120s)
  with_machine(() => {
    _ = launch_with("")
    older_state = read_file("{folder_path}/state.json") else panic("a launch is over")
    (retries, code, is_between_tries) =
      each((0, 0, false), (0, 7, false), (1, 7, false), (1, 7, true))
    guard = start_command("run nightly --retries {retries} -- work 60 {code}")
    wait(1s)
    if is_between_tries {
      block_a_child(of: 1)
      wait(1m)
    }

    lose_record(each(Loss.all), older_state)
    expect guard.wait_for_exit(2m) == code and Jobs.pids().size == 2
    expect guard.stderr().starts_with("jobguard: nightly #2: is no longer on record")
  })
}

test "a guard whose record has gone changes no entry of a later launch that has its number"
    with scenarios {
  set_time_limit(120s)
  with_machine_allowing_overlaps(() => {
    running = start_command("run nightly --retries {each(0, 1)} -- work 60 3")
    wait(1s)
    waiting = start_command("run nightly --if-busy wait --max-wait 30s -- work 0 4")
    wait(1s)
    stop_between_turns(waiting)
    lose_record(each(Loss.folder, :contents, :state), "")

    for code in [8, 9] {
      _ = start_command("run nightly --if-busy wait -- work 90 {code}")
      wait(1s)
    }

    if each(true, false) { waiting.signal(:term) }
    waiting.signal(:cont)
    wait(10m)
    expect running.exit_code() == 3 and not Jobs.commands().has("work 0 4")
    expect saved_entries().map(entry => (entry.number, entry.outcome, entry.ending?.exit_code))
      == [(1, :run, 8), (2, :run, 9)]
    for number in [1, 2] {
      expect story(number).all(
        step => step.starts_with("waited, ")
          or step.starts_with("started")
          or step == "exited with {number + 7} after 1m 30s"
      )
    }
  })
}
