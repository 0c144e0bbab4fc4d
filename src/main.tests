// These tests run the real main on a simulated machine. The scripts in test/ use real processes.
import exec { Script }
import server/scenarios { CommandResult, read_file, run_command, start_command, wait, write_file }

const folder_path = "/home/ann/.local/state/jobguard/nightly"

fn with_machine(scene: fn()) {
  scenarios.run(main, autostart: false, settings: ["HOME=/home/ann"], scene)
}

test "the guard exits with the job's code" with scenarios {
  with_machine(() => {
    Exec.register("report", Script { code: 3 })
    expect run_command("run nightly -- report") == CommandResult { exit_code: 3 }
  })
}

test "a bad command line is refused" with scenarios {
  with_machine(() => {
    expect run_command(each("run nightly", "run ../up -- report", "run '' -- report")).exit_code
      == 2
  })
}

// Returns each launch's number and outcome, as in "#1 run, #2 skipped".
fn outcomes(options: Str = "") -> Text {
  printed = run_command("history nightly {options}")
  expect printed.exit_code == 0
  headings = printed.stdout.lines().filter(line => line.starts_with("#"))
  headings.map(line => line.words().list()).map(words => "{words[0]} {words[2]}").join(", ")
}

// Returns the steps of one launch's story.
fn story(number: Int) -> List<Text> {
  lines = run_command("history nightly").stdout.lines().map(line => copy line)
  start = lines.find_where(line => line.starts_with("#{number} ")) else return []
  rest = lines[start + 1..]
  rest[..rest.find_where(line => line.starts_with("#")) else rest.size].map(
    line => copy line.trim()
  )
}

test "the history explains a run while it goes on, and afterward" with scenarios {
  with_machine(() => {
    Exec.register("report", Script { steps: [:sleep(90s)], code: 3 })
    guard = start_command("run nightly -- report")
    wait(1s)
    expect story(1) == ["started, as no other run was going", "is still running"]
    expect guard.wait_for_exit(2m) == 3
    expect story(1) == ["started, as no other run was going", "exited with 3 after 1m 30s"]
    expect outcomes() == "#1 run"
  })
}

test "the history can be cut to the latest launches, or printed as JSON" with scenarios {
  with_machine(() => {
    Exec.register("report", Script {})
    for _ in 0..3 { expect run_command("run nightly -- report").exit_code == 0 }
    expect outcomes("--last 2") == "#2 run, #3 run"
    expect outcomes("--last 9") == "#1 run, #2 run, #3 run"
    expect run_command("history nightly --json").stdout == read_file("{folder_path}/history.jsonl")
  })
}

test "a damaged line is reported, and the rest of the history is shown" with scenarios {
  with_machine(() => {
    Exec.register("report", Script {})
    for _ in 0..2 { expect run_command("run nightly -- report").exit_code == 0 }
    saved = read_file("{folder_path}/history.jsonl") else panic("two launches are over")
    write_file("{folder_path}/history.jsonl", "?{saved[1..]}")
    printed = run_command("history nightly")
    expect printed.stdout.starts_with("#2 ") and printed.exit_code == 125
    expect printed.stderr == "jobguard: these lines of history.jsonl are damaged: [1]\n"
  })
}

test "a job that was never launched has no history" with scenarios {
  with_machine(() => {
    expect run_command("history typo")
      == CommandResult { exit_code: 125, stderr: "jobguard: no job named typo has been launched\n" }
  })
}
