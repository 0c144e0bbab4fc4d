// What the history says of launches, and how it's printed.
import server/scenarios { CommandResult, read_file, run_command, start_command, wait, write_file }
import ../main { with_machine }
import ../processes { ProcessTable }
import ./helpers { folder_path, outcomes, story }
import ./jobs { FakeTable, JobLog, Jobs }

with Jobs = JobLog {}, ProcessTable = FakeTable {}

test "the history explains a run while it goes on, and afterward" with scenarios {
  with_machine(() => {
    guard = start_command("run nightly -- work 90 3")
    wait(1s)
    expect story(1) == ["started, as no other run was going", "is still running"]
    expect guard.wait_for_exit(2m) == 3
    expect story(1) == ["started, as no other run was going", "exited with 3 after 1m 30s"]
    expect outcomes() == "#1 run"
  })
}

test "the history can be cut to the latest launches, or printed as JSON" with scenarios {
  with_machine(() => {
    for _ in 0..3 { expect run_command("run nightly -- work 0 0").exit_code == 0 }
    expect outcomes("--last 2") == "#2 run, #3 run"
    expect outcomes("--last 9") == "#1 run, #2 run, #3 run"
    expect run_command("history nightly --json").stdout == read_file("{folder_path}/history.jsonl")
  })
}

test "a damaged line is reported, and the rest of the history is shown" with scenarios {
  with_machine(() => {
    for _ in 0..2 { expect run_command("run nightly -- work 0 0").exit_code == 0 }
    saved = read_file("{folder_path}/history.jsonl") else panic("two launches are over")
    write_file("{folder_path}/history.jsonl", "?{saved[1..]}")
    printed = run_command("history nightly")
    expect printed.stdout.starts_with("#2 ") and printed.exit_code == 125
    expect printed.stderr == "jobguard: these lines of history.jsonl are damaged: [1]\n"
  })
}

test "a job that was never launched has no history" with scenarios {
  with_machine(() => {
    expect run_command("history typo")
      == CommandResult { exit_code: 125, stderr: "jobguard: no job named typo has been launched\n" }
  })
}

test "a guard that fails says why in the history" with scenarios {
  with_machine(() => {
    _ = start_command("run nightly -- work 60 0")
    wait(1s)
    ProcessTable.read.answer_next(:unreadable("no memory"))
    expect run_command("run nightly -- work 0 0").exit_code == 125
    expect outcomes() == "#1 run, #2 abandoned"
    expect story(2)[0].starts_with("its guard failed: the processes can't be listed")
  })
}
