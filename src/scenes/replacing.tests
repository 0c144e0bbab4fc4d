// Replacing a stuck run.
import exec
import server/scenarios { run_command, start_command, wait }
import ../main { with_machine }
import ../processes { ProcessTable }
import ./helpers {
  block_a_child, displacing, launch_with, outcomes, queued, replacing, report, run_order, status,
  story,
}
import ./jobs { FakeTable, JobLog, Jobs }

with Jobs = JobLog {}, ProcessTable = FakeTable {}

test "a stuck run is replaced, and both stories say so" with scenarios {
  with_machine(() => {
    first = start_command("run nightly --silence 5m -- work 9000 0")
    wait(6m)
    second = run_command(replacing)
    expect second.exit_code == 0 and first.wait_for_exit(1s) == 143
    expect second.stderr.starts_with("jobguard: nightly #2: replaced #1, as #1 is stuck")
    expect outcomes() == "#1 run, #2 run"
    expect story(1)[1] == "was told to stop by #2" and story(2)[1] == "#1 stopped at SIGTERM"
  })
}

test "a waiter leaves the queue as it begins a replacement, and can't be displaced" with scenarios {
  with_machine(() => {
    _ = launch_with("--silence 5m", seconds: 9000)
    _ = launch_with("--if-busy wait")
    _ = launch_with("{displacing(2)} --if-stuck replace")
    expect queued() == [2, 3]

    block_a_child()
    wait(5m + 5s)
    expect status().starts_with("another launch is replacing #1") and queued() == [2]
    _ = launch_with(displacing(2))
    Jobs.set_blocked(none)
    wait(1m)
    expect run_order() == [1, 3, 2, 4]
  })
}

test "a replaced run sets no pace, even if it exits with 0" with scenarios {
  with_machine(() => {
    first = start_command("run nightly --silence 5m -- tidy 9000 0")
    wait(6m)
    _ = start_command("run nightly --if-stuck replace -- work 9000 0")
    expect first.wait_for_exit(1m) == 0
    wait(1h)
    expect status().starts_with("#2 is going: ") and status().ends_with("(no limit yet)")
  })
}

test "a launch that can't kill all of a run is abandoned, and starts nothing" with scenarios {
  with_machine(() => {
    _ = start_command("run nightly --silence 5m -- work 9000 0")
    wait(6m)
    block_a_child()

    // It spends 1s on the pause, 10s on the grace period and 10s on SIGKILL.
    second = start_command(replacing)
    expect second.wait_for_exit(20s) is none and second.wait_for_exit(2s) == 75
    expect story(2)[1] == "gave up, as cp (pid 77) of #1 can't be killed"
    expect run_command("run nightly -- work 0 0").exit_code == 75

    Jobs.set_blocked(none)
    expect run_command("run nightly -- work 0 0").exit_code == 0
    expect outcomes() == "#1 run, #2 abandoned, #3 skipped, #4 run"
  })
}

test "a run is judged by its own allowed silence, and not the newcomer's" with scenarios {
  with_machine(() => {
    first = start_command("run nightly --silence 5m -- work 3000 0")
    for _ in 0..10 {
      wait(299s)
      expect run_command("run nightly --silence 1s --if-stuck replace -- work 0 0").exit_code == 75
      report("")
    }

    expect first.wait_for_exit(1m) == 0
  })
}

// A simulated job never shows as paused, so the newcomer spends a second trying.
test "a run that reports while it's being paused is spared" with scenarios {
  with_machine(() => {
    first = start_command("run nightly --silence 5m -- work 400 0")
    wait(6m)
    second = start_command(replacing)
    wait(500ms)
    report("just in time")
    expect second.wait_for_exit(1m) == 75 and first.wait_for_exit(1m) == 0
  })
}

test "a command that can't be run replaces nothing" with scenarios {
  with_machine(() => {
    first = start_command("run nightly --silence 5m -- work 400 0")
    wait(6m)
    Exec.find.answer_next(:failed(:missing))
    expect run_command(replacing).exit_code == 127 and first.wait_for_exit(1m) == 0
  })
}
