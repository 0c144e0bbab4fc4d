// The order in which waiters start.
import server/scenarios { CommandResult, move_clock, run_command, wait }
import ../main { with_machine }
import ../processes { ProcessTable }
import ./helpers {
  launch_with, pid_of, queued, resume, run_order, show_state, status, stop_between_turns, story,
  suspend,
}
import ./jobs { FakeTable, JobLog, Jobs }

with Jobs = JobLog {}, ProcessTable = FakeTable {}

test "waiters start in the order of their numbers" with scenarios {
  with_machine(() => {
    _ = launch_with("", seconds: 60)
    for _ in 0..6 { _ = launch_with("--if-busy wait", seconds: 1) }
    expect queued() == [2, 3, 4, 5, 6, 7]
    wait(2m)
    expect run_order() == [1, 2, 3, 4, 5, 6, 7] and status() == "idle"
  })
}

test "status says how long each waiter has waited, whatever the date does" with scenarios {
  with_machine(() => {
    _ = launch_with("", seconds: 600)
    (second, third) = (launch_with("--if-busy wait"), launch_with("--if-busy wait"))
    move_clock(24h)
    wait(2m + 3500ms)
    expect status().starts_with("#1 is going: ")
      and status().lines()[1..] == [
        "#2 is waiting: pid {pid_of(second)} has waited for 2m 5s",
        "#3 is waiting: pid {pid_of(third)} has waited for 2m 4s",
      ]
  })
}

test "a launch that finds the job free, but others waiting, follows --if-busy" with scenarios {
  with_machine(() => {
    first = launch_with("", seconds: 60)
    waiters = List.filled_by(2, _ => launch_with("--if-busy wait"))

    // This machine's /proc doesn't show that they're suspended.
    for waiter in waiters { stop_between_turns(waiter) }
    expect first.wait_for_exit(1m) == 0 and status().starts_with("idle\n#2 is waiting: ")
    expect run_command("run nightly --if-slow wait --if-stuck replace -- work 0 0")
      == CommandResult {
        exit_code: 75,
        stderr: "jobguard: nightly #4: skipped, as #2 is ahead of it in the queue\n",
      }

    _ = launch_with("--if-busy wait")
    wait(1m)
    expect story(5) == ["waited, as #2 is ahead of it in the queue"]
    for waiter in waiters { waiter.signal(:cont) }
    wait(1m)
    expect run_order() == [1, 2, 3, 5]
  })
}

test "a suspended waiter is passed over until it resumes, and keeps its place" with scenarios {
  with_machine(() => {
    _ = launch_with("", seconds: 60)
    waiters = List.filled_by(3, _ => launch_with("--if-busy wait", seconds: 60))
    suspend(waiters[0])
    expect status().lines().map(line => line.ends_with("s (suspended)"))
      == [false, true, false, false]
    wait(90s)
    expect status().starts_with("#3 is going") and queued() == [2, 4]
    resume(waiters[0])
    wait(5m)
    expect run_order() == [1, 3, 2, 4]
  })
}

test "the launch that's said to be ahead is the first that isn't passed over" with scenarios {
  with_machine(() => {
    first = launch_with("", seconds: 60)
    waiters = List.filled_by(3, _ => launch_with("--if-busy wait"))
    for waiter in waiters { stop_between_turns(waiter) }
    show_state(pid_of(waiters[0]), "T")
    expect first.wait_for_exit(1m) == 0
    expect run_command("run nightly -- work 0 0").stderr.contains("#3 is ahead of it in the queue")
  })
}

test "a waiter may give up or replace from any place, and a replacer goes first" with scenarios {
  with_machine(() => {
    _ = launch_with("--silence 5m", seconds: 9000)
    for options in ["", "--max-wait 1m", "--if-stuck replace", ""] {
      _ = launch_with("--if-busy wait {options}")
    }

    wait(2m)
    expect queued() == [2, 4, 5]
    wait(4m)
    expect run_order() == [1, 4, 2, 5]
  })
}
