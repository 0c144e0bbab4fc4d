// Trying a failed job again.
import unix
import server/scenarios { main_host, read_file, run_command, start_command, wait }
import ../main { with_machine }
import ../processes { ProcessTable }
import ./helpers {
  block_a_child, folder_path, launch_with, outcomes, passed_on, queued, replacing, report, resume,
  run_order, saved_entries, status, stop_between_turns, story, suspend,
}
import ./jobs { FakeTable, JobLog, Jobs }

with Jobs = JobLog {}, ProcessTable = FakeTable {}

table Stop       | exit_code: Int {
  job_killed     | 137
  guard_signaled | 3
  guard_killed   | 137
  replaced       | 3
}

// Starts a launch whose first try fails after a minute, and leaves a child.
fn fail_with_leftover(options: Str) -> scenarios.HostProcess {
  guard = start_command("run nightly --retries 1 {options} -- work 60 7 0")
  wait(1s)
  block_a_child()
  wait(2m)
  guard
}

test "a job that fails is tried again, until it succeeds or has no tries left" with scenarios {
  with_machine(() => {
    (retries, tries, code) = each((0, 1, 7), (1, 2, 8), (2, 3, 0), (3, 3, 0))
    failures = List.filled_by(tries - 1, at => "try {at + 1} of {retries + 1} exited with {at + 7}")
    arrived = main_host().run_function(() => Clock.now())
    ran = run_command("run nightly --retries {retries} -- work 90 7 8 0")
    expect ran.exit_code == code and Jobs.pids().size == tries
    expect ran.stderr == failures.map(step => "jobguard: nightly #1: {step}\n").join("")
    expect story(1)[0] == "started, as no other run was going"
    expect story(1)[1..] == failures + ["exited with {code} after 1m 30s"]
    expect outcomes() == "#1 run" and status() == "idle"

    [entry] = saved_entries() else panic("one launch")
    expect entry.started is some(started) and started - arrived < 1s
    expect entry.ending is some(ending) and ending.exit_code == code and ending.run_time < 91s
  })
}

test "--retries takes a whole number, 0 or more" with scenarios {
  with_machine(() => {
    for word in ["-1", "1.5", "", "two", "1e3"] {
      refused = run_command("run nightly --retries={word} -- work 0 0")
      expect refused.exit_code == 2 and refused.stderr.contains("--retries")
    }

    expect run_command("run nightly --retries {Int.max_value()} -- work 0 7 0").stderr
      == "jobguard: nightly #1: try 1 of 9223372036854775808 exited with 7\n"
  })
}

test "each try is a fresh run, and only one that succeeds sets the pace" with scenarios {
  with_machine(() => {
    guard = start_command("run nightly --silence 5m --retries 1 -- work 600 1 0")
    wait(1m)
    report("page 1")
    wait(8m)
    expect status().starts_with("#1 is stuck: ")
    wait(2m + 500ms)
    expect status()
      == "#1 is going: pid {Jobs.pids()[1]} has run for 1m 0s, silent for 1m 0s (5m 0s allowed)"
    expect read_file("{folder_path}/progress") == ""
    expect guard.wait_for_exit(10m) == 0

    expect run_command("run nightly --retries 1 -- work 900 1").exit_code == 1
    _ = launch_with("", seconds: 60)
    expect status().contains("(recent runs took up to 10m 0s)")
  })
}

test "no try follows a signal to the job or its guard, the guard's death or a replacement"
    with scenarios {
  with_machine(() => {
    guard = start_command("run nightly --silence 1m --retries 2 -- tidy 600 3")
    wait(2m)
    stop = each(Stop.all)
    match stop {
      :job_killed => scenarios.process_with_pid(Jobs.pids()[0]).signal(:kill)
      :guard_signaled => guard.signal(:term)
      :guard_killed => guard.signal(:kill)
      :replaced => expect run_command(replacing).exit_code == 0
    }

    expect guard.wait_for_exit(1s) == stop.exit_code
    wait(1h)
    expect Jobs.pids().size == (if stop is :replaced { 2 } else { 1 }) and status() == "idle"
    expect not story(1).any(step => step.starts_with("try ")) and guard.stderr() == ""
  })
}

test "no try follows a signal that comes after the job has failed" with scenarios {
  with_machine(() => {
    guard = start_command("run nightly --retries 1 -- work 60 7")
    wait(1s)
    Jobs.set_listing_time(10s)  // The guard looks twice between tries.
    wait(each(65s, 75s))
    guard.signal(each(passed_on))
    expect guard.wait_for_exit(1m) == 7 and Jobs.pids().size == 1
    expect story(1)[1..] == ["exited with 7 after 1m 0s"]
  })
}

test "a launch's tries come before every waiter, even one that it passed over" with scenarios {
  with_machine(() => {
    _ = launch_with("", seconds: 60)
    second = launch_with("--if-busy wait")
    suspend(second)
    _ = start_command("run nightly --if-busy wait --retries 2 -- work 60 1")
    wait(90s)
    resume(second)
    _ = launch_with("--if-busy wait")
    wait(2m)
    expect Jobs.pids().size == 4 and status().starts_with("#3 is going") and queued() == [2, 4]
    wait(1m)
    expect run_order() == [1, 3, 2, 4]
  })
}

test "a try waits for what the last one left behind, and still comes before other launches"
    with scenarios {
  with_machine(() => {
    guard = fail_with_leftover("")
    expect status().starts_with("#1 has ended but left cp (pid 77)")
    expect run_command("run nightly -- work 0 0").exit_code == 75
    _ = launch_with("--if-busy wait")
    expect Jobs.pids().size == 1 and guard.stderr() == "" and queued() == [3]
    waited = "exited with 7, and waited to try again, as #1 has ended but left cp (pid 77)"
    expect story(1)[1].starts_with(waited)

    Jobs.set_blocked(none)
    wait(1s)
    expect status().starts_with("#1 is going") and guard.wait_for_exit(1m) == 0
    expect story(1)[1].starts_with(waited)
    expect story(1)[2..] == ["try 1 of 2 exited with 7", "exited with 0 after 1m 0s"]
    wait(1s)
    expect outcomes() == "#1 run, #2 skipped, #3 run"
  })
}

test "a signal or --max-wait ends the wait for a next try, and the failed one is the last"
    with scenarios {
  with_machine(() => {
    guard = fail_with_leftover("--max-wait 5m")
    if each(true, false) {
      guard.signal(each(passed_on))
      expect guard.wait_for_exit(1s) == 7
    } else {
      expect guard.wait_for_exit(3m + 58s) is none and guard.wait_for_exit(2s) == 7
      why = "gave up on another try after waiting 5m 0s, as #1 has ended but left cp (pid 77)"
      expect story(1)[2].starts_with(why) and guard.stderr().contains(why)
    }

    expect story(1).last() == "exited with 7 after 1m 0s, and left behind cp (pid 77)"
    expect not story(1).any(step => step.starts_with("try ")) and Jobs.pids().size == 1
    expect run_command("run nightly -- work 0 0").exit_code == 75
  })
}

test "a launch that replaces a failed try's leftovers goes next, and no try follows"
    with scenarios {
  with_machine(() => {
    guard = fail_with_leftover("--silence 1m")
    stop_between_turns(guard)
    second = start_command("run nightly --if-leftover replace -- work 0 0")
    wait(5s)
    Jobs.set_blocked(none)
    expect second.wait_for_exit(1s) == 0
    guard.signal(:cont)
    expect guard.wait_for_exit(1s) == 7 and Jobs.pids().size == 2
    expect story(1)[2] == "was told to stop by #2" and status() == "idle"
  })
}

test "a launch replaces its failed try's leftovers once they're too silent, and then tries again"
    with scenarios {
  with_machine(() => {
    guard = fail_with_leftover("--silence 5m --if-leftover replace --grace 1m")
    report("helper")
    wait(4m + 59s)
    expect status().starts_with("#1 has ended but left cp (pid 77)")

    wait(10s)
    expect status() == "#1 is replacing its leftovers, to try again"
    expect run_command("run nightly --if-leftover replace -- work 0 0").exit_code == 75
    _ = launch_with("--if-busy wait --if-leftover replace", seconds: 600)
    expect Jobs.pids().size == 1

    Jobs.set_blocked(none)
    expect guard.wait_for_exit(61s) == 0
    why = "replaced its leftovers, as #1 has ended but left cp (pid 77), silent for 5m"
    expect story(1)[2].starts_with(why) and guard.stderr().contains(why)
    expect story(1)[3..] == [
      "its leftovers stopped at SIGTERM",
      "try 1 of 2 exited with 7",
      "exited with 0 after 1m 0s",
    ]
    expect saved_entries().all(entry => entry.replaced_by is none)

    wait(1s)
    expect status().starts_with("#3 is going") and status().contains("recent runs took up to 1m 0s")
  })
}

test "a launch leaves its own leftovers alone without --if-leftover replace, or with no try to come"
    with scenarios {
  with_machine(() => {
    options = each(
      "--retries 1 --if-stuck replace",
      "--retries 1 --if-leftover skip",
      "--retries 1 --if-leftover wait",
      "--if-leftover replace",
    )

    guard = start_command("run nightly --silence 1s {options} -- work 60 7")
    wait(1s)
    block_a_child()
    wait(5m)
    expect ProcessControl.signal_exact never called
    Jobs.set_blocked(none)
    expect guard.wait_for_exit(2m) == 7
    expect Jobs.pids().size == if options.contains("--retries") { 2 } else { 1 }
  })
}

test "a failed try is the last if its leftovers can't be killed, or a signal comes as they're replaced"
    with scenarios {
  with_machine(() => {
    guard = fail_with_leftover("--silence 1s --if-leftover replace --grace 2m")
    if each(true, false) {
      guard.signal(each(passed_on))
      wait(1s)
      Jobs.set_blocked(none)
      expect guard.wait_for_exit(1s) == 7
    } else {
      expect guard.wait_for_exit(2m) == 7
      expect story(1)[3]
        == "gave up on another try, as cp (pid 77) of its leftovers can't be killed"
      expect run_command("run nightly -- work 0 0").exit_code == 75
      Jobs.set_blocked(none)
    }

    expect Jobs.pids().size == 1 and status() == "idle"
    expect saved_entries().any(entry => entry.number == 1 and entry.ending?.exit_code == 7)
  })
}
