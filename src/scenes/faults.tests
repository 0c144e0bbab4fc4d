// Launches under simulated crashes, power cuts and disk failures.
import io
import tasks
import unix
import server/scenarios { power_loss, run_command, start_command, wait }
import ../fixtures { on_machine }
import ../main { with_machine }
import ../processes { ProcessTable }
import ./helpers {
  block_a_child, displacing, folder_path, launch_with, outcomes, queued, replacing, report,
  saved_entries, story,
}
import ./jobs { FakeTable, JobLog, Jobs }

with Jobs = JobLog {}, ProcessTable = FakeTable {}

// Lets every job end, and checks that the job is free again and that the history adds up.
fn expect_all_accounted_for(codes: [Int]) {
  wait(3h)
  expect run_command("run nightly -- work 0 0").exit_code == 0
  entries = saved_entries()
  expect entries.map(entry => entry.number) == List.filled_by(entries.size, at => at + 1)

  // Only a guard that failed or died may be missing, having never recorded its arrival.
  expect codes.count(code => code is 0 | 75) + 1 <= entries.size <= codes.size + 1
  expect entries.count(entry => entry.outcome is :skipped) >= codes.count(code => code == 75)
  expect entries.count(entry => entry.outcome is :run) >= Jobs.pids().size
  expect entries.count(entry => entry.ending?.exit_code == 0) <= Jobs.pids().size
}

// With no `faults` to replay, it tries all kinds.
fn displace_under_faults(faults: Str) {
  with_machine(() => {
    _ = launch_with("", seconds: 5)
    second = launch_with(displacing(1))
    simulate(replay: faults, () => {
      for _ in 0..2 { _ = start_command("run nightly {displacing(1)} -- work 0 0") }
      wait(1s)
    })

    expect queued().size <= 1
    code = second.wait_for_exit(1h) else panic("nothing holds it up")
    expect_all_accounted_for([0, 0, 125, 125])
    displaced =
      saved_entries().filter(entry => entry.story.any(step => step.starts_with("gave its")))
    expect displaced.all(entry => entry.outcome is :abandoned)
    expect Jobs.pids().size <= saved_entries().size - displaced.size
    if code is 0 | 75 {
      expect (code == 75) == displaced.any(entry => entry.number == 2)
    }
  })
}

test "whatever fails among three launches at once, none overlap and each is in the history once"
    with scenarios {
  set_time_limit(300s)
  with_machine(() => {
    policies = ["skip", "wait", "wait"]
    codes = simulate(() => tasks.map(policies, policy => {
      run_command("run nightly --if-busy {policy} -- work 1 0").exit_code
    }))

    expect_all_accounted_for(codes)
  })
}

test "whatever fails while two launches replace a run, none overlap and each is in the history once"
    with scenarios {
  set_time_limit(300s)
  with_machine(() => {
    _ = start_command("run nightly --silence 5m -- work 9000 0")
    wait(6m)
    codes = simulate(() => tasks.map_index(2, _ => run_command(replacing).exit_code))
    expect_all_accounted_for(codes + [0])
  })
}

test "whatever fails while two launches displace a waiter, the limit holds and none is lost"
    with scenarios {
  set_time_limit(300s)
  displace_under_faults("")
}

test "a waiter doesn't say that it was displaced while a power cut could undo that" with scenarios {
  displace_under_faults(
    [8, 9, 1].map(call => "error(Disk.sync_yielding, {call}, failed(other))").join(", ")
  )
}

test "whatever fails while a launch tries again, its tries stay together and within its limit"
    with scenarios {
  set_time_limit(300s)
  with_machine(() => {
    (retried, other) = ("work 1 7 {each(0, 7)}", "work 0 0")
    first = start_command("run nightly --retries 2 -- {retried}")
    wait(500ms)
    code = simulate(() => run_command("run nightly --if-busy wait -- {other}").exit_code)
    wait(1h)

    starts = Jobs.commands()
    tries = starts.count(command => command == retried)
    most = if retried.ends_with("0") { 2 } else { 3 }
    expect tries <= most and starts[..tries].all(command => command == retried)

    // SIGTERM is among the faults, and rightly leaves the first try as the last.
    was_signaled = Signals.received.calls.any(call => call.result is some(:ok(_)))
    if first.exit_code() is some(0 | 7) and not was_signaled { expect tries >= 2 }

    // A try that's on record may have been cut off before it could begin.
    failures = story(1).filter(step => step.starts_with("try "))
    expect tries - 1 <= failures.size <= 2

    expect run_command("run nightly -- work 0 0").exit_code == 0
    entries = saved_entries()
    expect entries.map(entry => entry.number) == List.filled_by(entries.size, at => at + 1)
    expect entries[0].outcome is :run and (if code == 0 { 3 } else { 2 }) <= entries.size <= 3
  })
}

test "whatever fails while a launch replaces its leftovers, no other comes between its tries"
    with scenarios {
  set_time_limit(300s)
  with_machine(() => {
    first =
      start_command("run nightly --retries 1 --silence 1s --if-leftover replace -- work 2 7 0")
    wait(500ms)
    block_a_child()
    simulate(() => {
      _ = start_command("run nightly --if-busy wait -- work 0 0")
      wait(3s)
      expect Jobs.pids().size == 1
      Jobs.set_blocked(none)
      wait(1s)
    })

    wait(3h)  // One of the faults holds a job up for over an hour.
    tries = Jobs.commands().count(command => command == "work 2 7 0")
    expect tries <= 2 and Jobs.commands()[..tries].all(command => command == "work 2 7 0")
    if first.exit_code() == 0 { expect tries == 2 }
    expect run_command("run nightly -- work 0 0").exit_code == 0
    entries = saved_entries()
    expect entries.map(entry => entry.number) == List.filled_by(entries.size, at => at + 1)
  })
}

test "whatever fails, a run that has reported is left alone" with scenarios {
  set_time_limit(300s)
  with_machine(() => {
    _ = start_command("run nightly --silence 5h -- work 90000 0")
    wait(6h)
    report("alive")

    // A crash or a power cut would end the run by itself.
    simulate(except: [:crash, :power_loss], () => { _ = run_command(replacing) })
    expect Jobs.pids().size == 1 and Process.is_alive(Jobs.pids()[0])
  })
}

test "folders that a killed guard left unsynced don't cost a later one its history" with scenarios {
  with_machine(() => {
    on_machine(() => io.make_private_folders(folder_path, durable: false))
    expect run_command("run nightly -- work 0 0").exit_code == 0
    power_loss()
    expect outcomes() == "#1 run"
  })
}
