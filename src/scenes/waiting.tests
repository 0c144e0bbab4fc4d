// When a launch waits, and when it stops waiting.
import tasks
import unix
import server/scenarios { run_command, start_command, wait }
import ../main { with_machine }
import ../processes { ProcessTable }
import ./helpers { block_a_child, launch_with, outcomes, queued, stop_between_turns, story }
import ./jobs { FakeTable, JobLog, Jobs }

with Jobs = JobLog {}, ProcessTable = FakeTable {}

type WaitOption = busy | slow | stuck | leftover
type Lull = Int where 0 <= it <= 20

test "waiting launches run one at a time" with scenarios {
  with_machine(() => {
    guards = List.filled_by(3, _ => start_command("run nightly --if-busy wait -- work 60 0"))
    wait(30s)
    expect run_command("history nightly").stdout.count(" waiting ") == 2
    for guard in guards { expect guard.wait_for_exit(5m) == 0 }
    expect outcomes() == "#1 run, #2 run, #3 run" and Jobs.pids().size == 3
  })
}

test "of launches that arrive together, the one with the first number runs" with scenarios {
  set_time_limit(300s)
  with_machine(() => {
    simulate(only: [], () => {
      _ = tasks.map_index(3, _ => run_command("run nightly -- work 600 0"))
    })

    expect outcomes() == "#1 run, #2 skipped, #3 skipped"
  })
}

test "a launch waits for a healthy run, and is skipped once that is stuck" with scenarios {
  with_machine(() => {
    _ = start_command("run nightly --silence 5m -- work 9000 0")
    wait(1s)
    waiters_ahead = each(0, 1)
    for _ in 0..waiters_ahead { _ = launch_with("--if-busy wait") }
    expect run_command("run nightly --if-busy wait --if-stuck skip -- work 0 0").exit_code == 75
    [first, second] = story(2 + waiters_ahead) else panic("two steps")
    expect first.starts_with("waited, as #1 is going")
      and second.starts_with("skipped, as #1 is stuck")
  })
}

test "a launch that waits for a slow run isn't skipped as that run ends" with scenarios {
  with_machine(() => {
    _ = launch_with("")
    _ = launch_with("", seconds: 60)
    waiter = launch_with("--if-slow wait")
    Jobs.set_listing_time(10s)  // The run's guard takes this long to see that nothing is left.
    expect waiter.wait_for_exit(5m) == 0
  })
}

test "a waiter isn't skipped for a child that ended, before its job, during a look" with scenarios {
  with_machine(() => {
    _ = launch_with("")
    _ = launch_with("", seconds: 600)
    block_a_child(of: 1)
    waiter = launch_with("--if-slow wait")
    Jobs.set_listing_time(10s)
    wait(5s)
    Jobs.set_blocked(none)
    scenarios.process_with_pid(Jobs.pids()[1]).signal(:term)
    expect waiter.wait_for_exit(5m) == 0
  })
}

test "a launch that has waited for a slow run follows --if-busy if the next is on time"
    with scenarios {
  with_machine(() => {
    _ = launch_with("")
    _ = launch_with("", seconds: 60)
    _ = launch_with("--if-slow wait", seconds: 30)
    second = launch_with("--if-slow wait")
    _ = launch_with("--if-busy wait")
    expect queued() == [3, 4, 5]
    expect second.wait_for_exit(5m) == 75
    expect story(4).last()?.starts_with("skipped, as #3 is going") == true
    wait(1m)
    expect outcomes() == "#1 run, #2 run, #3 run, #4 skipped, #5 run"
  })
}

test "a waiter runs after a clean end, whatever it waited under and whenever that end comes" (
  seconds: Lull,
  may_retry: Bool,
  is_behind_another: Bool,
) with scenarios {
  set_time_limit(300s)
  with_machine(() => {
    option = each(WaitOption.all)
    _ = launch_with("")
    silence = if option is :stuck { "1s" } else { "1h" }
    _ = start_command(
      "run nightly --silence {silence} --retries {if may_retry { 1 } else { 0 }} -- tidy 600 0"
    )

    wait(2s)
    running = scenarios.process_with_pid(Jobs.pids()[1])
    block_a_child(of: 1)
    if option is :leftover { running.signal(:term) }
    ahead = if is_behind_another { launch_with("--if-busy wait") } else { none }
    if ahead is some(other) { stop_between_turns(other) }
    waiter = launch_with("--if-{option.name} wait")

    Jobs.set_listing_time(2s)
    wait(1s * seconds)
    Jobs.set_blocked(none)
    if option is not :leftover { running.signal(:term) }
    wait(1m)
    if ahead is some(other) { other.signal(:kill) }
    expect waiter.wait_for_exit(1m) == 0
  })
}

test "a launch that waits too long, or is interrupted or killed, is abandoned" with scenarios {
  with_machine(() => {
    _ = start_command("run nightly -- work 9000 0")
    wait(1s)
    expect run_command("run nightly --if-busy wait --max-wait 2m -- work 0 0").exit_code == 75
    for signal in [unix.SignalKind.term, unix.SignalKind.kill] {
      waiter = start_command("run nightly --if-busy wait -- work 0 0")
      wait(1s)
      waiter.signal(signal)
      expect waiter.wait_for_exit(1s) == Int(signal.exit_code())
    }

    expect outcomes() == "#1 run, #2 abandoned, #3 abandoned, #4 abandoned"
    expect story(2)[1].starts_with("gave up after waiting 2m 0s, as #1 is going")
    expect story(3)[1] == "was interrupted by signal 15 before starting the job"
    expect story(4)[1] == "its guard died before starting the job"
  })
}
