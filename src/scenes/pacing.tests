// How soon a waiter starts, and how little it holds up other launches.
import server/scenarios { remove_file, start_command, wait }
import ../main { with_machine }
import ../processes { ProcessTable }
import ./helpers { displacing, launch_with, pid_of, show_state, stop_between_turns }
import ./jobs { FakeTable, JobLog, Jobs }

with Jobs = JobLog {}, ProcessTable = FakeTable {}

type Fate = runs | is_killed | is_seen_suspended

// Starts a run of ten minutes, and launches that wait for it. Each look at the run takes a while.
fn form_queue(size: Int, look: Duration) {
  _ = start_command("run nightly -- work 600 0")
  wait(1s)
  show_state(Jobs.pids()[0], "S")
  Jobs.set_listing_time(look)
  for _ in 0..size {
    _ = start_command("run nightly --if-busy wait -- work 0 0")
    wait(look * 2)
  }
}

test "a launch that has waited for hours still starts within a second" with scenarios {
  set_time_limit(120s)
  with_machine(() => {
    first = start_command("run nightly -- work 7200 0")
    wait(1s * each(1, 2, 4))
    show_state(Jobs.pids()[0], "S")
    second = start_command("run nightly --if-busy wait -- work 0 0")
    expect first.wait_for_exit(3h) == 0
    remove_file("/proc/{Jobs.pids()[0]}/stat")
    expect second.wait_for_exit(1s) == 0
  })
}

test "a waiter starts within a second, whatever becomes of those ahead of it" with scenarios {
  with_machine(() => {
    first = launch_with("", seconds: 120)
    ahead = List.filled_by(3, _ => launch_with("--if-busy wait"))
    last = launch_with("--if-busy wait")
    for waiter in ahead { stop_between_turns(waiter) }
    expect first.wait_for_exit(2m) == 0
    wait(1s * each(1, 3))

    fate = each(Fate.all)
    for waiter in ahead {
      match fate {
        :runs => waiter.signal(:cont)
        :is_killed => waiter.signal(:kill)
        :is_seen_suspended => show_state(pid_of(waiter), "T")
      }
    }

    if fate is :runs {
      for waiter in ahead { expect waiter.wait_for_exit(1s) == 0 }
    }

    expect last.wait_for_exit(1s) == 0
  })
}

test "a displaced waiter holds up nobody, even if its suspension can't be seen" with scenarios {
  with_machine(() => {
    first = launch_with("", seconds: 120)
    stop_between_turns(launch_with(displacing(2)))
    third = launch_with("--if-busy wait")
    expect first.wait_for_exit(2m) == 0
    wait(1s * each(1, 3))
    _ = start_command("run nightly {displacing(2)} -- work 0 0")
    expect third.wait_for_exit(1s) == 0
  })
}

test "a crowd of waiting launches doesn't hold up a newcomer" with scenarios {
  set_time_limit(120s)
  with_machine(() => {
    form_queue(20, 100ms)
    for _ in 0..5 {
      expect start_command("run nightly -- work 0 0").wait_for_exit(1s) == 75
    }
  })
}

test "waiting launches leave the job's files free for most of the time, and all get to run"
    with scenarios {
  set_time_limit(120s)
  with_machine(() => {
    (size, look) = (each(1, 4, 12), each(100ms, 1s))
    form_queue(size, look)
    looks_before = ProcessTable.read.calls.size
    wait(look * 100)
    expect ProcessTable.read.calls.size - looks_before < 50

    Jobs.set_listing_time(0s)
    wait(11m)
    expect Jobs.pids().size == 1 + size
  })
}
