// --max-queue, and displacing a waiter.
import server/scenarios { read_file, run_command, start_command, wait }
import ../fixtures { on_machine }
import ../folder { JobFolder }
import ../main { with_machine }
import ../presence
import ../processes { ProcessTable }
import ../store
import ./helpers {
  displacing, folder_path, launch_with, outcomes, queued, resume, run_order, show_state, story,
  suspend, top_path,
}
import ./jobs { FakeTable, JobLog, Jobs }

with Jobs = JobLog {}, ProcessTable = FakeTable {}

test "a launch gives up if the queue is full by its own limit, as it's about to join"
    with scenarios {
  with_machine(() => {
    _ = launch_with("", seconds: 60)
    suspend(launch_with("--if-busy wait --max-queue 1"))
    _ = launch_with("--if-busy wait --max-queue 2")
    refused = run_command("run nightly --if-busy wait --max-queue 2 -- work 0 0")
    why = "gave up, as the queue is full and #1 is going: "
    expect refused.exit_code == 75 and refused.stderr.starts_with("jobguard: nightly #4: {why}")
    expect story(4) is [step] and step.starts_with(why)

    expect run_command("run nightly --max-queue 2 -- work 0 0").exit_code == 75
    _ = launch_with("--if-busy wait")
    wait(2m)
    expect outcomes() == "#1 run, #2 waiting, #3 run, #4 abandoned, #5 skipped, #6 run"
  })
}

test "a full queue stops neither a replacement nor a launch that needn't wait" with scenarios {
  with_machine(() => {
    _ = launch_with("--silence 1m", seconds: 600)
    suspend(launch_with("--if-busy wait --max-queue 1"))
    wait(2m)
    for _ in 0..2 {
      expect launch_with("--if-busy wait --if-stuck replace --max-queue 1").wait_for_exit(5s) == 0
    }

    expect run_order() == [1, 3, 4] and queued() == [2]
  })
}

test "a limit on the queue has to be a whole number, 1 or more, and --if-full needs one"
    with scenarios {
  with_machine(() => {
    for options in ["--if-full give-up", "--if-full displace", "--max-queue 1 --if-full replace"] {
      expect run_command("run nightly {options} -- work 0 0").exit_code == 2
    }

    expect run_command("run nightly --max-queue 1 --if-full give-up -- work 0 0").exit_code == 0
    expect run_command("run nightly --max-queue={each("0", "-1", "1.5", "")} -- work 0 0").exit_code
      == 2
  })
}

test "a launch displaces the earliest waiters that give way, and just enough of them"
    with scenarios {
  with_machine(() => {
    _ = launch_with("", seconds: 600)
    _ = launch_with("--if-busy wait --max-queue 9")
    waiters = List.filled_by(3, _ => launch_with(displacing(9)))
    wait(2m)
    _ = start_command("run nightly {displacing(3)} -- work 0 0")
    for at in 0..2 {
      expect waiters[at].wait_for_exit(500ms) == 75
      expect waiters[at].stderr() == "jobguard: nightly #{at + 3}: gave its place to #6\n"
      expect story(at + 3)[1..] == ["gave its place to #6"]
    }

    expect queued() == [2, 5, 6] and story(6)[0] == "displaced #3, #4"
    wait(10m)
    expect outcomes() == "#1 run, #2 run, #3 abandoned, #4 abandoned, #5 run, #6 run"
  })
}

test "a launch that can't make enough room, or won't wait, displaces nobody" with scenarios {
  with_machine(() => {
    _ = launch_with("", seconds: 600)
    _ = launch_with("--if-busy wait")
    _ = launch_with(displacing(2))
    refused = launch_with(each(displacing(1), "{displacing(2)} --max-wait 0s"))
    expect refused.exit_code() == 75 and refused.stderr().contains("the queue is full")
    expect queued() == [2, 3]
  })
}

test "a suspended waiter that's displaced is abandoned at once, and exits as it resumes"
    with scenarios {
  with_machine(() => {
    _ = launch_with("", seconds: 60)
    second = launch_with(displacing(1))
    suspend(second)
    for _ in 0..2 { _ = launch_with(displacing(1)) }
    wait(2m)
    expect outcomes() == "#1 run, #2 abandoned, #3 abandoned, #4 run"
    resume(second)
    expect second.wait_for_exit(1s) == 75 and second.stderr().contains("gave its place to #3")
    expect outcomes() == "#1 run, #2 abandoned, #3 abandoned, #4 run" and Jobs.pids().size == 2
  })
}

test "a notice from a launch that died before its commit displaces nobody" with scenarios {
  with_machine(() => {
    _ = launch_with("", seconds: 60)
    show_state(Jobs.pids()[0], "S")
    second = launch_with(displacing(1))
    place = JobFolder(top_path, "nightly")
    on_machine(() => presence.show(store.take_turn(place), 3).post_notice(2, 3))
    wait(1s)
    expect read_file("{folder_path}/guards") == "\0".repeat(24)
    expect second.wait_for_exit(2m) == 0
  })
}
