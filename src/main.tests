// These tests, and those in scenes/, run the real main on a simulated machine. The scripts in test/
// use real processes.
import sockets
import tasks
import server/scenarios { CommandResult, run_command, start_command, wait }
import ./processes { ProcessTable }
import ./scenes/helpers { outcomes, passed_on, status, story }
import ./scenes/jobs { FakeTable, JobLog, Jobs }

with Jobs = JobLog {}, ProcessTable = FakeTable {}

// Stands in for a job's process, since a simulated one can't become another program. After the real
// gate, it plays the command `work SECONDS EXIT_CODE`, or `tidy SECONDS EXIT_CODE`, which also
// exits with that code at SIGTERM. With several codes, the job's runs take them in turn. `count` is
// like `tidy`, but cleans up for 5 seconds, and adds the number of SIGTERMs to its code.
fn play_job() -> u8 {
  options = cli.read<Options>("jobguard") catch _ { panic("the guard wrote these arguments") }
  :gate(name, command) = options.action else panic("the guard starts only the gate")
  place = JobFolder(top_folder(options.dir) catch _ { panic("the guard passes --dir") }, name)
  if not (gate.is_admitted(place) catch _ { false }) { return 125 }

  is_alone = not Jobs.pids_of(name).any(pid => Process.is_alive(pid))
  Jobs.enter(name, Process.pid(), command.join(" "), is_alone)
  numbers = command[1..].filter_map(word => word.to_int())
  (seconds, codes) = (numbers[0], numbers[1..])
  exit_code = codes[(Jobs.pids_of(name).size - 1) % codes.size]
  if command[0] == "count" {
    return sockets.receive_signals([:term], signals => {
      var count = 0
      while signals.next(wait: if count == 0 { 1s * seconds } else { 5s }) is not none {
        count += 1
      }

      u8(exit_code + count)
    })
  }

  if command[0] == "tidy" {
    sockets.receive_signals([:term], signals => { _ = signals.next(wait: 1s * seconds) })
  } else {
    _ = tasks.sleep(1s * seconds)
  }

  u8(exit_code)
}

// README.md warns that the next run may overlap one whose folder was removed.
pub fn with_machine_allowing_overlaps(scene: fn()) {
  scenarios.run(
    main,
    autostart: false,
    settings: ["HOME=/home/ann"],
    files: [("/proc/sys/kernel/random/boot_id", "first\n"), ("/proc/self/fdinfo/0", "")],
    other_programs: _ => play_job(),
    scene,
  )
}

pub fn with_machine(scene: fn()) {
  with_machine_allowing_overlaps(scene)
  expect Jobs.overlaps() == 0
}

test "the guard exits with the job's code" with scenarios {
  with_machine(() => {
    expect run_command("run nightly -- work 0 3") == CommandResult { exit_code: 3 }
  })
}

test "a bad command line is refused" with scenarios {
  with_machine(() => {
    expect run_command(each("run nightly", "run ../up -- report", "run '' -- report")).exit_code
      == 2
  })
}

test "a job that outlives its guard keeps the next launch out until it ends" with scenarios {
  with_machine(() => {
    guard = start_command("run nightly -- work 60 0")
    wait(1s)
    guard.signal(:kill)
    expect run_command("run nightly -- work 0 0").exit_code == 75
    wait(1m)
    expect run_command("run nightly -- work 0 0").exit_code == 0
    expect outcomes() == "#1 run, #2 skipped, #3 run"
  })
}

test "the gate lets no process through that isn't on record" with scenarios {
  with_machine(() => {
    _ = start_command("run nightly -- work 60 0")
    wait(1s)
    expect run_command("gate nightly -- work 0 0")
      == CommandResult { exit_code: 125, stderr: "jobguard: nightly: no run is on record\n" }
  })
}

test "each signal that stops a guard goes to its job, or abandons a launch that's waiting"
    with scenarios {
  with_machine(() => {
    signal = each(passed_on)
    running = start_command("run nightly -- work 9000 0")
    wait(1s)
    waiting = start_command("run nightly --if-busy wait -- work 0 0")
    wait(1s)
    for guard in [waiting, running] {
      guard.signal(signal)
      expect guard.wait_for_exit(1s) == 128 + signal.number
    }

    expect outcomes() == "#1 run, #2 abandoned" and status() == "idle"
    expect story(1)[1].starts_with("was killed by signal {signal.number} after ")
    expect story(2)[1] == "was interrupted by signal {signal.number} before starting the job"
  })
}
