// These tests run the real main on a simulated machine. The scripts in test/ use real processes.
import exec { Script }
import server/scenarios { CommandResult, run_command }

fn with_machine(scene: fn()) {
  scenarios.run(main, autostart: false, settings: ["HOME=/home/ann"], scene)
}

test "the guard exits with the job's code" with scenarios {
  with_machine(() => {
    Exec.register("report", Script { code: 3 })
    expect run_command("run nightly -- report") == CommandResult { exit_code: 3 }
  })
}

test "a bad command line is refused" with scenarios {
  with_machine(() => {
    expect run_command(each("run nightly", "run ../up -- report", "run '' -- report")).exit_code
      == 2
  })
}
