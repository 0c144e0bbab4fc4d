// Telling a run that's going from one that's slow or stuck.
import file_details
import io
import server/scenarios { move_clock, remove_file, run_command, start_command, wait }
import ../fixtures { on_machine }
import ../main { with_machine }
import ../processes { ProcessTable }
import ../wording
import ./helpers { folder_path, report, status, story }
import ./jobs { FakeTable, JobLog, Jobs }

with Jobs = JobLog {}, ProcessTable = FakeTable {}

fn link_progress() {
  on_machine(() => {
    io.remove("{folder_path}/progress")
    file_details.make_symlink("log", "{folder_path}/progress")
  })
}

// What happens around a run's last report.
table Upset                | hides_silence: Bool {
  nothing                  | false
  date_goes_back_before    | false
  date_goes_forward_after  | false
  date_goes_forward_before | true
  date_goes_back_after     | true
  file_becomes_link        | true
}

test "a run is going, then slow, then stuck, and then slow again when it reports" with scenarios {
  with_machine(() => {
    expect run_command("run nightly -- work 1200 0").exit_code == 0
    expect run_command("run nightly -- work 9000 1").exit_code == 1  // A failure sets no pace.
    expect status() == "idle"

    _ = start_command("run nightly --silence 30m -- work 9000 0")
    wait(10m + 500ms)
    pid = Jobs.pids()[2]
    usual = "(recent runs took up to 20m 0s)"
    expect status()
      == "#3 is going: pid {pid} has run for 10m 0s {usual}, silent for 10m 0s (30m 0s allowed)"
    report("page 1\npage 2\n")
    wait(29m + 200ms)
    expect status()
      == "#3 is slow: pid {pid} has run for 39m 0s {usual}, silent for 29m 0s (30m 0s allowed) after \"page 2\""
    wait(2m)
    expect status().starts_with("#3 is stuck: ")
    report("page 3")
    expect status().starts_with("#3 is slow: ")
  })
}

test "without --silence, the allowed silence comes from past runs" with scenarios {
  with_machine(() => {
    _ = start_command("run nightly -- work 3600 0")
    wait(59m)
    expect status().starts_with("#1 is going: ") and status().ends_with("(no limit yet)")
    wait(2m)
    _ = start_command("run nightly -- work 90000 0")
    wait(179m)
    expect status().starts_with("#2 is slow: ")
    wait(2m)
    expect status().starts_with("#2 is stuck: ")
  })
}

test "neither a new date nor a missing progress file makes a run stuck" with scenarios {
  with_machine(() => {
    _ = start_command("run nightly --silence 30m -- work 9000 0")
    wait(20m)
    if each(true, false) { move_clock(24h) } else { remove_file("{folder_path}/progress") }
    expect status().starts_with("#1 is going: ")
    wait(31m)
    expect status().starts_with("#1 is stuck: ")
  })
}

test "a hung run is given its true silence, or else is said to have none that can be measured"
    with scenarios {
  with_machine(() => {
    (upset, minutes) = (each(Upset.all), each(1, 90))
    _ = start_command("run nightly --silence 30m -- work 9000 0")
    wait(10m)
    if upset is :date_goes_back_before { move_clock(-24h) }
    if upset is :date_goes_forward_before { move_clock(24h) }
    report("page 1")
    if upset is :date_goes_back_after { move_clock(-24h) }
    if upset is :date_goes_forward_after { move_clock(24h) }
    if upset is :file_becomes_link { link_progress() }
    wait(1m * minutes + 500ms)

    for said in [status(), run_command("run nightly -- work 0 0").stderr, story(2)[0]] {
      if upset.hides_silence {
        expect said.contains("#1 is going") and said.contains("its silence can't be measured, as ")
        expect not said.contains("silent for")
      } else {
        expect said.contains("silent for {wording.duration(1m * minutes)} (")
      }
    }
  })
}
