// Jobs that run inside other jobs' runs.
import io
import sim
import server/scenarios { remove_file, run_command, start_command, wait, write_file }
import ../family { Trail }
import ../fixtures { ProcStat, on_machine }
import ../folder { JobFolder }
import ../main { with_machine }
import ../processes { LockMark, ProcessTable }
import ../store
import ./helpers { pid_of, replacing, status, top_path }
import ./jobs { FakeTable, JobLog, Jobs }

with Jobs = JobLog {}, ProcessTable = FakeTable {}

type JobName = nightly | db | disk

fn JobName.folder(self) -> Path { "{top_path}/{@name}" }

// A run as the tests see it. `inside` has the locks of the runs that it's inside, and its own.
type Going {
  guard: scenarios.HostProcess,
  trail: Trail,
  inside: List<LockMark>,
  hours_silent: Int = 0,
}

fn show_in_proc(pid: Int, parent: Int, environment: Str) {
  stat = ProcStat { pid, parent, start: 1 }
  write_file(stat.path(), stat.line())
  write_file("/proc/{pid}/environ", environment)
}

fn start_guard(name: JobName, caller: Int, locks: [LockMark], rest: Str) -> scenarios.HostProcess {
  guard = start_command("run {name.name} --silence 90m {rest}")
  show_in_proc(pid_of(guard), caller, "")
  for held in locks { Jobs.nest(pid_of(guard), held) }
  guard
}

// Starts a long run, from the process `caller`, which holds these runs' locks.
fn start_run(
  name: JobName,
  caller: Int = 1,
  locks: List<LockMark> = [],
  rest: Str = "-- work 900000 0",
) -> Going {
  guard = start_guard(name, caller, locks, rest)
  wait(1s)
  pid = Jobs.pids().last() else panic("the job has started")
  show_in_proc(pid, pid_of(guard), "JOBGUARD_PROGRESS={name.folder().display()}/progress\0")
  for held in locks { Jobs.nest(pid, held) }
  place = JobFolder(top_path, name.name)
  run = on_machine(() => store.take_turn(place).state.latest_run) else panic("the run is on record")
  expect run.trail.job.pid == pid
  Going { guard, trail: run.trail, inside: locks + [run.trail.mark] }
}

type Deed = report | lose_guard | end

// A job that's idle is launched instead, from inside `caller` if that's going.
data Event { job: JobName, deed: Deed, caller: JobName }

table Asker | command: Str                                 | exit_code: Int {
  status    | "status nightly"                             | 0
  newcomer  | "run nightly --if-stuck replace -- work 0 0" | 75
  waiter    | "run nightly --if-busy wait --max-wait 80ms -- work 0 0" | 75
}

// Does as a guard under another --dir would, from inside this run of the job.
fn raise_hidden_flag(name: JobName, run: Going) {
  write_file("{name.folder().display()}/inner.{run.trail.mark.offset}/.hidden", "")
}

fn end_job(run: Going) {
  scenarios.process_with_pid(run.trail.job.pid).signal(:kill)
  wait(1s)
}

const hidden_job = "its silence can't be measured, as a job has run inside it under another --dir"

type Relaunch = outside | inside | afresh

test "the start of an inner job's next try is a report for the run around it, and so are its own"
    with scenarios {
  with_machine(() => {
    outer = start_run(:nightly)
    guard = start_command("run db --retries 1 -- work 3600 1")
    show_in_proc(pid_of(guard), outer.trail.job.pid, "")
    Jobs.nest(pid_of(guard), outer.trail.mark)
    wait(70m + 500ms)
    expect Jobs.pids_of("db").size == 2 and status().contains("silent for 10m 0s")
    write_file("{JobName.db.folder()}/progress", "page")
    wait(5m + 500ms)
    expect status().contains("silent for 5m 0s")
  })
}

test "each command gives its usual answer, whenever a job in the run empties its progress file"
    with scenarios {
  set_time_limit(120s)
  with_machine(() => {
    outer = start_run(:nightly)
    _ = start_run(:db, outer.trail.job.pid, outer.inside)
    (asker, file) = (each(Asker.all), "{each(JobName.nightly, :db).folder().display()}/progress")
    delay = each(0s, 5s)  // A guard may be held up in the middle of a look.
    var operation = 1
    loop {
      write_file(file, "row 1\n")
      (answer, change) = sim.pause_at_file_operation(
        operation,
        1m,
        () => run_command(asker.command),
        _ => {
          wait(delay)
          write_file(file, "")
        },
      )

      said = answer.stdout + answer.stderr
      expect answer.exit_code == asker.exit_code
      expect said.contains("#1 is going: ")
      expect said.contains("silent for ")
      if change is none { break }
      operation += 1
    }

    expect operation > 1 and Jobs.pids().size == 2
  })
}

test "a run is silent just when none of its processes could be reporting through a mapping"
    with scenarios {
  set_time_limit(120s)
  with_machine(() => {
    outer = start_run(:nightly)
    inner = start_run(:db, outer.trail.job.pid, outer.inside)
    apart = start_run(:disk)
    (mapper, mapped) = (each(0..3), each("nightly/progress", "db/progress", "nightly/lock"))
    access = each("rw-s", "-w-s", "r--s", "rw-p")
    inode = on_machine(() => io.Folder.open_to_read(top_path).stat(mapped)?.inode)
      else panic("the job has started")

    maps = "/proc/{[outer, inner, apart][mapper].trail.job.pid}/maps"
    write_file(
      maps,
      "5000-6000 rw-p 00000000 00:00 0 \n7000-8000 {access} 00000000 fe:00 {inode}    /a b/c\n",
    )

    wait(2h)
    may_report = mapper < 2 and mapped.ends_with("progress") and access is "rw-s" | "-w-s"
    expect status().contains("its silence can't be measured") == may_report
    expect status().starts_with("#1 is stuck") == not may_report
    remove_file(maps)
    expect status().starts_with("#1 is stuck")
  })
}

test "a run that a hidden job has been inside is never silent, whatever is launched later"
    with scenarios {
  set_time_limit(300s)
  with_machine(() => {
    outer = start_run(:nightly)
    middle = start_run(:db, outer.trail.job.pid, outer.inside)
    inner = start_run(:disk, middle.trail.job.pid, middle.inside)
    if each(true, false) { raise_hidden_flag(:db, middle) } else { raise_hidden_flag(:disk, inner) }

    // Only a guard that's alive can make up for a state that's taken away.
    relaunch = each(Relaunch.all)
    for run in [inner, middle] {
      if relaunch is not :afresh and each(true, false) { run.guard.signal(:kill) }
      end_job(run)
    }

    for name in [JobName.disk, :db, :disk] {
      if relaunch is :afresh {
        for file in ["state.json", "history.jsonl"] { remove_file("{name.folder()}/{file}") }
      }

      end_job(
        if relaunch is :inside {
          start_run(name, outer.trail.job.pid, outer.inside)
        } else {
          start_run(name)
        }
      )
    }

    wait(2h)
    expect status().contains(hidden_job)
  })
}

test "whatever fails as an inner job is launched again, a job that was hidden in it stays so"
    with scenarios {
  set_time_limit(300s)
  with_machine(() => {
    outer = start_run(:nightly)
    middle = start_run(:db, outer.trail.job.pid, outer.inside)
    raise_hidden_flag(:db, middle)
    middle.guard.signal(:kill)
    end_job(middle)

    // A crash or a power cut would end the outer run by itself.
    simulate(except: [:crash, :power_loss], () => { _ = run_command("run db -- work 0 0") })
    wait(2h)
    expect status().contains(hidden_job)
  })
}

test "a replacement gives each job of a run one SIGTERM, and time to clean up, at any depth"
    with scenarios {
  set_time_limit(120s)
  with_machine(() => {
    rest = "--retries {each(0, 1)} -- count 900000 10"
    var runs: List<Going> = [start_run(:nightly, rest: rest)]
    for name in JobName.all[1..each(1..=3)] {
      around = runs.last() else panic("there's the outermost")
      runs.push(start_run(name, around.trail.job.pid, around.inside, rest))
    }

    wait(2h)
    replaced = each(0..runs.size)
    expect run_command("run {JobName.all[replaced].name} --if-stuck replace -- work 0 0").exit_code
      == 0
    for at, run in runs {
      expect run.guard.wait_for_exit(1s) == if at < replaced { none } else { 11 }
    }

    expect Jobs.pids().size == runs.size + 1
  })
}

test "a SIGTERM for an inner guard alone is passed on, even during a replacement" with scenarios {
  with_machine(() => {
    outer = start_run(:nightly)
    inner = start_run(:db, outer.trail.job.pid, outer.inside, "-- count 900000 10")
    wait(2h)
    is_replaced = each(true, false)
    if is_replaced { _ = start_command(replacing) }
    wait(2s)
    inner.guard.signal(:term)
    expect inner.guard.wait_for_exit(1m) == if is_replaced { 12 } else { 11 }
  })
}

test "a run's silence counts from the last sign of any job inside it, and of no other" (
  events: [Event; 8],
) with scenarios {
  set_time_limit(300s)
  with_machine(() => {
    var runs = Map<JobName, Going>(), ended = Set<Int>()
    runs[:nightly] = start_run(:nightly)
    for event in events {
      var heard = List<LockMark>()
      if runs.get(event.job) is some(run) {
        match event.deed {
          :report => {
            write_file("{event.job.folder()}/progress", "page")
            heard = run.inside
          }
          :lose_guard => run.guard.signal(:kill)
          :end => {
            pid = run.trail.job.pid
            if ended.add(pid) { scenarios.process_with_pid(pid).signal(:kill) }
          }
        }
      } else {
        started = match runs.get(event.caller) {
          some(caller) => start_run(event.job, caller.trail.job.pid, caller.inside)
          none => start_run(event.job)
        }

        heard = started.inside
        runs[event.job] = started
      }

      // A run lasts for as long as any job inside it does.
      held = runs.values().filter(it => not ended.has(it.trail.job.pid)).flat_map(it => it.inside)
      runs.retain((_, it) => held.has(it.trail.mark))

      wait(1h + 100ms)
      for name in runs.keys() {
        edit run = runs.get(name) else panic("it was just listed")
        run.hours_silent = if heard.has(run.trail.mark) { 1 } else { run.hours_silent + 1 }
        expect run_command("status {name.name}").stdout
          .contains("silent for {run.hours_silent}h 0m")
      }
    }
  })
}
