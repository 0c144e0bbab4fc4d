// These tests replace a run of fake processes, which can be paused, fork and resist signals.
import io
import system { FakeDisk }
import unix { FakeProcess }
import ./fixtures { nightly }
import ./processes { LockMark, ProcessTable, State }
import ./progress
import ./store { Run }
import ./timing

// The strongest signal that a process outlives.
type Toughness = none_at_all | term | kill

data Actor {
  pid: Int,
  start: Int = 600,
  parent: Int = 100,
  session: Int = 100,
  state: State = :active,
  outlives: Toughness = :none_at_all,
  // It forks just before this signal reaches it. The child has a session of its own.
  forks_at: SignalKind? = none,
  signals: List<SignalKind> = [],
}

shared type FakeProcesses {
  actors: Map<Int, Actor> = Map(),
  looks_until_failure: Int? = none,
  // Whether a process that was told to stop could have been reporting just then.
  was_any_active_at_term: Bool = false,
  // Whether a process has exited while a child in its session was paused. If that child has a group
  // of its own, Linux sends it SIGHUP, and it can't clean up.
  was_any_hung_up: Bool = false,
}

FakeProcesses is ProcessTable {
  fn read(edit self, since: Int, _mark: LockMark) -> ProcessTable.read {
    if @looks_until_failure is some(left) {
      if left == 0 { return :unreadable("too many open files") }
      @looks_until_failure = left - 1
    }

    :listed(@actors.values().filter(it => it.start >= since).map(it => Sighting {
      id: ProcessId { pid: it.pid, start: it.start },
      name: "sh",
      parent: if @actors.get(it.parent)?.state is some(:active | :paused) { it.parent } else { 1 },
      session: it.session,
      state: it.state,
    }))
  }
}

FakeProcesses is ProcessControl {
  fn signal_exact(
    edit self,
    pid: Int,
    start: Int,
    what: SignalKind,
  ) -> ProcessControl.signal_exact {
    if what is :term and @actors.any((_, it) => it.session == 100 and it.state is :active) {
      @was_any_active_at_term = true
    }

    edit actor = @actors.get(pid) else return :failed(:missing)
    if actor.start != start or actor.state is :exited { return :failed(:missing) }
    forks = actor.forks_at == what
    if forks { actor.forks_at = none }
    actor.receive(what)
    (has_exited, session) = (actor.state is :exited, actor.session)
    if has_exited
        and @actors.any(
          (_, it) => it.parent == pid and it.session == session and it.state is :paused
        ) {
      @was_any_hung_up = true
    }

    if forks {
      @actors[pid + 1] = Actor { pid: pid + 1, start: 900, parent: pid, session: pid + 1 }
    }

    :done
  }

  fn wait_for_exit(self, _pid: Int, _start: Int) -> ProcessControl.wait_for_exit { :exited }
  forward signal, signal_group, set_resource_limit, nice, set_affinity, lock_memory, umask
}

// A paused process acts on SIGTERM only once it goes on.
fn Actor.receive(edit self, signal: SignalKind) {
  @signals.push(signal)
  if signal is :stop { @state = :paused }
  if signal is :cont { @state = :active }
  is_terminated = @state is :active and @signals.has(:term) and @outlives is :none_at_all
  if is_terminated or (signal is :kill and @outlives is not :kill) { @state = :exited }
}

with Fs, Disk, FileInfo, FileControl = FakeDisk.new()
with Process = FakeProcess.new()
with ProcessTable, ProcessControl = FakeProcesses {}

const job = Actor { pid: 100, start: 500, parent: 1 }
const ruthless = Policy { if_slow: none, if_stuck: :replace, if_leftover: :replace }

fn actor(pid: Int) -> Actor { ProcessTable.actors.get(pid) else panic("it was added") }
fn add(added: Actor) { ProcessTable.actors[added.pid] = added }

// Puts a run of these processes on record, and lets it be silent for too long.
fn start_stuck_run(actors: [Actor]) {
  Fs.files["/proc/sys/kernel/random/boot_id"] = copy "first\n".bytes
  for it in actors { add(it) }
  var turn = store.take_turn(nightly())
  _ = progress.reset(nightly())
  turn.state.latest_run = Run {
    launch: 1,
    trail: Trail {
      boot: "first",
      job: ProcessId { pid: job.pid, start: job.start },
      mark: LockMark { inode: 1, offset: 1 },
      owns_session_until: job.start,
    },
    started: timing.now(),
    allowed_silence: 5m,
  }

  turn.commit()
  _ = tasks.sleep(6m)
}

fn try_replacing() -> Condemned? {
  var turn = store.take_turn(nightly())
  begin(nightly(), edit turn, 2, ruthless)
}

test "a run is paused for the last look, and goes on only after SIGTERM" {
  start_stuck_run([job, Actor { pid: 110 }])
  expect try_replacing()?.finish(10s) == :stopped
  for pid in [100, 110] { expect actor(pid).signals == [:stop, :term, :cont] }
  expect not ProcessTable.was_any_active_at_term
}

test "a child that's forked during the pause is paused too" {
  start_stuck_run([Actor { ..job, forks_at: :stop }])
  expect try_replacing()?.finish(10s) == :stopped
  expect actor(101).signals == [:stop, :term, :cont]
}

test "a run that's spared goes on, apart from what someone else had paused" {
  start_stuck_run([job, Actor { pid: 110, state: :paused }])
  io.save("jobs/nightly/progress", "just in time")
  expect try_replacing() is none
  expect actor(100).signals == [:stop, :cont] and actor(110).signals.is_empty()
  expect store.take_turn(nightly()).state.latest_run?.replacer is none
}

test "a run goes on if the guard fails while it's paused" {
  start_stuck_run([job])
  match each(1, 2, none) {
    some(looks) => ProcessTable.looks_until_failure = looks
    none => Fs.free_bytes = 0
  }

  expect try_replacing() fails _
  expect actor(100).signals == [:stop, :cont]
}

test "a process that someone else had paused may clean up too" {
  start_stuck_run([Actor { ..job, state: :paused }])
  expect try_replacing()?.finish(10s) == :stopped
  expect actor(100).signals == [:term, :cont]
}

// The process exits by itself.
fn end_after(time: Duration, pid: Int) {
  _ = tasks.sleep(time)
  add(Actor { ..actor(pid), state: :exited })
}

test "what outlives SIGTERM is killed when its grace is over, oldest first" {
  start_stuck_run([Actor { pid: 90, outlives: :term }, Actor { ..job, outlives: :term }])
  condemned = try_replacing() else panic("the run is stuck")
  began = Clock.monotonic()
  expect condemned.finish(30s) == :killed
  expect 30s <= Clock.monotonic() - began < 31s
  kills = ProcessControl.signal_exact.calls.filter(call => call.args.what is :kill)
  expect kills.map(call => call.args.pid) == [100, 90]
}

test "a child that's forked during the grace period is killed, even once its parent has gone" {
  start_stuck_run([Actor { ..job, outlives: :term, forks_at: :cont }])
  condemned = try_replacing() else panic("the run is stuck")
  (result, _) = tasks.all(() => condemned.finish(10s), () => end_after(1s, 100))
  expect result == :killed and actor(101).state is :exited
}

test "a process that outlives SIGKILL is reported 10 seconds later" {
  start_stuck_run([job, Actor { pid: 110, outlives: :kill }])
  condemned = try_replacing() else panic("the run is stuck")
  began = Clock.monotonic()
  ((result, took), _) =
    tasks.all(() => (condemned.finish(30s), Clock.monotonic() - began), () => end_after(1m, 110))
  expect result is :survived([survivor]) and survivor.id.pid == 110
  expect 40s <= took < 41s
}

type Tie = in_session | child_of_last | stranger | older_than_job
data Drawn { tie: Tie, is_paused: Bool, outlives_term: Bool, forks_at_stop: Bool }

test "all of a run goes, and no bystander is signaled" (drawn: [Drawn; 5]) {
  var actors: List<Actor> = [job], bystanders = Set<Int>()
  for at, it in drawn {
    pid = 110 + 10 * at
    last = actors[at].pid
    actors.push(Actor {
      pid,
      start: if it.tie is :older_than_job { 400 } else { 600 },
      parent: if it.tie is :child_of_last { last } else { 1 },
      session: if it.tie is :in_session | :older_than_job { 100 } else { pid },
      state: if it.is_paused { :paused } else { :active },
      outlives: if it.outlives_term { :term } else { :none_at_all },
      forks_at: if it.forks_at_stop { :stop } else { none },
    })

    if it.tie is :stranger | :older_than_job
        or (it.tie is :child_of_last and bystanders.has(last)) {
      bystanders.add(pid)
    }
  }

  start_stuck_run(actors)
  expect try_replacing()?.finish(1s) is some(:stopped | :killed)
  for it in ProcessTable.actors.values() {
    expect if bystanders.has(it.pid) { it.signals.is_empty() } else { it.state is :exited }
  }
}

type Position = Int where 0 <= it <= 5
data Descendant { parent: Position, starts_later: Bool }

test "no process of a run is hung up on, however its pids fall" (drawn: [Descendant; 6]) {
  // They're handed out in order, and may wrap around at any point.
  first_pid = each(110, 997, 32_762, 32_765, 32_767)
  var actors: List<Actor> = [job], start = 600
  for at, it in drawn {
    if it.starts_later { start += 1 }
    pid = if first_pid + at < 32_768 { first_pid + at } else { first_pid + at - 32_768 + 300 }
    actors.push(Actor { pid, start, parent: actors[min(it.parent, at)].pid })
  }

  start_stuck_run(if each(true, false) { actors } else { actors.reversed() })
  expect try_replacing()?.finish(10s) == :stopped
  expect not ProcessTable.was_any_hung_up
}

// A process in the run's session forks and is reaped, too quickly for a survey to see them both.
fn hand_over(pid: Int) {
  parent = actor(pid)
  add(Actor { pid: pid + 1, start: parent.start + 100, parent: pid })
  _ = ProcessTable.actors.swap_remove(pid)
}

type Delay = Int where 0 <= it <= 3000

test "a run that keeps handing over to a child is gone when it's said to be" (delays: [Delay; 3]) {
  start_stuck_run([Actor { ..job, outlives: :term }])
  condemned = try_replacing() else panic("the run is stuck")
  (result, _) = tasks.all(
    () => condemned.finish(10s),
    () => for at, delay in delays {
      _ = tasks.sleep(1ms * delay)
      hand_over(job.pid + at)
    },
  )

  expect result == :killed and ProcessTable.actors.all((_, it) => it.state is :exited)
}

// The job goes, and in time a daemon's first process gets its pid, forks and exits.
fn lose_session_after(time: Duration) {
  _ = ProcessTable.actors.swap_remove(job.pid)
  _ = tasks.sleep(time)
  add(Actor { pid: 200, start: 900, parent: 1 })
}

test "a stranger that gets the session's ID during a replacement isn't signaled" {
  start_stuck_run([
    Actor { ..job, outlives: :term },
    Actor { pid: 110, session: 110, outlives: :term },
  ])
  condemned = try_replacing() else panic("the run is stuck")
  result = if each(true, false) {
    tasks.all(() => condemned.finish(10s), () => lose_session_after(100ms)).0
  } else {
    lose_session_after(1m)  // The guard is suspended meanwhile.
    condemned.finish(10s)
  }

  expect result == :killed and actor(200).signals.is_empty()
}
