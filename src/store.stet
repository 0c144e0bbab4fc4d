// Keeps a job's ledger and history on disk, for guards that run at once and may die at any point.
//
// state.json has the ledger, and says how many bytes of history.jsonl count. New entries are
// written past that point first, so saving state.json is the one step that both takes a launch out
// of the ledger and puts it in the history.
import error
import io
import json { Json }
import time
import ./archive { Archive }
import ./family { Trail }
import ./folder { JobFolder }
import ./folder_check
import ./ledger { LaunchId, Ledger }
import ./nesting { OuterRun }
import ./presence
import ./timing { PastRuns, Stamp }

// A run's guard means to start the job again. That's due once it has seen the job fail.
pub type NextTry = if_it_fails | due

// A run that may still have processes. While its replacer is open, no other launch may start. Nor
// may one while its own launch may try again.
pub data Run {
  launch: Int,
  trail: Trail,
  started: Stamp,
  allowed_silence: time.Milliseconds?,
  replacer: Int? = none,
  next_try: NextTry? = none,
}

Run is Json { allowed_silence as "allowed_silence_ms" }

// A launch is its own run's replacer once it has begun to stop what its failed try left.
pub fn Run.is_replacing_own_leftovers(self) -> Bool { @replacer == @launch }

// All that's in state.json.
pub type State {
  history_size: Size,
  pub ledger: Ledger,
  pub latest_run: Run? = none,
  pub past_runs: PastRuns = PastRuns {},
  pub outer_runs: List<OuterRun> = [],
}

State is Json { is_saved = true }

fn state_path(place: JobFolder) -> Path { "{place.path()}/state.json" }

// Sole use of a job's state, until it's dropped. Changes are lost unless they're committed.
pub type Turn { pub readonly place: JobFolder, lock: io.Lock, pub state: State }

pub fn Turn.is_replacer(self, number: Int) -> Bool { @state.latest_run?.replacer == number }

// A replacer goes ahead of the queue, and so does a launch's next try.
pub fn Turn.goes_first(self, number: Int) -> Bool {
  @is_replacer(number) or @state.latest_run?.launch == number
}

// Says if the latest run's launch may yet start its job again.
pub fn Turn.may_try_again(self) -> Bool {
  @state.latest_run is some(run)
    and run.next_try is not none
    and (run.replacer is none or run.is_replacing_own_leftovers())
    and @state.ledger.open.has(run.launch)
}

// Waits for a turn, and closes the launches whose guards have died.
pub fn take_turn(place: JobFolder) -> Turn {
  // Nobody gets a turn at a folder that isn't a job's.
  claim if succeeds { folder_check.require_job_folder(place) returned _ }

  lock = io.lock("{place.path()}/")
  folder_check.require_job_folder(place)
  var turn = Turn { place, lock, state: load(place) }
  for number in presence.orphans(turn) { turn.state.ledger.close_orphan(number) }
  turn
}

pub data NotOnRecord {}

pub NotOnRecord is Shown {
  fn text(self) -> LogLine { "the launch is no longer on record" }
}

// A turn for a launch that has arrived. If the job's files have been removed since, its number may
// be another launch's.
pub fn take_turn_for(place: JobFolder, launch: LaunchId) -> Turn {
  claim if succeeds { result.state.ledger.is_open(launch) }

  turn = take_turn(place)
  if not turn.state.ledger.is_open(launch) { fail NotOnRecord {} }
  turn
}

pub fn has_state(place: JobFolder) -> Bool { io.exists(state_path(place)) }

fn load(place: JobFolder) -> State {
  path = state_path(place)
  size_on_disk = archive.size_on_disk(place)
  saved = io.read(path) catch io.Error { reason: :missing, .. } {
    // Starting afresh would write over the history.
    if size_on_disk > 0 {
      fail error.other("{path.display()} is missing: restore it, or move history.jsonl away")
    }

    return State { history_size: 0, ledger: Ledger() }
  }

  var state = json.decode_saved<State>(saved) catch e {
    fail error.other("{path.display()} is damaged: {e}")
  }

  // Unless this is saved before anything is added, an entry that a crash leaves uncommitted after a
  // rotation would seem to count.
  if size_on_disk != state.history_size {
    saved_size = state.history_size
    state.history_size = min(saved_size, size_on_disk)
    if size_on_disk > 0 { state.catch_up(archive.entry_ends(place)) }
    if state.history_size != saved_size { io.save(path, json.encode(state)) }
  }

  state
}

// Reads what a job last committed, with no turn. Returns none if that's missing, damaged or another
// user's, which mustn't stop a launch of some other job.
pub fn glance(place: JobFolder) -> State? {
  saved = io.read(state_path(place)) catch io.Error {
    reason: :missing | :not_folder | :denied,
    ..,
  } {
    return none
  }

  json.decode_saved<State>(saved) catch _ { none }
}

// Makes the state agree with a history of another size, given where each of its entries ends. All
// that a crash can leave uncommitted is entries of launches that are still open. An entry of any
// other launch means that one of the files was restored or edited, so the history counts at least
// up to the last such entry.
fn State.catch_up(edit self, ends: Map<LaunchId, Size>) {
  for id, end in ends {
    if not @ledger.is_open(id) { @history_size = max(@history_size, end) }
  }

  for id, end in ends {
    if end <= @history_size { @ledger.mark_archived(id) }
  }
}

// Saves all of this turn's changes so far, or none of them.
pub fn Turn.commit(edit self) {
  if not @state.ledger.closed.is_empty() { @state.history_size = @write_entries() }
  @state.ledger.forget_closed()
  io.save(state_path(@place), json.encode(@state))
}

// Returns where the closed entries end. They don't count until the state says so.
fn Turn.write_entries(self) -> Size {
  archive.append(@place, @state.history_size, @state.ledger.closed)
}

pub fn Turn.archive(self) -> Archive { archive.open(@place, @state.history_size) }
