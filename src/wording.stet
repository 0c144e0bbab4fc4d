// Puts a guard's findings into words, for the history and for messages.
import ./diagnosis { Obstacle }
import ./holder { Evidence, Holder }
import ./processes { Sighting }
import ./store { Run }

pub fn describe(found: Holder) -> Text {
  match found {
    :stranger => "an unknown process holds the lock"
    :run(evidence) => describe_run(evidence)
    :waiter(launch) => "#{launch} is ahead of it in the queue"
  }
}

fn describe_run(evidence: Evidence) -> Text {
  Evidence { launch, family, facts, reservation, .. } = evidence
  pace = "pid {evidence.job_pid} has run for {duration(facts.elapsed)}"
    + match facts.longest_past_run {
      some(longest) => " (recent runs took up to {duration(longest)})"
      none => ""
    }

  match facts.diagnosis() {
    :on_time => "#{launch} is going: {pace}, {silence(evidence)}"
    :slow => "#{launch} is slow: {pace}, {silence(evidence)}"
    :stuck => "#{launch} is stuck: {pace}, {silence(evidence)}"
    :leftover => "#{launch} has ended but left {names(family.members)}, {silence(evidence)}"
    :being_replaced if reservation == :replacing_own_leftovers =>
      "#{launch} is replacing its leftovers, to try again"
    :being_replaced => "another launch is replacing #{launch}"
    :own_run if family.members.is_empty() =>
      "#{launch} may have left {names(family.suspects)}, and this was called from inside it"
    :own_run => "#{launch} is going, and this was called from inside it"
    :unknown if family.suspects.is_empty() and reservation == :may_try_again =>
      "#{launch} has no process in sight, but its guard may try again"
    :unknown if family.suspects.is_empty() =>
      "#{launch} still has its guard, but no process in sight"
    :unknown => "#{launch} may have left {names(family.suspects)}"
  }
}

// What a run's replacer calls it.
pub fn replaced(run: Run) -> Text {
  if run.is_replacing_own_leftovers() { "its leftovers" } else { "#{run.launch}" }
}

fn silence(evidence: Evidence) -> Text {
  length = match evidence.facts.silence {
    :measured(measured) => measured
    :unmeasured(obstacle) => return "its silence can't be measured, as {reason(obstacle)}"
  }

  allowed = match evidence.facts.allowed_silence {
    some(limit) => "{duration(limit)} allowed"
    none => "no limit yet"
  }

  last_words = if evidence.message.is_empty() { "" } else { " after \"{evidence.message}\"" }
  "silent for {duration(length)} ({allowed}){last_words}"
}

fn reason(obstacle: Obstacle) -> Text {
  match obstacle {
    :link(job) => "the progress file of {job} is a symbolic link"
    :mapped(job) => "the progress file of {job} is mapped for writing"
    :unreadable(job) => "the state of {job}, which ran inside it, can't be read"
    :out_of_sight => "a job has run inside it under another --dir, or as another user"
    :dated_ahead => "the date has been set or the machine has slept"
  }
}

const most_named = 5

pub fn names(sightings: [Sighting]) -> Text {
  named = sightings.first_items(most_named).map(it => "{it.name} (pid {it.id.pid})").join(", ")
  if sightings.size > most_named { "{named} and {sightings.size - most_named} more" } else { named }
}

// Gives the two largest units, as in "2h 5m".
pub fn duration(length: Duration) -> Text {
  seconds = length.seconds()
  if length < 1s { return "{length.ms()}ms" }
  if length < 1m { return "{length.round_down(100ms)}" }
  if length < 1h { return "{seconds / 60}m {seconds % 60}s" }
  "{seconds / 3600}h {seconds % 3600 / 60}m"
}

expect [0s, 999ms, 1s, 59_999ms, 1m, 3599s, 1h, 50h + 330s].map(duration)
  == ["0ms", "999ms", "1s", "59.9s", "1m 0s", "59m 59s", "1h 0m", "50h 5m"]
