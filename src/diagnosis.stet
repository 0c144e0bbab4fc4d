// Tells a slow run from a stuck one, and from one that has only left children behind.

// Why a run's silence can't be measured.
pub type Obstacle =
  | link(job: Text)
  | mapped(job: Text)
  | unreadable(job: Text)
  | out_of_sight
  | dated_ahead

pub type Silence = measured(Duration) | unmeasured(Obstacle)

// What's known about a run that's in the way.
pub data Facts {
  is_job_running: Bool,
  has_members: Bool,
  includes_this_guard: Bool = false,
  is_being_replaced: Bool = false,
  elapsed: Duration,
  silence: Silence,
  allowed_silence: Duration?,
  longest_past_run: Duration?,
}

// A holder is unknown if none of its processes can be seen, or be shown to be the run's.
pub type Diagnosis = on_time | slow | stuck | leftover | being_replaced | own_run | unknown

pub fn Facts.is_too_silent(self) -> Bool {
  @allowed_silence is some(allowed) and @silence is :measured(length) and length > allowed
}

// The claims' own version of `is_too_silent`, so that one slip can't change both.
pub spec fn Facts.has_outlasted_allowance(self) -> Bool {
  @silence is :measured(length) and @allowed_silence is some(allowed) and allowed < length
}

pub fn Facts.diagnosis(self) -> Diagnosis {
  if @includes_this_guard { return :own_run }
  if @is_being_replaced { return :being_replaced }
  if not @has_members { return :unknown }
  if not @is_job_running { return :leftover }
  if @is_too_silent() { return :stuck }
  if @longest_past_run is some(longest) and @elapsed > longest { :slow } else { :on_time }
}
