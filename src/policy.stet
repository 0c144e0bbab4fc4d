// Decides what a launch does about whatever is in its way.
import cli
import ./diagnosis { Diagnosis, Facts }

pub type Action = skip | wait | replace

// What may be done about a run that isn't known to be silent.
pub type Patience = skip | wait

table action_of(patience: Patience) -> Action {
  :skip => :skip
  :wait => :wait
}

pub data Policy {
  if_busy: Patience = :skip,  // what to do if the job isn't free, unless an option below applies
  if_slow: Patience?,         // if the run has outlasted recent ones, but isn't too silent
  if_stuck: Action?,          // if the run has been silent for longer than it's allowed
  if_leftover: Action?,       // if the job has ended, but its children haven't
}

pub Policy is cli.Cli {
  if_busy as "--if-busy ACTION"
  if_slow as "--if-slow ACTION"
  if_stuck as "--if-stuck ACTION"
  if_leftover as "--if-leftover ACTION"
}

// `facts` is none if a stranger holds the lock, or an earlier launch is waiting for a free job.
pub fn Policy.decide(self, facts: Facts?) -> Action {
  // A run that has reported within its allowed silence is never replaced, nor one with no limit,
  // nor one whose silence can't be measured.
  claim if result is :replace { facts is some(run) and run.has_outlasted_allowance() }

  // Nothing is replaced unless the policy says so, and no guard replaces itself.
  claim if result is :replace and facts is some(run) {
    (if run.is_job_running { @if_stuck } else { @if_leftover }) == :replace
      and not run.includes_this_guard
  }

  // Nor does it wait for itself.
  claim if facts is some(run) and run.includes_this_guard { result is :skip }

  // A silent run is replaced if the policy says so, unless another launch is seeing to it.
  claim if facts is some(run) and run.has_outlasted_allowance() {
    if run.has_members and not run.includes_this_guard and not run.is_being_replaced {
      (result is :replace)
        == ((if run.is_job_running { @if_stuck } else { @if_leftover }) == :replace)
    }
  }

  // A launch from outside the run waits just when it's told to.
  claim if facts?.includes_this_guard != true { (result is :wait) == @says_to_wait(facts) }

  // Whatever is in its way, such a launch isn't dropped unless one of its options says to skip.
  claim if result is :skip and facts?.includes_this_guard != true {
    @if_busy is :skip or @if_slow == :skip or @if_stuck == :skip or @if_leftover == :skip
  }

  usual = action_of(@if_busy)
  some(run) = facts else return usual
  match run.diagnosis() {
    :on_time | :being_replaced | :unknown => usual
    :slow => action_of(@if_slow else @if_busy)
    :stuck => @if_stuck else usual
    :leftover if @if_leftover == :replace and not run.is_too_silent() => usual
    :leftover => @if_leftover else usual
    :own_run => :skip  // It would be waiting for itself.
  }
}

// README's table of options. It goes by the facts, so that it checks the diagnosis too.
spec fn Policy.says_to_wait(self, facts: Facts?) -> Bool {
  waits_if_busy = @if_busy is :wait
  some(run) = facts else return waits_if_busy
  if run.is_being_replaced or not run.has_members { return waits_if_busy }

  is_too_silent = run.has_outlasted_allowance()
  if not run.is_job_running {
    has_own_option = @if_leftover is not none and (is_too_silent or @if_leftover != :replace)
    return if has_own_option { @if_leftover == :wait } else { waits_if_busy }
  }

  if is_too_silent {
    return @if_stuck == :wait or (@if_stuck is none and waits_if_busy)
  }

  is_slow = run.longest_past_run is some(longest) and run.elapsed > longest
  if is_slow and @if_slow is some(option) { option is :wait } else { waits_if_busy }
}
