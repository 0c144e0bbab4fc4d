// Decides what a launch does about whatever is in its way.
import cli
import ./diagnosis { Diagnosis, Facts }

pub type Action = skip | wait

pub data Policy {
  if_busy: Action = :skip,  // what to do if the job isn't free, unless a later option says
  if_slow: Action?,         // if the run has outlasted recent ones, but isn't too silent
  if_stuck: Action?,        // if the run has been silent for longer than it's allowed
  if_leftover: Action?,     // if the job has ended, but its children haven't
}

pub Policy is cli.Cli {
  if_busy as "--if-busy"
  if_slow as "--if-slow"
  if_stuck as "--if-stuck"
  if_leftover as "--if-leftover"
}

// `facts` is none if a stranger holds the lock.
pub fn Policy.decide(self, facts: Facts?) -> Action {
  some(run) = facts else return @if_busy
  match run.diagnosis() {
    :on_time | :unknown => @if_busy
    :slow => @if_slow else @if_busy
    :stuck => @if_stuck else @if_busy
    :leftover => @if_leftover else @if_busy
    :own_run => :skip  // It would be waiting for itself.
  }
}
