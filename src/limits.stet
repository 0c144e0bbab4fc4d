// The options of `run`, apart from the policy's.
import cli
import ./queue { Capacity, IfFull }

pub type Silence = Duration
  where it >= 1s and it == it.round_down(1ms), "has to be 1s or more, in whole milliseconds"

pub type Wait = Duration where it >= 0s, "can't be negative"

pub type Retries = Int where it >= 0, "can't be negative"

pub data Limits {
  silence: Silence?,     // how long this run may go without a report (default: from past runs)
  max_wait: Wait?,       // how long to wait before abandoning this launch (default: no limit)
  max_queue: Capacity?,  // the queue is full if N others are waiting (default: no limit)
  if_full: IfFull?,      // what to do if the queue is full (default: give-up)
  grace: Wait = 10s,     // how long a replaced run has between SIGTERM and SIGKILL
  retries: Retries = 0,  // start the job up to N more times if it exits with an error
} where if_full is none or max_queue is not none, "--if-full needs --max-queue"

pub Limits is cli.Cli {
  silence as "--silence TIME"
  max_wait as "--max-wait TIME"
  max_queue as "--max-queue N"
  if_full as "--if-full ACTION"
  grace as "--grace TIME"
  retries as "--retries N"
}
