// How long a run has taken and been silent, and how that compares with earlier runs.
import json { Json }
import time

// A reading of both clocks. `steady` counts from boot, never jumps, and stops while the machine
// sleeps.
pub data Stamp { wall: Moment, steady: time.Milliseconds }
pub Stamp is Json { steady as "steady_ms" }

pub fn now() -> Stamp {
  wall = Clock.now()
  Stamp { wall, steady: (Clock.monotonic_micros() * 1us).round_down(1ms) }
}

// A file's time lags the clock by up to one of the kernel's ticks, which is 10 ms at the most. This
// also covers the rounding of a Stamp.
const slack = 20ms

// How far past the end of a look a report may be dated, and still be taken for a fresh one.
const longest_lead = 1s

// How long a run has been silent, if its progress file last changed at `reported`. A file only has
// a wall-clock time, and the date may have been set either before the report or after it. So this
// works out the silence both ways, and takes the shorter. It returns none if, either way, the
// report is still to come. The file was read up to `look_time` after `at`.
pub fn silence(started: Stamp, reported: Moment, at: Stamp, look_time: Duration) -> Duration? {
  elapsed = at.steady - started.steady
  if_set_before = at.wall - reported
  if_set_after = elapsed - (reported - started.wall)
  shortest = min(elapsed, min(if_set_before, if_set_after))
  if shortest + look_time < -longest_lead { none } else { max(shortest - slack, 0s) }
}

type Uptime = Duration where 0s <= it <= 1_000_000h

// Neither setting the date nor sleeping makes a run look more silent than it is. Each `boot` is
// what the wall clock, at that step, takes for the time of boot. It may move either way, by any
// amount, as long as it doesn't go there and back again around the report.
pub proof fn silence_is_never_overstated(
  start: Uptime,
  report: Uptime,
  look: Uptime,
  boot_at_start: Uptime,
  boot_at_report: Uptime,
  boot_at_look: Uptime,
  lag: Duration,
  look_time: Uptime,
) {
  require start <= report <= look and 0s <= lag <= 10ms
  require boot_at_start <= boot_at_report or boot_at_look <= boot_at_report
  claim if silence(
    stamp(boot_at_start, start),
    Moment.epoch() + boot_at_report + report - lag,
    stamp(boot_at_look, look),
    look_time,
  ) is some(length) {
    length <= look - report
  }
}

// While the date is left alone, a silence is never missed either. A report that comes during the
// look leaves a silence of zero, however long that look takes.
pub proof fn silence_is_noticed(
  start: Uptime,
  report: Uptime,
  look: Uptime,
  look_time: Uptime,
  boot: Uptime,
) {
  require start <= look and start <= report <= look + look_time
  claim silence(stamp(boot, start), Moment.epoch() + boot + report, stamp(boot, look), look_time)
      is some(length)
    and length >= look - report - 25ms
    and (report < look or length == 0s)
}

spec fn stamp(boot: Uptime, uptime: Uptime) -> Stamp {
  Stamp { wall: Moment.epoch() + boot + uptime, steady: uptime.round_down(1ms) }
}

// The times of the latest runs that succeeded, oldest first.
pub data PastRuns { times: List<time.Milliseconds> = [] }
pub PastRuns is Json { times as "ms" }

const runs_remembered = 10

pub fn PastRuns.add(edit self, run_time: Duration) {
  @times.push(run_time)
  @times = copy @times.last_items(runs_remembered)
}

pub fn PastRuns.longest(self) -> Duration? { @times.max() }

// The silence that's allowed to a run which wasn't given one. It's generous, since such a job may
// not report at all. With no past runs to go by, there's no limit.
pub fn PastRuns.allowed_silence(self) -> Duration? {
  claim (result is none) == @times.is_empty()
  claim if result is some(allowed) { allowed >= 10m and @times.all(past => past * 3 <= allowed) }

  max((try @longest()) * 3, 10m)
}
