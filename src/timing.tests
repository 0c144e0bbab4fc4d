fn at(wall: Duration, steady: Duration) -> Stamp { Stamp { wall: Moment.epoch() + wall, steady } }

// The run started at 100h by the wall clock, and is looked at an hour later.
fn silence_of(reported: Duration, looked: Duration, look_time: Duration = 0s) -> Duration? {
  silence(at(100h, 5h), Moment.epoch() + reported, at(looked, 6h), look_time)
}

test "silence counts from the last report, or else from the start" {
  expect silence_of(100h + 50m, 101h) == 10m - slack
  expect silence_of(99h, 101h) == 1h - slack
}

test "a date that's set forward or back adds no silence" {
  expect silence_of(100h + 50m, 109h) == 10m - slack
  expect silence_of(90h + 50m, 91h) == 10m - slack
  expect silence_of(100h + 50m, 91h) is none
  expect silence_of(900_000h, 101h) is none
}

test "a report that comes just after the clock is read leaves no silence" {
  expect silence_of(101h + 100ms, 101h) == 0s
  expect silence_of(101h + 1m, 101h, look_time: 1m) == 0s
  expect silence_of(101h + 2m, 101h, look_time: 1m) is none
}

test "the allowed silence follows the longest of the last ten runs" {
  var past = PastRuns {}
  expect past.allowed_silence() is none
  past.add(1h)
  for _ in 0..9 { past.add(1m) }
  expect past.allowed_silence() == 3h
  past.add(2m)
  expect past.longest() == 2m and past.allowed_silence() == 10m
}
