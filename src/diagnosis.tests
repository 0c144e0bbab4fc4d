const healthy = Facts {
  is_job_running: true,
  has_members: true,
  elapsed: 1h,
  silence: :measured(10m),
  allowed_silence: 10m,
  longest_past_run: 1h,
}

test "a run is slow once it outlasts the past ones, and stuck once it outlasts its silence" {
  expect healthy.diagnosis() == :on_time
  expect Facts { ..healthy, elapsed: 1h + 1ms }.diagnosis() == :slow
  expect Facts { ..healthy, silence: :measured(10m + 1ms) }.diagnosis() == :stuck
  expect Facts { ..healthy, elapsed: 9h, silence: :measured(9h) }.diagnosis() == :stuck
}

test "with nothing to compare it to, a run is on time" {
  first = Facts {
    ..healthy,
    elapsed: 99h,
    silence: :measured(99h),
    allowed_silence: none,
    longest_past_run: none,
  }

  expect first.diagnosis() == :on_time
}

test "what outlives the job is a leftover, however silent" {
  expect Facts { ..healthy, is_job_running: false, silence: :measured(each(0s, 9h)) }.diagnosis()
    == :leftover
}

test "a run whose silence can't be measured is never stuck" (obstacle: Obstacle) {
  expect Facts { ..healthy, elapsed: 9h, silence: :unmeasured(obstacle) }.diagnosis() == :slow
}
