const on_time = Facts {
  is_job_running: true,
  has_members: true,
  elapsed: 1h,
  silence: :measured(1m),
  allowed_silence: 10m,
  longest_past_run: 2h,
}

const slow = Facts { ..on_time, elapsed: 3h }
const stuck = Facts { ..on_time, silence: :measured(11m) }
const leftover = Facts { ..stuck, is_job_running: false }

const by_default = Policy { if_slow: none, if_stuck: none, if_leftover: none }

fn Policy.actions(self) -> List<Action> {
  [@decide(none), @decide(on_time), @decide(slow), @decide(stuck), @decide(leftover)]
}

test "--if-busy covers whatever has no option of its own" {
  expect by_default.actions() == [:skip, :skip, :skip, :skip, :skip]
  expect Policy { ..by_default, if_busy: :wait }.actions() == [:wait, :wait, :wait, :wait, :wait]
}

test "each other option covers just its own case" {
  expect Policy { ..by_default, if_slow: :wait }.actions() == [:skip, :skip, :wait, :skip, :skip]
  expect Policy { ..by_default, if_stuck: :wait }.actions() == [:skip, :skip, :skip, :wait, :skip]
  expect Policy { ..by_default, if_leftover: :wait }.actions()
    == [:skip, :skip, :skip, :skip, :wait]
}

test "a launch from inside the run is skipped" (policy: Policy) {
  expect policy.decide(Facts { ..stuck, includes_this_guard: true }) == :skip
}

test "only what's too silent is replaced, and only by one launch" {
  ruthless = Policy { ..by_default, if_stuck: :replace, if_leftover: :replace }
  expect ruthless.actions() == [:skip, :skip, :skip, :replace, :replace]
  expect ruthless.decide(Facts { ..leftover, silence: :measured(10m) }) == :skip
  expect ruthless.decide(Facts { ..stuck, is_being_replaced: true }) == :skip
}

const patiences: List<Patience?> = [none, :skip, :wait]
const choices: List<Action?> = [none, :skip, :wait, :replace]

test "every policy does as it says about every kind of holder" {
  policy = Policy {
    if_busy: each(Patience.all),
    if_slow: each(patiences),
    if_stuck: each(choices),
    if_leftover: each(choices),
  }

  if_busy = policy.if_busy.name
  expect policy.decide(none).name == if_busy and policy.decide(on_time).name == if_busy
  expect policy.decide(slow).name == (policy.if_slow?.name else if_busy)
  expect policy.decide(stuck).name == (policy.if_stuck?.name else if_busy)
  expect policy.decide(leftover).name == (policy.if_leftover?.name else if_busy)
  expect policy.decide(Facts { ..on_time, is_job_running: false }).name
    == if policy.if_leftover == :replace { if_busy } else { policy.if_leftover?.name else if_busy }

  for run in [on_time, slow, stuck, leftover] {
    expect policy.decide(Facts { ..run, is_being_replaced: true }).name == if_busy
    expect policy.decide(Facts { ..run, is_job_running: false, has_members: false }).name == if_busy
    expect policy.decide(Facts { ..run, includes_this_guard: true }) == :skip
  }
}
