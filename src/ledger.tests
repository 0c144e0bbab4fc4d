const noon = Moment.from_seconds(43_200)

fn Ledger.outcomes(self) -> List<(Int, Outcome)> {
  @closed.map(entry => (entry.number, entry.outcome))
}

test "each way of closing a launch has its outcome" {
  var ledger = Ledger.new()
  for number in 1..=5 { expect ledger.arrive(noon, ["report"]) == number }
  for number in [1, 2] { ledger.start(number, noon) }

  ledger.close(
    1,
    :ended(LaunchId { number: 1, arrived: noon }, Ending { exit_code: 3, run_time: 1s }),
    "exited",
  )
  ledger.close_orphan(2)
  ledger.close(3, :skipped, "busy")
  ledger.close(4, :cut_short, "gave up")
  ledger.close_orphan(5)
  expect ledger.outcomes()
    == [(1, :run), (2, :run), (3, :skipped), (4, :abandoned), (5, :abandoned)]
  expect ledger.open.is_empty()
}

test "a closed launch can't be changed or closed again" {
  var ledger = Ledger.new()
  number = ledger.arrive(noon, ["report"])
  ledger.note(number, "waited")
  ledger.close(number, :skipped, "busy")
  ledger.note(number, "too late")
  ledger.close_orphan(number)
  expect ledger.closed.map(entry => entry.story) == [["waited", "busy"]]
}

test "a saved ledger that has an open launch from the future is refused" {
  launch = `{"number":2,"arrived":"2027-01-06T02:00:00Z","command":[]}`
  expect json.try_decode<Ledger>(`{"arrivals":2,"open":[[2,` + launch + "]]}") is not none
  expect json.try_decode<Ledger>(`{"arrivals":1,"open":[[2,` + launch + "]]}") is none
}
