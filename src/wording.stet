// Durations as people read them.

// Gives the two largest units, as in "2h 5m".
pub fn duration(length: Duration) -> Text {
  seconds = length.seconds()
  if length < 1s { return "{length.ms()}ms" }
  if length < 1m { return "{length.round_down(100ms)}" }
  if length < 1h { return "{seconds / 60}m {seconds % 60}s" }
  "{seconds / 3600}h {seconds % 3600 / 60}m"
}

expect [0s, 999ms, 1s, 59_999ms, 1m, 3599s, 1h, 50h + 330s].map(duration)
  == ["0ms", "999ms", "1s", "59.9s", "1m 0s", "59m 59s", "1h 0m", "50h 5m"]
