#!/bin/sh
# A job runs as it would without the guard, but holds the lock.
set -eu
. "$(dirname "$0")/helpers.sh"

echo "streams, arguments and exit codes pass through"
echo input > in
expect_exit 3 "$PROGRAM" run plain -- sh -c 'cat; echo "$1" >&2; exit 3' sh '--a b' < in
diff in out
expect_text err '--a b'
expect_exit 137 "$PROGRAM" run plain -- sh -c 'kill -9 $$'

echo "the job holds the lock, even after its guard is killed"
"$PROGRAM" run held -- ./hold first &
guard=$!
started first
expect_exit 75 "$PROGRAM" run held -- touch overlapped
expect_exit 0 "$PROGRAM" run other -- true
kill_guard $guard
expect_exit 1 flock -n "$state/held/lock" true
expect_exit 75 "$PROGRAM" run held -- touch overlapped
release first
expect_exit 0 "$PROGRAM" run held -- true
test ! -e overlapped
expect_outcomes held "1:run 2:skipped 3:skipped 4:run"
expect_text history "its guard died, so how the job ended is unknown"

echo "a launch can wait for a job whose guard was killed"
"$PROGRAM" run unguarded -- ./hold unguarded &
started unguarded
kill_guard $!
expect_exit 75 "$PROGRAM" run unguarded -- touch overlapped
"$PROGRAM" run unguarded --if-busy wait -- test -e unguarded.end &
eventually status_has unguarded "#3 is waiting"
release unguarded
expect_exit 0 wait $!
expect_outcomes unguarded "1:run 2:skipped 3:run"
test "$(grep -c "its guard died, so how the job ended is unknown" history)" = 1

echo "a command that can't be run is abandoned"
expect_exit 127 "$PROGRAM" run broken -- ./missing
expect_exit 126 "$PROGRAM" run broken -- ./in
expect_outcomes broken "1:abandoned 2:abandoned"
chmod +x in
expect_exit 126 "$PROGRAM" run broken -- ./in
expect_text err "has no #! line"

echo "a signal to the guard goes to the job's whole group"
for signal in TERM INT HUP QUIT; do
  # A shell ignores INT and QUIT in what it runs with &, so env puts their defaults back.
  env --default-signal "$PROGRAM" run signaled -- sh -c "ulimit -c 0; trap 'exit 7' $signal; ./hold $signal" &
  started $signal
  kill -$signal $!
  eventually is_gone "$(cat $signal.pid)"
  expect_exit 7 wait $!
done

echo "a job that launches itself isn't left waiting"
expect_exit 75 "$PROGRAM" run self -- "$PROGRAM" run self --if-busy wait -- touch ran
expect_text err "called from inside it"
test ! -e ran
expect_outcomes self "1:run 2:skipped"
