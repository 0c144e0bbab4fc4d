#!/bin/sh
# Two runs never overlap, even where the lock alone wouldn't keep them apart.
set -eu
. "$(dirname "$0")/helpers.sh"

# The job is refused while the process NAME lives, and runs once it has gone.
expect_kept_out() {
  expect_exit 75 "$PROGRAM" run "$1" -- touch overlapped
  expect_text err "${2:-pid $(cat "$1.pid")}"
  release "$1"
  expect_exit 0 "$PROGRAM" run "$1" -- true
  test ! -e overlapped
}

echo "a job that closed its lock and lost its guard"
"$PROGRAM" run closed -- sh -c 'exec ./hold closed 8>&-' &
started closed
kill_guard $!
flock -n "$state/closed/lock" true
expect_kept_out closed

echo "a job whose lock file was removed"
"$PROGRAM" run removed -- ./hold removed &
started removed
kill_guard $!
rm "$state/removed/lock"
expect_kept_out removed

echo "a child that left the session, but inherited the lock"
"$PROGRAM" run detached -- sh -c 'setsid ./hold detached &'
started detached
expect_kept_out detached
expect_outcomes detached "1:run 2:skipped 3:run"
expect_text history "and left behind"

echo "a child with no lock, which outlived both the guard and the job"
"$PROGRAM" run orphan -- sh -c './hold orphan 8>&- & exec ./hold parent' &
started orphan
started parent
kill_guard $!
release parent
expect_kept_out orphan

echo "someone else's hold on the lock"
"$PROGRAM" run foreign -- true
flock --no-fork "$state/foreign/lock" ./hold foreign &
started foreign
expect_kept_out foreign "an unknown process holds the lock"

echo "which status calls unknown, and a launch can wait for but not replace"
"$PROGRAM" run unknown -- true
flock "$state/unknown/lock" ./hold unknown &
started unknown
expect_exit 0 "$PROGRAM" status unknown
expect_lines out "an unknown process holds the lock"
expect_exit 75 "$PROGRAM" run unknown --if-stuck replace --if-leftover replace -- true
"$PROGRAM" run unknown --if-busy wait -- test -e unknown.end &
eventually status_has unknown "#3 is waiting"
release unknown
expect_exit 0 wait $!
expect_outcomes unknown "1:run 2:skipped 3:run"

echo "a job inside another holds both locks"
"$PROGRAM" run nested -- "$PROGRAM" run inner -- sh -c 'echo $PPID > guard; exec ./hold nested' &
started nested
kill_guard $!
kill -9 "$(cat guard)"
expect_kept_out nested

echo "a daemon that left the session and closed the lock keeps nothing out"
"$PROGRAM" run daemon -- sh -c 'setsid ./hold daemon 8>&- &'
started daemon
expect_exit 0 "$PROGRAM" status daemon
expect_lines out idle
expect_exit 0 "$PROGRAM" run daemon -- true

echo "it isn't taken for a later run's worker, which has the lock and is waited for"
"$PROGRAM" run daemon -- sh -c 'setsid ./hold worker &'
started worker
status_has daemon "#3 has ended but left"
expect_exit 75 "$PROGRAM" run daemon -- true
"$PROGRAM" run daemon --if-busy wait -- test -e worker.end &
eventually status_has daemon "#5 is waiting"
release worker
expect_exit 0 wait $!
expect_alive daemon
release daemon
expect_outcomes daemon "1:run 2:run 3:run 4:skipped 5:run"

echo "a suspended guard whose job has ended keeps nothing out"
"$PROGRAM" run suspended -- ./hold suspended &
started suspended
suspend_guard suspended $!
release suspended
expect_exit 0 "$PROGRAM" run suspended -- true
resume_guard
wait $!
expect_outcomes suspended "1:run 2:run"
