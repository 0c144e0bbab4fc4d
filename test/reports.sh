#!/bin/sh
# Each command gives its usual answer while a job reports as fast as it can.
set -eu
. "$(dirname "$0")/helpers.sh"

# ./rows NAME is like ./hold NAME, but keeps rewriting its progress file.
cat > rows <<'END'
#!/bin/sh
./hold "$1" &
row=0
until [ -e "$1.end" ] || [ ! -e hold ] || ! kill -0 $! 2> /dev/null; do
  echo "row $row" > "$JOBGUARD_PROGRESS"
  row=$((row + 1))
done
wait
END
chmod +x rows

echo "newcomers are skipped, and status gives the silence"
"$PROGRAM" run busy --silence 1h -- ./rows busy &
started busy
for _ in $(seq 200); do
  expect_exit 75 "$PROGRAM" run busy --if-stuck replace -- true
  expect_exit 0 "$PROGRAM" status busy
  grep -qE '^#1 is going: .* silent for .* allowed\)( after "row [0-9]+")?$' out || fail "$(cat out)"
done
release busy
wait $!
expect_outcomes busy "1:run$(seq -f ' %g:skipped' 2 201 | tr -d '\n')"

echo "waiters get their runs"
"$PROGRAM" run queue --silence 1h -- ./rows queue &
started queue
for n in 2 3 4 5 6 7; do
  "$PROGRAM" run queue --if-busy wait -- echo $n >> ran &
  eventually status_has queue "#$n is waiting"
done
sleep 3
release queue
wait
[ "$(cat ran)" = "$(seq 2 7)" ] || fail "these ran: $(cat ran)"
expect_outcomes queue "1:run 2:run 3:run 4:run 5:run 6:run 7:run"

echo "a launch of an outer job is skipped"
"$PROGRAM" run outer --silence 1h -- "$PROGRAM" run inner -- ./rows inner &
started inner
for _ in $(seq 200); do expect_exit 75 "$PROGRAM" run outer -- true; done
release inner
wait $!
status_has outer idle > /dev/null

echo "a launch gets its next try after the failed one's helper"
"$PROGRAM" run tries --retries 1 --silence 1h -- \
  sh -c 'test ! -e tried || exit 0; touch tried; ./rows helper & exit 7' 2> said &
started helper
sleep 3
release helper
expect_exit 0 wait $!
expect_text said "try 1 of 2 exited with 7"

echo "a job that stops reporting is stuck, and its last line is quoted"
"$PROGRAM" run quiet --silence 1s -- \
  sh -c 'for row in $(seq 500); do echo "row $row" > "$JOBGUARD_PROGRESS"; done; exec ./hold quiet' &
started quiet
eventually status_has quiet "#1 is stuck"
status_has quiet 'after "row 500"' > /dev/null
expect_exit 0 "$PROGRAM" run quiet --if-stuck replace -- true
expect_exit 143 wait $!

# ./swapper NAME is like ./rows NAME, but keeps putting something else in its progress file's place.
cat > swapper <<'END'
#!/usr/bin/env python3
import os, random, shutil, subprocess, sys
path = os.environ["JOBGUARD_PROGRESS"]
makers = [
    lambda: open(path, "x").write("row 1\n"),
    lambda: os.makedirs(path + "/rows/1"),
    lambda: os.mkfifo(path),
    lambda: os.symlink(random.choice(["progress", "state.json", "lock/1", "/dev/null"]), path),
]
hold = subprocess.Popen(["./hold", sys.argv[1]])
while hold.poll() is None:
    try:
        if os.path.isdir(path): shutil.rmtree(path)
        if os.path.lexists(path): os.remove(path)
        random.choice(makers)()
    except OSError:
        pass  # A guard got there first.
END
chmod +x swapper

echo "no look or launch fails, whatever a job or its daemon keeps putting there"
"$PROGRAM" run swapped -- sh -c 'setsid ./swapper daemon 8>&- & exec ./hold swapped' &
started swapped
started daemon
for _ in $(seq 200); do
  expect_exit 0 "$PROGRAM" status swapped
  grep -qE '^#1 is going: .*( \(no limit yet\)| after "row 1"| is a symbolic link)$' out ||
    fail "$(cat out)"
done
release swapped
wait $!
for _ in $(seq 100); do expect_exit 0 "$PROGRAM" run swapped -- true; done
release daemon
