#!/bin/sh
# A job that fails is tried again, and nothing comes between its tries.
set -eu
. "$(dirname "$0")/helpers.sh"
exec 3>&- 4>&- 5>&- 6>&- 7>&- 8>&- 9>&-

# ./flaky NAME exits with 7, then 8, and then 0.
cat > flaky <<'END'
#!/bin/sh
echo >> "$1.tries"
n=$(wc -l < "$1.tries")
echo "try $n"
[ "$n" -ge 3 ] || exit $((n + 6))
END
chmod +x flaky

echo "the tries end with a success, or with the last that's allowed"
expect_exit 0 "$PROGRAM" run thrice --retries 3 -- ./flaky thrice
expect_lines out "try 1" "try 2" "try 3"
expect_lines err "jobguard: thrice #1: try 1 of 4 exited with 7" "jobguard: thrice #1: try 2 of 4 exited with 8"
expect_outcomes thrice "1:run"
expect_text history "try 2 of 4 exited with 8"
expect_exit 8 "$PROGRAM" run twice --retries 1 -- ./flaky twice
expect_lines out "try 1" "try 2"

echo "a job that's killed isn't tried again, but one that only exits with such a code is"
expect_exit 137 "$PROGRAM" run j --retries 1 -- sh -c 'echo killed; kill -KILL $$'
expect_lines out killed
expect_exit 137 "$PROGRAM" run j --retries 1 -- sh -c 'echo exited; exit 137'
expect_lines out exited exited

echo "each try has a new progress file, and the lock"
expect_exit 1 "$PROGRAM" run j --retries 1 -- sh -c '
  wc -c < "$JOBGUARD_PROGRESS"; echo page > "$JOBGUARD_PROGRESS"
  grep -c FLOCK /proc/$$/fdinfo/$JOBGUARD_LOCK_FD; exit 1'
expect_lines out 0 1 0 1

echo "each try has the caller's descriptors, and goes on where the last stopped reading"
for n in 3 9; do
  printf 'a\nb\nc\n' |
    eval '"$PROGRAM" run j --retries 1 -- sh -c "read line; echo \$line >&$n; exit 1"' "$n>&1 > /dev/null 2>&1" |
    cat > out
  expect_lines out a b
done

echo "a pipe ends when the last try closes it"
mkfifo pipe
"$PROGRAM" run j --retries 2 -- sh -c './flaky closer >&3 && exec ./hold closer 3>&-' 3> pipe 2> /dev/null &
expect_exit 0 timeout 20 cat pipe
expect_lines out "try 1" "try 2" "try 3"
started closer
release closer
wait $!

echo "a try is the last once the guard has passed a signal on"
"$PROGRAM" run j --retries 1 -- sh -c '
  echo began >&3; exec 3>&-
  trap "./hold tidying; exit 3" TERM; ./hold told' 3> pipe 2> /dev/null &
guard=$!
timeout 20 cat pipe > out &
started told
kill -TERM $guard
wait $!
started tidying
release tidying
expect_lines out began
expect_exit 3 wait $guard
if "$PROGRAM" history j --last 1 | grep "try 1"; then fail "it was tried again"; fi

echo "a waiter starts after the last try"
"$PROGRAM" run batch --retries 2 -- sh -c './hold batch; sleep 0.3; ./flaky batch' >> order 2> /dev/null &
started batch
"$PROGRAM" run batch --if-busy wait -- echo "batch 2" >> order &
eventually status_has batch "#2 is waiting"
touch batch.end
wait
expect_lines order "try 1" "try 2" "try 3" "batch 2"
expect_outcomes batch "1:run 2:run"

echo "and does so even if the guard is suspended as a try fails"
"$PROGRAM" run paused --retries 2 -- sh -c './hold paused; ./flaky paused' >> late 2> /dev/null &
started paused
suspend_guard paused $!
release paused
"$PROGRAM" run paused --if-busy wait -- echo "batch 2" >> late &
eventually status_has paused "#2 is waiting"
"$PROGRAM" status paused > said
resume_guard
wait
expect_text said "#2 is waiting"
expect_text said "#1 has no process in sight, but its guard may try again"
expect_lines late "try 1" "try 2" "try 3" "batch 2"

echo "a suspended guard holds up nobody if its job was killed, or is seen to have succeeded"
endings='kill'
if [ "$(printf '5.16\n%s\n' "$(uname -r)" | sort -V | head -n 1)" = 5.16 ]; then endings='kill true'; fi
for ending in $endings; do
  "$PROGRAM" run $ending --retries 1 -- sh -c 'echo $$ > $0.job; ./hold $0; $0 -KILL $$' $ending &
  started $ending
  suspend_guard $ending $!
  release $ending
  eventually is_gone "$(cat $ending.job)"
  expect_exit 0 "$PROGRAM" run $ending -- true
  resume_guard
  wait
  expect_outcomes $ending "1:run 2:run"
done

echo "a signal that a suspended guard was sent counts, though its job had already failed"
"$PROGRAM" run j --retries 1 -- sh -c 'echo $$ >> jobs; ./hold asleep; exit 7' &
started asleep
suspend_guard j $!
release asleep
eventually is_gone "$(cat jobs)"
kill -TERM $!
resume_guard
expect_exit 7 wait $!
test "$(wc -l < jobs)" = 1

echo "a try waits for the last one's child, whether that's in its session or holds its lock"
for way in session lock; do
  "$PROGRAM" run $way --retries 1 -- sh -c '
    if [ -e $0.pid ]; then exec test -e $0.end; fi
    if [ $0 = lock ]; then setsid ./hold $0 & else ./hold $0 8>&- & fi
    exit 1' $way 2> /dev/null &
  started $way
  eventually history_has $way "waited to try again, as #1 has ended but left"
  "$PROGRAM" history $way > history
  expect_text history "exited with 1"
  release $way
  expect_exit 0 wait $!
done

echo "but not for a daemon"
expect_exit 1 "$PROGRAM" run daemon --retries 1 -- sh -c '
  echo began
  [ -e daemon.pid ] || setsid ./hold daemon 8>&- &
  until [ -e daemon.pid ]; do sleep 0.05; done; exit 1'
expect_lines out began began
release daemon

echo "it waits for someone else who has taken the lock"
"$PROGRAM" run foreign --retries 1 -- sh -c '
  if [ -e foreign.pid ]; then exec test -e foreign.end; fi
  exec 8>&-; ./hold unlocked; exit 1' 2> /dev/null &
guard=$!
started unlocked
flock --no-fork "$state/foreign/lock" ./hold foreign &
started foreign
release unlocked
eventually history_has foreign "waited to try again, as an unknown process holds the lock"
release foreign
expect_exit 0 wait $guard

echo "a launch may replace that child once it's too silent, and then no try follows"
"$PROGRAM" run left --silence 1s --retries 1 -- sh -c 'echo began; ./hold left 8>&- & exit 7' > tries &
eventually history_has left "waited to try again, as #1 has ended but left"
sleep 1.1
expect_exit 0 "$PROGRAM" run left --if-leftover replace -- true
expect_exit 7 wait $!
expect_lines tries began

echo "a launch replaces that child itself if it's told to, but not while the child reports"
cat > helper <<'END'
trap 'echo "helper stopped"; exit' TERM
for page in $(seq 25); do echo "page $page" > "$JOBGUARD_PROGRESS"; sleep 0.2; done
echo "helper reported"
./hold helper & wait
END
expect_exit 0 "$PROGRAM" run own --retries 1 --silence 4s --if-leftover replace -- sh -c '
  if [ -e own.tried ]; then exec echo "try 2"; fi
  touch own.tried; echo "try 1"; sh helper & exit 4'
expect_lines out "try 1" "helper reported" "helper stopped" "try 2"
expect_outcomes own "1:run"
expect_text history "replaced its leftovers"
status_has own idle

echo "it kills one that outlasts its --grace, and leaves the last try's alone"
expect_exit 4 "$PROGRAM" run tough --retries 1 --silence 1s --if-leftover replace --grace 1s -- sh -c '
  name=tough1; [ ! -e $name.pid ] || name=tough2
  trap "" TERM; ./hold $name 8>&- &
  until [ -e $name.pid ]; do sleep 0.05; done; sleep 1.1; exit 4'
expect_outcomes tough "1:run"
expect_text history "its leftovers had to be killed after 1s"
expect_gone tough1
expect_alive tough2
release tough2

echo "in a crowd, while guards are killed at random, each launch's tries stay together"
cat > failing <<'END'
#!/bin/sh
exec 8>&- 9> witness
flock -n 9 || touch overlapped
echo "$1" >> starts
sleep 0.01 &
exit 1
END
chmod +x failing
try_thrice() { exec "$PROGRAM" run crowd --if-busy wait --retries 2 -- ./failing "$1" 2> /dev/null; }
launch_crowd 4 6 100-2999 try_thrice
expect_exit 0 "$PROGRAM" run crowd --if-busy wait -- true
test ! -e overlapped || fail "two runs overlapped"
test -z "$(uniq starts | sort | uniq -d)" || fail "a launch came between another's tries"
uniq -c starts | awk '$1 > 3 { exit 1 } { print 1, $1, $2 }' > counted || fail "too many tries"
awk '$2 != 137 { print $2, 3, $1 }' codes > finished
if grep -vxFf counted finished; then fail "those launches didn't exit with 1 after three tries"; fi
