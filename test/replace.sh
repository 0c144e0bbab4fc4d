#!/bin/sh
# Replacing stops all of a silent run, and nothing else.
set -eu
. "$(dirname "$0")/helpers.sh"

# It outlasts SIGTERM, has left the session, and has no lock. Only its parent ties it to the run.
cat > stubborn <<'END'
#!/bin/sh
trap '' TERM
exec setsid ./hold "$1" 8>&-
END
chmod +x stubborn

echo "a stuck run may clean up, what's left is killed, and a bystander is left alone"
"$PROGRAM" run stuck --silence 1s -- sh -c '
  trap "touch cleaned; exit 0" TERM
  ./stubborn child &
  ./hold sibling & wait' &
guard=$!
started child
started sibling
./hold bystander < "$state/stuck/lock" &
started bystander
eventually status_has stuck "#1 is stuck"
expect_exit 0 "$PROGRAM" run stuck --if-stuck replace --grace 2s -- test -e cleaned
expect_gone child sibling
expect_alive bystander
release bystander
wait $guard
expect_outcomes stuck "1:run 2:run"
expect_text history "#1 had to be killed after 2s"
"$PROGRAM" history stuck --json | grep -q '"number":1,.*"replaced_by":2'

echo "a job that ignores SIGTERM is killed after the grace period, and its guard exits with 137"
"$PROGRAM" run deaf --silence 1s -- sh -c 'trap "" TERM; exec ./hold deaf' &
started deaf
eventually status_has deaf "#1 is stuck"
expect_exit 0 "$PROGRAM" run deaf --if-stuck replace --grace 1s -- echo second
expect_lines out second
expect_exit 137 wait $!
expect_outcomes deaf "1:run 2:run"
expect_text history "#1 had to be killed after 1s"

echo "a command that can't be run replaces nothing"
"$PROGRAM" run spared --silence 1s -- ./hold spared &
started spared
eventually status_has spared "#1 is stuck"
cp hold plain-file
chmod 644 plain-file
expect_exit 127 "$PROGRAM" run spared --if-stuck replace -- ./missing
expect_exit 126 "$PROGRAM" run spared --if-stuck replace -- ./plain-file
release spared
expect_exit 0 wait $!
expect_outcomes spared "1:run 2:abandoned 3:abandoned"

echo "workers in process groups of their own may clean up too"
cat > worker <<'END'
#!/bin/sh
trap 'trap "" TERM; echo "$1" >> tidied; exit 0' TERM
sleep 60 &
touch "$1.pid"
wait
END
chmod +x worker
"$PROGRAM" run groups --silence 1s -- \
  sh -c 'for n in $(seq 40); do timeout 60 ./worker "worker$n" & done; wait' &
for n in $(seq 40); do started "worker$n"; done
eventually status_has groups "#1 is stuck"
expect_exit 0 "$PROGRAM" run groups --if-stuck replace -- touch tidied
expect_exit 143 wait $!
[ "$(wc -l < tidied)" = 40 ] || fail "only $(wc -l < tidied) of 40 workers cleaned up"

echo "a child that the job starts on its way out is replaced with it"
# Until then it has no child, since even a zombie would show that the session is still the run's.
mkfifo input
./hold feeder > input &
"$PROGRAM" run parting --silence 1s -- sh -c '
  exec 8>&-
  trap "sleep 0.2; ./hold parting & exit 1" TERM
  read -r _' < input &
eventually status_has parting "#1 is stuck"
expect_exit 0 "$PROGRAM" run parting --if-stuck replace --grace 2s -- true
expect_exit 1 wait $!
expect_gone parting
release feeder
expect_outcomes parting "1:run 2:run"

echo "a leftover is replaced under its own option, and only once its run is too silent"
"$PROGRAM" run left --silence 1h -- sh -c './hold recent &'
started recent
expect_exit 75 "$PROGRAM" run left --if-leftover replace -- true
release recent
"$PROGRAM" run left --silence 1s -- sh -c './hold silent 8>&- &'
started silent
sleep 1.1
expect_exit 75 "$PROGRAM" run left --if-stuck replace -- true
expect_text err "#3 has ended but left"
expect_exit 0 "$PROGRAM" run left --if-leftover replace -- true
expect_gone silent

echo "a launch that's told to wait does so for a leftover that it may not replace yet"
"$PROGRAM" run patient --silence 1h -- sh -c './hold reporting &'
started reporting
"$PROGRAM" run patient --if-busy wait --if-leftover replace -- test -e reporting.end &
eventually history_has patient "waited, as #1 has ended but left"
release reporting
expect_exit 0 wait $!

echo "and for a replacement that's under way"
"$PROGRAM" run queue --silence 1s -- sh -c 'trap "" TERM; exec ./hold first' &
eventually status_has queue "#1 is stuck"
"$PROGRAM" run queue --if-stuck replace --grace 1m -- echo second >> order &
eventually status_has queue "another launch is replacing #1"
"$PROGRAM" run queue --if-busy wait -- echo third >> order &
eventually history_has queue "waited, as another launch is replacing #1"
release first
expect_exit 0 wait $!
expect_lines order second third

echo "a slow run is left to finish"
"$PROGRAM" run slow -- true
"$PROGRAM" run slow --silence 4s -- sh -c '
  ./hold slow & while kill -0 $! 2> /dev/null; do touch "$JOBGUARD_PROGRESS"; sleep 0.1; done' &
started slow
expect_exit 75 "$PROGRAM" run slow --if-busy wait --max-wait 6s --if-stuck replace -- true
expect_text err "#2 is slow"
expect_alive slow
release slow
wait $!

echo "a replacer that's killed halfway leaves the rest to the next launch"
"$PROGRAM" run halfway --silence 1s -- sh -c './stubborn survivor & wait' &
guard=$!
started survivor
eventually status_has halfway "#1 is stuck"
"$PROGRAM" run halfway --if-stuck replace --grace 1m -- touch overlapped &
expect_exit 143 wait $guard
expect_exit 75 "$PROGRAM" run halfway --if-leftover replace -- touch overlapped
expect_text err "another launch is replacing #1"
kill -9 $!
expect_exit 137 wait $!
expect_exit 75 "$PROGRAM" run halfway -- touch overlapped
expect_alive survivor
expect_exit 0 "$PROGRAM" run halfway --if-leftover replace --grace 0s -- true
expect_gone survivor
expect_outcomes halfway "1:run 2:abandoned 3:skipped 4:skipped 5:run"
test ! -e overlapped

echo "someone else's hold on the lock is never replaced"
"$PROGRAM" run foreign --silence 1s -- sh -c 'kill -9 $PPID' 2> /dev/null || true
flock "$state/foreign/lock" ./hold foreign &
started foreign
sleep 1.1
expect_exit 75 "$PROGRAM" run foreign --if-stuck replace --if-leftover replace -- true
expect_alive foreign
release foreign
