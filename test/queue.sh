#!/bin/sh
# Waiting launches start in order, and their queue keeps to its limit.
set -eu
. "$(dirname "$0")/helpers.sh"

# Launches #1 of a new job, which runs until `release $job`. Its guard is $first.
begin() {
  job=$1
  shift
  : > ran
  "$PROGRAM" run "$job" "$@" -- ./hold "$job" &
  first=$!
  started "$job"
}

# Launches the given number, and returns once it's in the queue. Its guard is $!.
join() {
  number=$1
  shift
  "$PROGRAM" run "$job" --if-busy wait "$@" -- sh -c "echo $number >> ran" 2> "said$number" &
  eventually status_has "$job" "#$number is waiting"
}

expect_ran() { [ "$(paste -sd" " ran)" = "$1" ] || fail "expected $1 to run, but got: $(cat ran)"; }

# Checks the first word of each line of the status, as in "#1 #3 #4".
expect_status() {
  expect_exit 0 "$PROGRAM" status "$job"
  [ "$(cut -d' ' -f1 out | paste -sd" ")" = "$1" ] || fail "expected $1 in the status, but got: $(cat out)"
}

echo "waiters are listed, and start, in the order of their numbers"
begin order
for n in 2 3 4 5 6 7; do join $n; done
expect_status "#1 #2 #3 #4 #5 #6 #7"
grep -q "^#7 is waiting: pid $! has waited for [0-9.]*m\?s$" out
release order
wait
expect_ran "2 3 4 5 6 7"
expect_status idle

echo "a launch that comes just as the job is free goes to the back"
begin late
for n in 2 3 4; do join $n; done
sleep 2
touch late.end
wait $first
"$PROGRAM" run late --if-busy wait -- sh -c 'echo 5 >> ran'
wait
expect_ran "2 3 4 5"

echo "a suspended waiter is passed over"
begin suspended
join 2
second=$!
join 3
suspend_guard suspended $second
release suspended
wait $!
expect_status "idle #2"
grep -q "^#2 is waiting: pid $second .* (suspended)$" out
expect_exit 0 "$PROGRAM" run suspended -- sh -c 'echo 4 >> ran'
resume_guard
wait
expect_ran "3 4 2"

echo "a replacement goes before those that are waiting, and displaces none of them"
begin replaced --silence 1s
for n in 2 3; do join $n --max-queue 2 --if-full displace; done
eventually status_has replaced "#1 is stuck"
expect_exit 0 "$PROGRAM" run replaced --if-busy wait --if-stuck replace \
  --max-queue 2 --if-full displace -- sh -c 'echo 4 >> ran'
wait
expect_ran "4 2 3"

echo "a waiter that's killed, or gives up, leaves its place"
begin killed
join 2
second=$!
join 3
kill -9 $second
expect_exit 137 wait $second
join 4 --max-queue 2
expect_exit 75 "$PROGRAM" run killed --if-busy wait --max-wait 300ms -- true
expect_status "#1 #3 #4"
release killed
wait
expect_ran "3 4"
expect_outcomes killed "1:run 2:abandoned 3:run 4:run 5:abandoned"

echo "a waiter that runs out of time, or is interrupted, is abandoned and says why"
begin impatient
expect_exit 75 "$PROGRAM" run impatient --if-busy wait --max-wait 1s -- sh -c 'echo 2 >> ran'
join 3
kill $!
expect_exit 143 wait $!
release impatient
wait
expect_ran ""
expect_outcomes impatient "1:run 2:abandoned 3:abandoned"
grep -o -e "gave up after waiting" -e "was interrupted by signal 15" history > reasons
expect_lines reasons "gave up after waiting" "was interrupted by signal 15"

echo "a full queue turns away only a launch that would wait, and that has a limit"
begin full
join 2 --max-queue 2
join 3 --max-queue 2
expect_exit 75 "$PROGRAM" run full --if-busy wait --max-queue 2 -- true
expect_text err "the queue is full"
expect_exit 75 "$PROGRAM" run full --max-queue 2 -- true
join 6
release full
wait
expect_ran "2 3 6"
expect_outcomes full "1:run 2:run 3:run 4:abandoned 5:skipped 6:run"
[ "$(grep -c "the queue is full" history)" = 1 ]

echo "a launch displaces just enough of the waiters that give way, or none"
begin displaced
join 2
join 3 --max-queue 3 --if-full displace
third=$!
for n in 4 5; do join $n --max-queue 3 --if-full displace; done
expect_exit 75 wait $third
expect_text said3 "gave its place to #5"
expect_exit 75 "$PROGRAM" run displaced --if-busy wait --max-queue 1 --if-full displace -- true
expect_status "#1 #2 #4 #5"
join 7 --max-queue 2 --if-full displace
release displaced
wait
expect_ran "2 7"
expect_outcomes displaced "1:run 2:run 3:abandoned 4:abandoned 5:abandoned 6:abandoned 7:run"
[ "$(grep -c "gave its place to #7" history)" = 2 ]

echo "of forty launches that come together, only the newest waits"
begin sync
for _ in $(seq 40); do
  "$PROGRAM" run sync --if-busy wait --max-queue 1 --if-full displace -- \
    sh -c 'echo it >> ran' 2>> said &
done
has_one_waiter() {
  "$PROGRAM" status sync > now
  [ "$(grep -c "is waiting" now)" -le 1 ] || cp now too_many
  grep "#41 is waiting" now
}
eventually has_one_waiter
test ! -e too_many || fail "more than one was waiting: $(cat too_many)"
release sync
wait
expect_ran it
for n in $(seq 2 40); do expect_text said "#$n: gave its place to #$((n + 1))"; done

now_ms() { date +%s%3N; }

# Checks that less than that many milliseconds have passed since $clock.
expect_within() { [ $(($(now_ms) - clock)) -lt "$1" ] || fail "$2 took $(($(now_ms) - clock)) ms"; }

echo "a hundred launches that come together start promptly and in order, and hold up no other"
begin hundred
for n in $(seq 100); do
  "$PROGRAM" run hundred --if-busy wait -- sh -c 'echo "$0 $(date +%s%3N)" >> ran' "$n" &
done
eventually status_has hundred "#101 is waiting"
clock=$(now_ms)
expect_status "$(seq -f '#%g' 101 | paste -sd' ')"
expect_exit 75 "$PROGRAM" run hundred -- true
expect_within 2000 "a status and a launch"
clock=$(now_ms)
release hundred
wait
awk -v last="$clock" '$2 - last > 2000 { print "a wait of", $2 - last, "ms"; exit 1 } { last = $2 }' ran
cut -d' ' -f1 ran > really_ran
"$PROGRAM" history hundred | awk '/^#/ && $4 == "sh" { print $NF }' | diff - really_ran
