#!/bin/sh
# A long history, a large run, and a machine whose processes come and go quickly.
set -eu
. "$(dirname "$0")/helpers.sh"

echo "a year of launches, one a minute"
year=525600
"$PROGRAM" run year -- true
history=$state/year/history.jsonl
rest=$(cut -d, -f2- "$history")
seq $year | awk -v rest="$rest" '{ print "{\"number\":" $1 "," rest }' > "$history"
echo "{\"history_size\":$(wc -c < "$history"),\"ledger\":{\"arrivals\":$year}}" > "$state/year/state.json"
expect_exit 0 "$PROGRAM" run year -- true
test "$("$PROGRAM" history year | grep -c '^#')" = $((year + 1))
rm "$history"

echo "a stuck run of 1,000 processes"
"$PROGRAM" run many --silence 1s -- \
  sh -c 'for _ in $(seq 1000); do sleep 60 & echo $! >> pids; done; exec ./hold many' &
started many
expect_exit 0 "$PROGRAM" run many --if-busy wait --if-stuck replace -- true
expect_exit 143 wait $!
while read -r pid; do is_gone "$pid" || fail "$pid is still there"; done < pids

echo "launches that wait for a slow run, among 1,000 idle processes"
for n in $(seq 9); do "$PROGRAM" run slow$n -- true; done
"$PROGRAM" run idle -- sh -c 'for _ in $(seq 1000); do sleep 60 & done; exec ./hold idle' &
idle=$!
started idle
for n in $(seq 9); do
  "$PROGRAM" run slow$n -- ./hold slow$n &
  started slow$n
  eventually status_has slow$n "#2 is slow"
  "$PROGRAM" run slow$n --if-slow wait -- true &
  eventually status_has slow$n "#3 is waiting"
  sleep 0.0$n
  release slow$n
  expect_exit 0 wait $!
done
kill $idle
expect_exit 143 wait $idle

echo "a run whose processes exit while they're being looked at"
"$PROGRAM" run churn -- sh -c '
  ./hold churn &
  for _ in 1 2 3; do (while kill -0 $! 2> /dev/null; do /bin/true; done) & done; wait' &
started churn
for _ in $(seq 200); do
  expect_exit 0 "$PROGRAM" status churn
  expect_text out "#1 is going"
done
release churn
wait $!

echo "300 tries, with few descriptors to spare"
(ulimit -n 64; expect_exit 1 "$PROGRAM" run tries --retries 299 -- false)
test "$("$PROGRAM" history tries | grep -c 'try [0-9]* of 300 exited with 1')" = 299
