#!/bin/sh
# A job's folder is private, and the guard changes nothing that isn't its own.
set -eu
. "$(dirname "$0")/helpers.sh"

describe() { find "$1" -printf '%p %y %m %s %T@ %C@\n' | sort; }

echo "a job's folder is private, whatever the umask"
(umask 0; "$PROGRAM" run private -- true)
test "$(stat -c %a "$state/private")" = 700

echo "a folder that no guard has used is refused, and left as it was"
for mode in 700 755; do
  mkdir -m $mode site$mode
  mkdir site$mode/progress
  echo keep > site$mode/progress/week1.md
  echo keep > site$mode/inner.html
  describe site$mode > before
  for action in "status site$mode" "history site$mode" "run site$mode -- touch ran"; do
    expect_exit 125 "$PROGRAM" --dir . $action
    expect_text err "isn't a job's folder"
    test "$(wc -l < err)" = 1
    describe site$mode | diff before -
  done
done
test ! -e ran

echo "an empty folder serves, and the user's files stay there"
mkdir -m 700 empty
expect_exit 0 "$PROGRAM" --dir . run empty -- true
echo keep > empty/inner.html
expect_exit 0 "$PROGRAM" --dir . run empty -- true
expect_text empty/inner.html keep

echo "so does a job's own, with its state and history taken away"
rm empty/state.json
mv empty/history.jsonl empty/old.jsonl
expect_exit 0 "$PROGRAM" --dir . run empty -- true
expect_text empty/inner.html keep
test "$(ls -d empty/inner.[0-9]* | wc -l)" = 1

echo "a guard whose folder was removed leaves the next launch's entry alone"
"$PROGRAM" run reset --retries 1 -- sh -c 'echo try; ./hold old; exit 3' > tries 2> warning &
first=$!
started old
rm -r "$state/reset"
"$PROGRAM" run reset -- sh -c './hold new; exit 9' &
started new
release old
expect_exit 3 wait $first
release new
expect_exit 9 wait $!
"$PROGRAM" history reset --json > history
expect_text history '"exit_code":9'
expect_text warning "no longer on record"
expect_lines tries try

echo "and doesn't bring the folder back"
"$PROGRAM" run gone -- ./hold gone 2> warning &
started gone
rm -r "$state/gone"
release gone
expect_exit 0 wait $!
expect_text warning "no longer on record"
test ! -e "$state/gone"
expect_exit 0 "$PROGRAM" run gone -- true
