#!/bin/bash
# A job gets its caller's descriptors as they are, and the lock at a number that's free.
set -eu
. "$(dirname "$0")/helpers.sh"
exec 3>&- 4>&- 5>&- 6>&- 7>&- 8>&- 9>&-

echo "the job shares its caller's place in a file, and appends where its caller would"
printf 'a\nb\n' > rows
echo old > log
{
  "$PROGRAM" run f -- sh -c 'read row <&5; echo "got $row" >&3; echo "lock $JOBGUARD_LOCK_FD"' 3>> log
  cat <&5
} 5< rows > out
printf 'lock 8\nb\n' | diff - out
printf 'old\ngot a\n' | diff - log

echo "the lock makes way"
expect_exit 0 "$PROGRAM" run f -- sh -c 'echo total >&8; echo "lock $JOBGUARD_LOCK_FD"' 8> log
expect_text out "lock 7"
expect_text log total
"$PROGRAM" run f -- sh -c 'for n in 3 4 5 6 7 8; do echo $n >&$n; done' 3>f3 4>f4 5>f5 6>f6 7>f7 8>f8
cat f3 f4 f5 f6 f7 f8 > out
seq 3 8 | diff - out
test ! -s "$state/f/lock"
