#!/bin/sh
# When one guard runs another, the job's reports count for both.
set -eu
. "$(dirname "$0")/helpers.sh"

# ./report NAME is like ./hold NAME, but keeps reporting, and writes its guard's ID to NAME.guard.
cat > report <<'END'
#!/bin/sh
echo $PPID > "$1.guard"
./hold "$1" &
while kill -0 $! 2> /dev/null; do echo "page of $1" >> "$JOBGUARD_PROGRESS"; sleep 0.1; done
END
chmod +x report

replace() { "$PROGRAM" run "$1" --if-stuck replace --if-leftover replace -- true; }
expect_spared() { expect_exit 75 replace "$1"; expect_text err "$2"; }
expect_replaced() { eventually status_has "$1" "is stuck"; expect_exit 0 replace "$1"; }

echo "a nested job that reports keeps the outer run alive, even once its guard is killed"
"$PROGRAM" run two --silence 4s -- "$PROGRAM" run db -- ./report two &
"$PROGRAM" run three --silence 4s -- "$PROGRAM" run middle -- "$PROGRAM" run disk -- ./report three &
started two
started three
kill -9 "$(cat three.guard)"
sleep 4.5
expect_spared two 'after "page of two"'
expect_spared three 'after "page of three"'
release two
release three
wait

echo "one that falls silent is replaced"
"$PROGRAM" run hung --silence 1s -- \
  "$PROGRAM" run db -- sh -c 'echo page > "$JOBGUARD_PROGRESS"; exec ./hold hung' &
started hung
expect_replaced hung
wait
status_has db idle
