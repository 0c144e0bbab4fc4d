#!/bin/sh
# When one guard runs another, the job's reports count for both.
set -eu
. "$(dirname "$0")/helpers.sh"

# ./report NAME is like ./hold NAME, but keeps reporting, and writes its guard's ID to NAME.guard.
cat > report <<'END'
#!/bin/sh
echo $PPID > "$1.guard"
./hold "$1" &
while kill -0 $! 2> /dev/null; do echo "page of $1" >> "$JOBGUARD_PROGRESS"; sleep 0.1; done
END
chmod +x report

expect_spared() {
  expect_exit 75 "$PROGRAM" run "$1" --if-stuck replace --if-leftover replace -- true
  expect_text err "$2"
}

echo "a nested job that reports keeps the outer run alive, even once its guard is killed"
"$PROGRAM" run two --silence 4s -- "$PROGRAM" run db -- ./report two &
"$PROGRAM" run three --silence 4s -- "$PROGRAM" run middle -- "$PROGRAM" run disk -- ./report three &
started two
started three
kill -9 "$(cat three.guard)"
sleep 4.5
expect_spared two 'after "page of two"'
expect_spared three 'after "page of three"'
release two
release three
wait

echo "one that falls silent is replaced"
"$PROGRAM" run hung --silence 1s -- \
  "$PROGRAM" run db -- sh -c 'echo page > "$JOBGUARD_PROGRESS"; exec ./hold hung' &
started hung
replace_once_stuck hung
wait
status_has db idle

echo "reports count however a guard is tied to the run, and go on counting when its job has ended"
cat > ties <<'END'
bare() { env -i HOME="$HOME" PATH="$PATH" "$@"; }
case $1 in
  parent) bare setsid -w "$PROGRAM" run in-$1 -- ./report $1 8>&- & ;;
  session) (env -i HOME="$HOME" "$PROGRAM" run in-$1 -- ./report $1 8>&- &) ;;
  lock) bare setsid -f "$PROGRAM" run in-$1 -- ./report $1 3> /dev/null ;;
  orphan) "$PROGRAM" run via-$1 -- sh -c \
    'kill -9 $PPID; sleep 0.2; (exec "$PROGRAM" run in-$0 -- ./report $0 7>&- 8>&-); true' $1 & ;;
esac
exec ./hold around-$1
END
ties="parent session lock orphan"
for tie in $ties; do "$PROGRAM" run $tie --silence 4s -- sh ties $tie & done
for tie in $ties; do started $tie; done
sleep 4.5
for tie in $ties; do
  expect_spared $tie "after \"page of $tie\""
  release $tie
  eventually status_has in-$tie idle
  expect_spared $tie "after \"page of $tie\""
done

echo "reports from a later run of the inner job, outside the run, don't"
"$PROGRAM" run in-parent -- ./report outside &
started outside
for tie in $ties; do replace_once_stuck $tie; done
release outside
wait

echo "nor do those from a daemon's, though it has the run's variables"
"$PROGRAM" run spawner --silence 1s -- sh -c '
  setsid -f sh -c "./hold detached; exec \"\$PROGRAM\" run db -- ./report daemon" 8>&-
  exec ./hold spawner' &
started spawner
started detached
release detached
started daemon
sleep 1.1
replace_once_stuck spawner
status_has db "after \"page of daemon\""
release daemon
wait

echo "a run is never silent if the reports inside it can't be seen"
cat > unseen <<'END'
case $1 in
  far) "$PROGRAM" --dir other run far -- true 3> /dev/null ;;
  deep) "$PROGRAM" run between -- "$PROGRAM" --dir other run deep -- true ;;
  bare) env -i PATH="$PATH" "$PROGRAM" --dir other run bare -- sh -c 'kill -9 $PPID; exec ./hold in-bare' ;;
  link) "$PROGRAM" run linker -- sh -c 'ln -sf "$PWD/log" "$JOBGUARD_PROGRESS"' ;;
esac
exec ./hold $1
END
for way in far deep bare link; do "$PROGRAM" run $way --silence 1s -- sh unseen $way & done
for way in far deep bare link in-bare; do started $way; done
sleep 1.1
for way in far deep bare; do
  expect_spared $way "its silence can't be measured, as a job has run inside it under another --dir"
done
expect_spared link "its silence can't be measured, as the progress file of linker is a symbolic link"
for way in in-bare far deep bare link; do release $way; done
wait

echo "that lasts when the job between them is launched again"
"$PROGRAM" run around --silence 1s -- sh -c '
  "$PROGRAM" run between -- "$PROGRAM" --dir other run deep -- true
  exec ./hold around' &
started around
expect_exit 0 "$PROGRAM" run between -- true
sleep 1.1
expect_spared around "its silence can't be measured, as a job has run inside it under another --dir"
release around
wait

echo "the next run can be, whatever still has the last one's variables"
stale=$("$PROGRAM" run far -- printenv JOBGUARD_HIDDEN)
"$PROGRAM" run far --silence 1s -- ./hold next &
started next
for flag in "$stale" ""; do expect_exit 0 env JOBGUARD_HIDDEN="$flag" "$PROGRAM" --dir other run far -- true; done
replace_once_stuck far
wait
