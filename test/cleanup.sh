#!/bin/sh
# A replacement gives a job one SIGTERM and its grace period, however many guards lie between.
set -eu
. "$(dirname "$0")/helpers.sh"

# ./tidy NAME takes a while to clean up, and a second SIGTERM ends that.
cat > tidy <<'END'
#!/bin/sh
trap 'trap - TERM; sleep 0.5 && echo cleaned up >> "$1.log"; exit 3' TERM
echo began >> "$1.log"
./hold "$1" & wait
END
chmod +x tidy

expect_cleaned_up() { expect_lines "$1.log" began "cleaned up" || fail "$1 didn't clean up once"; }
expect_cleanup_when_replaced() { started "$1"; replace_once_stuck "$1"; expect_cleaned_up "$1"; }

echo "a job cleans up under an inner guard"
"$PROGRAM" run one --silence 1s -- "$PROGRAM" run one-in -- ./tidy one &
expect_cleanup_when_replaced one
expect_exit 3 wait $!

echo "and under any chain of them, after which no inner launch tries again"
cp "$PROGRAM" renamed
cat > chain <<'END'
inner="run $1-in --retries 1 -- ./tidy $1"
case $1 in
  deep) exec "$PROGRAM" run $1-a -- "$PROGRAM" run $1-b --retries 1 -- "$PROGRAM" $inner ;;
  script) "$PROGRAM" run $1-a -- sh -c '"$PROGRAM" "$@"; true' sh $inner; true ;;
  bare) env -i HOME="$HOME" PATH="$PATH" setsid -w ./renamed $inner 8>&- ;;
  shell) "$PROGRAM" $inner 3> /dev/null ;;
  orphan) "$PROGRAM" run $1-a -- sh -c 'kill -9 $PPID; exec "$PROGRAM" "$@"' sh $inner; exec ./hold $1-out ;;
esac
END
chains="deep script bare shell orphan"
for way in $chains; do "$PROGRAM" run $way --silence 1s -- sh chain $way & done
for way in $chains; do expect_cleanup_when_replaced $way; done
wait

echo "and as a next try"
"$PROGRAM" run again --silence 1s -- "$PROGRAM" run again-in --retries 2 -- \
  sh -c '[ -e tried ] && exec ./tidy again; touch tried; exit 1' &
expect_cleanup_when_replaced again
expect_exit 3 wait $!

echo "an inner launch that's still waiting is abandoned"
"$PROGRAM" run busy -- ./hold busy &
started busy
"$PROGRAM" run waiting --silence 1s -- "$PROGRAM" run busy --if-busy wait -- true &
eventually status_has busy "#2 is waiting"
replace_once_stuck waiting
expect_exit 143 wait $!
release busy
expect_outcomes busy "1:run 2:abandoned"
expect_text history "was interrupted by signal 15"

echo "a SIGTERM for the inner guard alone is passed on"
"$PROGRAM" run alone -- sh -c '"$PROGRAM" run alone-in -- ./tidy alone & echo $! > guard; wait $!' &
started alone
eventually test -s guard
kill -TERM "$(cat guard)"
expect_exit 3 wait $!
expect_cleaned_up alone
