#!/bin/sh
# A replacement gives a job one SIGTERM and its grace period, however many guards lie between.
set -eu
. "$(dirname "$0")/helpers.sh"

# ./tidy NAME takes a while to clean up, and a second SIGTERM ends that.
cat > tidy <<'END'
#!/bin/sh
trap 'trap - TERM; sleep 0.5 && echo cleaned up >> "$1.log"; exit 3' TERM
echo began >> "$1.log"
./hold "$1" & wait
END
chmod +x tidy

expect_cleaned_up() { printf 'began\ncleaned up\n' | diff - "$1.log" || fail "$1 didn't clean up once"; }
expect_replaced() {
  started "$1"
  eventually status_has "$1" "is stuck"
  expect_exit 0 "$PROGRAM" run "$1" --if-stuck replace -- true
  expect_cleaned_up "$1"
}

echo "a job cleans up under an inner guard"
"$PROGRAM" run one --silence 1s -- "$PROGRAM" run one-in -- ./tidy one &
expect_replaced one
expect_exit 3 wait $!

echo "a SIGTERM for the inner guard alone is passed on"
"$PROGRAM" run alone -- sh -c '"$PROGRAM" run alone-in -- ./tidy alone & echo $! > guard; wait $!' &
started alone
eventually test -s guard
kill -TERM "$(cat guard)"
expect_exit 3 wait $!
expect_cleaned_up alone
