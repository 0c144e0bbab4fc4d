# Shared by the scripts here, each of which starts in an empty folder with the program in $PROGRAM.
# Every job that they start ends by itself within a minute, or once that folder is gone.
HOME=$PWD
export HOME PROGRAM
state=$HOME/.local/state/jobguard

fail() { echo "FAILED: $*"; exit 1; }

# Runs a command, saves what it prints in the files out and err, and checks its exit code.
expect_exit() {
  expected_code=$1
  shift
  code=0
  "$@" > out 2> err || code=$?
  [ "$code" = "$expected_code" ] || fail "$*: exited with $code, not $expected_code: $(cat err)"
}

expect_text() { grep -qF -- "$2" "$1" || fail "expected '$2' in $1, but got: $(cat "$1")"; }

# Checks all of a file, given as one argument for each line.
expect_lines() { file=$1; shift; printf '%s\n' "$@" | diff - "$file"; }

# Repeats a command until it succeeds.
eventually() {
  for _ in $(seq 600); do
    if "$@" > /dev/null 2>&1; then return; fi
    sleep 0.05
  done
  fail "never true: $*"
}

# A zombie counts as gone, since an orphan may never be reaped in a container.
is_gone() { ! grep -qs '^State:.[^Z]' "/proc/$1/status"; }

# ./hold NAME writes its process ID to NAME.pid, and runs until there's a file NAME.end.
cat > hold <<'END'
#!/bin/sh
echo $$ > "$1.new" && mv "$1.new" "$1.pid"
for _ in $(seq 1200); do
  if [ -e "$1.end" ] || [ ! -e hold ]; then exit 0; fi
  sleep 0.05
done
exit 1
END
chmod +x hold

# A guard that a failure left suspended would never end.
suspended_guard=
trap 'rm -f hold; [ -z "$suspended_guard" ] || kill -CONT $suspended_guard' EXIT

started() { eventually test -e "$1.pid"; }
release() { touch "$1.end"; eventually is_gone "$(cat "$1.pid")"; }
expect_gone() { for name; do is_gone "$(cat "$name.pid")" || fail "$name is still there"; done; }
expect_alive() { for name; do ! is_gone "$(cat "$name.pid")" || fail "$name has gone"; done; }

status_has() { "$PROGRAM" status "$1" | grep -F "$2"; }
history_has() { "$PROGRAM" history "$1" | grep -F "$2"; }

# Checks a job's whole history, given as in "1:run 2:skipped".
expect_outcomes() {
  "$PROGRAM" history "$1" > history
  found=$(awk '/^#/ { printf "%s%s:%s", gap, substr($1, 2), $3; gap = " " }' history)
  [ "$found" = "$2" ] || fail "expected $2 in the history, but got: $(cat history)"
}

# Waits until a job's run is stuck, and then replaces it.
replace_once_stuck() {
  eventually status_has "$1" "is stuck"
  expect_exit 0 "$PROGRAM" run "$1" --if-stuck replace -- true
}

kill_guard() { kill -9 "$1"; wait "$1" 2> /dev/null || true; }

# suspend_guard JOB PID
# A guard that's suspended during its turn at the job's files holds up all the others. So this tries
# again until it has caught the guard between turns.
suspend_guard() {
  suspended_guard=$2
  kill -STOP "$2"
  eventually grep -q '^State:.T' "/proc/$2/status"
  flock -w 1 "$state/$1" true || { kill -CONT "$2"; sleep 0.03; suspend_guard "$@"; }
}

resume_guard() { kill -CONT $suspended_guard; suspended_guard=; }

# launch_crowd CALLERS ROUNDS LOW-HIGH LAUNCH
# The callers work side by side. In each round, one calls the function `LAUNCH LABEL ROUND`, which
# has to exec a guard. Every other caller kills that guard after LOW to HIGH milliseconds. The file
# codes gets a line for each launch, with its label and its exit code.
launch_crowd() {
  for caller in $(seq "$1"); do
    for round in $(seq "$2"); do
      "$4" "$caller.$round" "$round" &
      if [ $((caller % 2)) = 0 ]; then
        sleep "$(shuf -i "$3" -n 1)e-3"
        kill -9 $! 2> /dev/null || true
      fi
      code=0
      wait $! 2> /dev/null || code=$?
      echo "$caller.$round $code" >> codes
    done &
  done
  wait
}
