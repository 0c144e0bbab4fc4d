#!/bin/bash
# A job gets its caller's descriptors as they are, and the lock at a number that's free.
set -eu
. "$(dirname "$0")/helpers.sh"
exec 3>&- 4>&- 5>&- 6>&- 7>&- 8>&- 9>&-

echo "the job shares its caller's place in a file, and appends where its caller would"
printf 'a\nb\n' > rows
echo old > log
{
  "$PROGRAM" run f -- sh -c 'read row <&5; echo "got $row" >&3; echo "lock $JOBGUARD_LOCK_FD"' 3>> log
  cat <&5
} 5< rows > out
expect_lines out "lock 8" b
expect_lines log old "got a"

echo "the lock makes way"
expect_exit 0 "$PROGRAM" run f -- sh -c 'echo total >&8; echo "lock $JOBGUARD_LOCK_FD"' 8> log
expect_text out "lock 7"
expect_text log total
"$PROGRAM" run f -- sh -c 'for n in 3 4 5 6 7 8; do echo $n >&$n; done' 3>f3 4>f4 5>f5 6>f6 7>f7 8>f8
cat f3 f4 f5 f6 f7 f8 > out
seq 3 8 | diff - out
test ! -s "$state/f/lock"

# ./show prints where each of its descriptors leads, with its place, flags and locks. It leaves out
# the job's lock, and the descriptor from which bash reads it.
cat > show <<'END'
#!/bin/bash
cd /proc/$$/fd
for n in *; do
  if [ -L "$n" ] && [ "$n" != 255 ] && [ "$n" != "${JOBGUARD_LOCK_FD-}" ]; then open+=("$n"); fi
done
readlink "${open[@]}"
cd ../fdinfo
grep -E '^(pos|flags|lock):' "${open[@]}"
END
chmod +x show
unset JOBGUARD_LOCK_FD
mkfifo pipe

# Opens a descriptor, of one of eight kinds.
give() {
  case $(($2 % 8)) in
    0) eval "exec $1< rows"; read -r -u "$1" ;;
    1) eval "exec $1>> log" ;;
    2) eval "exec $1< ." ;;
    3) eval "exec $1> /dev/null" ;;
    4) eval "exec $1< /dev/zero" ;;
    5) eval "exec $1<> pipe" ;;
    6) eval "exec $1> own$1"; flock "$1" ;;
    7) eval "exec $1<> removed"; rm removed ;;
  esac
}

expect_unchanged() {
  "$@" < rows > seen 2> err
  cp seen expected
  "$PROGRAM" run f -- "$@" < rows > seen 2> err || fail "$(cat err)"
  diff expected seen
}

expect_lock_at() {
  expect_exit 0 "$PROGRAM" run f -- sh -c '
    n=$JOBGUARD_LOCK_FD; echo "$n $(readlink /proc/$$/fd/$n) $(grep -c FLOCK /proc/$$/fdinfo/$n)"'
  expect_lines out "$1 $(realpath "$state/f/lock") 1"
}

echo "whichever of 3 to 9 are open, and to whatever, the job sees them as it would with no guard"
for set in $(seq 0 127); do (
  free=10
  for n in 9 3 4 5 6 7 8; do
    if ((set >> (n - 3) & 1)); then give $n $((set + set / 8 + n)); else free=$n; fi
  done
  exec 10>&-
  give 12 "$set"
  expect_unchanged ./show
  expect_lock_at $free
) done

echo "and so it does with 200 of them"
(
  for n in $(seq 3 202); do give "$n" "$n"; done
  expect_unchanged ./show
  expect_lock_at 203
)

echo "its arguments, variables and signals don't depend on its descriptors"
for last in 3 9; do
  for command in "/usr/bin/env" "/bin/grep ^Sig[BI] /proc/self/status" "/bin/echo \$0 \" --dir"; do
    for path in PATH="$PATH" NO_PATH=1; do (
      launch() {
        env -i --ignore-signal=USR1 HOME="$HOME" "$path" odd/name=a=b IFS=x OPTIND=x PWD=/nowhere \
          EMPTY= BASH_ENV=rows SHELLOPTS=noexec $'BYTES=\xff\n' STET_OWN=1 \
          "$PROGRAM" run f -- $command > out
        sed -E '/^JOBGUARD_(LOCK_FD|HIDDEN)=/s/[0-9]+/N/g' out | sort
      }
      launch > expected
      for n in $(seq 3 $last); do give "$n" 1; done
      launch > seen
      diff -a expected seen
    ) done
  done
done

echo "a pipe ends when the job closes it"
for n in 3 9; do
  eval '"$PROGRAM" run f -- sh -c "echo ready >&$n; exec ./hold closer$n $n>&-"' "$n> pipe &"
  expect_exit 0 timeout 20 cat pipe
  expect_text out ready
  started closer$n
  release closer$n
  wait $!
done

echo "a job holds the lock of every run that it's inside"
for given in "" 3 "7 9" "3 4 5 6 7 8"; do (
  for n in $given; do give "$n" 1; done
  guards=()
  for depth in $(seq 10); do guards+=("$PROGRAM" run "level$depth" --); done
  expect_exit 0 "${guards[@]}" sh -c 'cat /proc/$$/fdinfo/* | grep -c FLOCK'
  expect_lines out 10
) done
