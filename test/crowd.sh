#!/bin/sh
# Many launches at once, while guards are killed at random moments.
set -eu
. "$(dirname "$0")/helpers.sh"

# It closes the guard's lock, and takes one of its own to detect an overlap.
cat > job <<'END'
#!/bin/sh
exec 8>&- 9> witness
flock -n 9 || touch overlapped
echo "$1" >> ran
sleep 0.02
END
chmod +x job

wait_or_skip() {
  policy=wait
  [ $(($2 % 3)) != 0 ] || policy=skip
  exec "$PROGRAM" run crowd --if-busy $policy -- ./job "$1" 2>> errors
}

launch_crowd 8 25 0-120 wait_or_skip
expect_exit 0 "$PROGRAM" run crowd --if-busy wait -- ./job last
echo "last 0" >> codes
test ! -e overlapped || fail "two runs overlapped"

# Each line of the file entries has a launch's number, its outcome and its job's argument.
"$PROGRAM" history crowd | awk '/^#/ { print substr($1, 2), $3, $5 }' > entries
cut -d' ' -f1 entries > numbers
seq "$(wc -l < entries)" | diff - numbers
test -z "$(cut -d' ' -f3 entries | sort | uniq -d)" || fail "a launch is in the history twice"

echo "the launches that ran are just those that the history says did"
sort ran > really_ran
awk '$2 == "run" { print $3 }' entries | sort | diff really_ran -

echo "each guard that lived is in the history, as its exit code says"
while read -r launch code; do
  case $code in
    0) grep -q " run $launch\$" entries || fail "$launch isn't there as run" ;;
    75) grep -q " skipped $launch\$" entries || fail "$launch isn't there as skipped" ;;
    137) ;;
    *) fail "$launch exited with $code: $(grep -v skipped errors)" ;;
  esac
done < codes
cut -d' ' -f2 entries | sort | uniq -c
