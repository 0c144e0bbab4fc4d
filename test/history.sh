#!/bin/sh
# The history can be shortened, printed as JSON, and read around a damaged line.
set -eu
. "$(dirname "$0")/helpers.sh"

headings() { awk '/^#/ { print $1, $3 }' out > headings; }

echo "there's none for a job that was never launched, and no job has a slash in its name"
expect_exit 125 "$PROGRAM" history j
expect_exit 2 "$PROGRAM" run a/b -- touch ran
test ! -e ran

echo "--last gives the latest launches, and --json each one's exit code"
for ending in 0 3 0; do expect_exit $ending "$PROGRAM" run j -- sh -c "exit $ending"; done
expect_exit 0 "$PROGRAM" history j --last 2
headings
expect_lines headings "#2 run" "#3 run"
"$PROGRAM" history j --json | grep -o '"exit_code":[0-9]*' | cut -d: -f2 > codes
expect_lines codes 0 3 0

echo "a damaged line is reported, and the rest are shown"
sed -i '2s/^{/?/' "$state/j/history.jsonl"
expect_exit 125 "$PROGRAM" history j
headings
expect_lines headings "#1 run" "#3 run"
expect_lines err "jobguard: these lines of history.jsonl are damaged: [2]"
