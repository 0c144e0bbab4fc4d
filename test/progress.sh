#!/bin/sh
# A job may do anything to its progress file.
set -eu
. "$(dirname "$0")/helpers.sh"

# Root may ignore a file's mode, so it gives that up for the guard and its job.
as_usual=
[ "$(id -u)" != 0 ] || as_usual="setpriv --bounding-set -dac_override,-dac_read_search"
$as_usual true 2> /dev/null || as_usual=

echo "nothing that a run leaves in its place locks the job"
echo precious > data
while read -r substitute; do
  expect_exit 0 $as_usual "$PROGRAM" run left -- sh -c "P=\$JOBGUARD_PROGRESS; rm \$P; $substitute"
  expect_exit 0 $as_usual "$PROGRAM" run left -- \
    sh -c 'P=$JOBGUARD_PROGRESS; test -f $P && test ! -s $P && echo page 1 > $P'
  expect_text data precious
done <<'LIST'
true
touch $P; chmod 0 $P
mkdir -p $P/pages/1
mkdir -p $P/pages/1; chmod 500 $P/pages
mkfifo $P
ln data $P
ln -s $PWD/data $P
ln -s $PWD $P
ln -s state.json $P
ln -s /dev/null $P
ln -s no/such/file $P
ln -s progress $P
LIST
chmod -R u+rwX "$state"
