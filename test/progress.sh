#!/bin/sh
# A job reports through its progress file, and may do anything to it.
set -eu
. "$(dirname "$0")/helpers.sh"

# Root may ignore a file's mode, so it gives that up for the guard and its job.
as_usual=
[ "$(id -u)" != 0 ] || as_usual="setpriv --bounding-set -dac_override,-dac_read_search"
$as_usual true 2> /dev/null || as_usual=

echo "status follows the job's reports, from whatever folder it makes them"
"$PROGRAM" run --dir relative slow --silence 1s -- \
  sh -c './hold quiet; (cd / && echo page 2 > "$JOBGUARD_PROGRESS"); ./hold reported' &
slow_status_has() { "$PROGRAM" status --dir relative slow | grep -F "$1"; }
eventually slow_status_has "#1 is stuck"
release quiet
eventually slow_status_has 'after "page 2"'
started reported
release reported
wait $!
slow_status_has idle

echo "nothing that a run leaves in its place locks the job"
echo precious > data
while read -r substitute; do
  expect_exit 0 $as_usual "$PROGRAM" run left -- sh -c "P=\$JOBGUARD_PROGRESS; rm \$P; $substitute"
  expect_exit 0 $as_usual "$PROGRAM" run left -- \
    sh -c 'P=$JOBGUARD_PROGRESS; test -f $P && test ! -s $P && echo page 1 > $P'
  expect_text data precious
done <<'LIST'
true
touch $P; chmod 0 $P
mkdir -p $P/pages/1
mkdir -p $P/pages/1; chmod 500 $P/pages
mkfifo $P
ln data $P
ln -s $PWD/data $P
ln -s $PWD $P
ln -s state.json $P
ln -s /dev/null $P
ln -s no/such/file $P
ln -s progress $P
LIST

# Starts the job NAME, which runs a command once it has been silent for too long.
report_late() {
  "$PROGRAM" run "$1" --silence 4s -- \
    sh -c "P=\$JOBGUARD_PROGRESS; ./hold $1-quiet; $2; exec ./hold $1" &
}

echo "a report counts, even if it carries an old time or goes through a link"
touch -d 2001-01-01 old
report_late touched 'touch -d 2001-01-01 $P'
report_late copied 'cp -p old $P'
report_late linked 'ln -sf $PWD/old $P'
report_late piped 'rm $P; mkfifo $P'
for job in touched copied linked piped; do
  started $job-quiet
  eventually status_has $job "#1 is stuck"
  release $job-quiet
  started $job
  expect_exit 75 "$PROGRAM" run $job --if-stuck replace -- true
  expect_text err "#1 is going"
done

echo "a run that has put a pipe there can still be replaced"
expect_exit 0 "$PROGRAM" run piped --if-busy wait --max-wait 30s --if-stuck replace -- true

echo "a run that has put a link there isn't said to be silent"
"$PROGRAM" status linked > said
expect_text said "#1 is going"
expect_exit 75 "$PROGRAM" run linked --if-stuck replace -- true
"$PROGRAM" history linked > history
for file in said err history; do
  expect_text $file "its silence can't be measured, as the progress file of linked is a symbolic link"
  ! grep "silent for" $file || fail "$file gives a silence"
done
for job in touched copied linked; do release $job; done
wait

# ./mapper NAME ACCESS is like ./hold NAME, but has its progress file mapped, and writes there if it may.
cat > mapper <<'END'
#!/usr/bin/env python3
import mmap, os, subprocess, sys, time
name, access = sys.argv[1:]
with open(os.environ["JOBGUARD_PROGRESS"], "r+b") as file:
    file.write(b"page 0000")
    file.flush()
    pages = mmap.mmap(file.fileno(), 9, access=getattr(mmap, "ACCESS_" + access))
hold = subprocess.Popen(["./hold", name])
while hold.poll() is None:
    if access != "READ": pages[5:] = b"%04d" % (time.monotonic() * 10 % 10000)
    time.sleep(0.2)
END
chmod +x mapper

echo "a run that reports through a mapping isn't said to be silent"
"$PROGRAM" run mapped --silence 1s -- ./mapper mapped WRITE &
started mapped
sleep 1.6
status_has mapped "its silence can't be measured, as the progress file of mapped is mapped for writing"
expect_exit 75 "$PROGRAM" run mapped --if-stuck replace -- true
release mapped
wait $!

echo "nor is one in which a child or an inner job does, but a mapping that can't report is no excuse"
"$PROGRAM" run child --silence 1s -- sh -c './mapper child WRITE 8>&- &'
"$PROGRAM" run outer --silence 1s -- "$PROGRAM" run inner -- ./mapper outer WRITE &
for access in READ COPY; do "$PROGRAM" run $access --silence 1s -- ./mapper $access $access & done
for job in child outer READ COPY; do started $job; done
sleep 1.1
for job in child outer; do
  expect_exit 75 "$PROGRAM" run $job --if-stuck replace --if-leftover replace -- true
  expect_text err "is mapped for writing"
  release $job
done
for job in READ COPY; do expect_exit 0 "$PROGRAM" run $job --if-stuck replace -- true; done
wait
chmod -R u+rwX "$state"
