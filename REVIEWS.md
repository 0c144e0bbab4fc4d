# Reviews

## 2027-01-07, at f935a73
Four bugs, all seen in the built program. None is in `--retries` or the queue.

### Bugs, worst first
**1. A run is replaced just after its job reported.** The job is two guards down, under another `--dir`, and the middle job is launched again.

    echo 'for i in $(seq 20); do echo "page $i" > "$JOBGUARD_PROGRESS"; sleep 0.2; done' > pages
    jobguard run nightly --silence 3s -- sh -c \
      'jobguard run db -- jobguard --dir other run x -- sh pages; touch back; sleep 2; echo finished' &
    until [ -e back ]; do sleep 0.05; done
    jobguard run db -- true
    jobguard run nightly --if-stuck replace -- echo second

- Right: the last launch is skipped, and the first prints "finished". Its job reported about 0.3 s before (SPEC.md, and rule 2 of NOTES.md). README.md says that once such a job has run inside a run, "that run is never silent".
- Seen, 4 times of 4: "replaced #1, as #1 is stuck: … silent for 4.1s (3s allowed)", and no "finished". Without `jobguard run db -- true`, or without `--dir other`, it's rightly skipped.

**2. Putting back an older state.json rewrites or loses launches, with no warning.** Below, `$S` is the job's folder.

(a) The copy was made while launches were open, as a backup may be.

    jobguard run b -- sleep 1 &
    sleep 0.3; jobguard run b --if-busy wait -- echo loaded &
    sleep 0.3; cp $S/state.json backup; wait     # the history has both as run, "exited with 0"
    cp backup $S/state.json; jobguard run b -- true; jobguard history b

- Right: #1 and #2 stay as they were. NOTES.md says that with an older copy, "the history keeps its newer entries".
- Seen: #2, which printed "loaded", is now "abandoned … its guard died before starting the job". #1 has lost its exit code. The true lines are gone from history.jsonl, so an owner could load that batch twice.

(b) The copy is put back while a job runs.

    jobguard run r -- true; cp $S/state.json backup
    jobguard run r -- sh -c 'sleep 1; echo ran' &
    sleep 0.3; cp backup $S/state.json; wait
    jobguard run r -- echo next; jobguard history r

- Right: three launches in the history (rule 3), or at least an error from the guard that lost its record.
- Seen: the second prints "ran" and exits with 0, but has no entry. `echo next` is #2.

**3. A job that writes its progress file through mmap is replaced as stuck.**

    jobguard run m --silence 20s -- python3 -c '
    import mmap, os, time
    f = open(os.environ["JOBGUARD_PROGRESS"], "r+b"); f.write(b"page 000"); f.flush()
    m = mmap.mmap(f.fileno(), 8)
    for i in range(130): m[:] = b"page %03d" % i; time.sleep(0.2)' &
    sleep 22; jobguard run m --if-stuck replace -- echo second

- Right: skipped. NOTES.md says "Any change to the progress file is a report".
- Seen: `replaced #1, as #1 is stuck: … silent for 21.8s (20s allowed) after "page 109"`, which quotes a line written a moment before. Allowances above 20s weren't tried.

**4. A remark added to history.jsonl is erased, and can take part of an entry with it.** Launch a job three times, make one of these edits, and launch it again.

    echo '# checked by Ann' >> $S/history.jsonl
    sed -i 's/$/  # checked/' $S/history.jsonl

- Right: the text stays, and `history` reports those lines as damaged. NOTES.md says that the file "is never trimmed, but may be edited".
- Seen: after the first, the remark is gone. After the second, #3's line is cut off at `"exite`. Neither launch warns. An edit that leaves each line a valid entry is kept.

### Gaps for the owner to decide
Each was tried, and could hurt a user. README.md or NOTES.md names the first six.
- **A failed try's leftover holds up the next try with no limit,** unless `--max-wait` is given. `--silence 1s --if-leftover replace --retries 1`, on a job that leaves `sleep 10`, waited the whole 10 s. Launches that come meanwhile are skipped by default. This is the open question in NOTES.md.
- **A waiter can cost a batch its retries.** Batch 1 is past its allowed silence, and fails while its log pipe takes a second to drain. A waiting batch 2 with `--if-leftover replace` replaces that pipe and loads, and batch 1 is never tried again.
- **Tries overlap if the job's worker looks like a daemon.** A Python job that fails after `Popen(…, start_new_session=True)` had two workers going at once.
- **A suspended guard keeps every launch out,** even one with `--if-stuck replace --if-leftover replace`, if it has tries left when its job fails.
- **So does a guard that's suspended while it replaces a run,** after all of that run has gone. Rule 5 and README.md's Limits don't give this exception.
- **Reports under `env -i jobguard --dir other …` count for nothing.** The outer run was replaced just after one.
- **The job doesn't inherit an ignored SIGHUP, SIGINT, SIGQUIT or SIGPIPE.** Under `nohup jobguard run …` it survives a logout, but dies if it's sent SIGHUP itself.
- **The history says little of a launch that ends between tries.** After SIGTERM, it doesn't say why no try followed. After SIGKILL, it says "how the job ended is unknown", though the guard had seen the try exit with 7.

### Tried, and found right
- 790 launches from 8 callers at once, mixing retries, waits, displacing and replacing, with guards killed, interrupted and suspended at random. No runs overlapped, none came between another's tries, and none had too many tries or a second entry.
- 900 signals in a launch's first 45 ms, around the start of its first and second tries. None was lost.
- 200 waiters with a retry each started in order, in 33 s. 10,000 retries of `false` took 81 s.
- A try that removes its command, its working folder or the guard's program, or leaves a folder, pipe or link as its progress file.
- Arguments and variables that are empty or not UTF-8, 100,000 arguments, odd PATHs, closed or full streams, and the caller's limits and descriptor flags. One variable within a few bytes of Linux's 128 KB limit is refused with 125 if descriptor 3 is open.
- The edges of `--retries` and the times, and a `--dir` that's a link. A job's own folder can't be a link out of `--dir`, and the launch says so.

Not tried: other users, PID namespaces, setting the date, a full disk and older kernels.
