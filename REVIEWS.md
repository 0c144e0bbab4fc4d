# Reviews
Bugs 1, 3, 5, 6, 7 and 9 (a) and (b) have since been fixed, and so has the first gap of the first review. In 9 (c) the guard now says that it's no longer on record, but the retries are still lost. The others remain.

## 2027-01-07, at f935a73
Four bugs, all seen in the built program. None is in `--retries` or the queue.

### Bugs, worst first
**1. A run is replaced just after its job reported.** The job is two guards down, under another `--dir`, and the middle job is launched again.

    echo 'for i in $(seq 20); do echo "page $i" > "$JOBGUARD_PROGRESS"; sleep 0.2; done' > pages
    jobguard run nightly --silence 3s -- sh -c \
      'jobguard run db -- jobguard --dir other run x -- sh pages; touch back; sleep 2; echo finished' &
    until [ -e back ]; do sleep 0.05; done
    jobguard run db -- true
    jobguard run nightly --if-stuck replace -- echo second

- Right: the last launch is skipped, and the first prints "finished". Its job reported about 0.3 s before (SPEC.md, and rule 2 of NOTES.md). README.md says that once such a job has run inside a run, "that run is never silent".
- Seen, 4 times of 4: "replaced #1, as #1 is stuck: … silent for 4.1s (3s allowed)", and no "finished". Without `jobguard run db -- true`, or without `--dir other`, it's rightly skipped.

**2. Putting back an older state.json rewrites or loses launches, with no warning.** Below, `$S` is the job's folder.

(a) The copy was made while launches were open, as a backup may be.

    jobguard run b -- sleep 1 &
    sleep 0.3; jobguard run b --if-busy wait -- echo loaded &
    sleep 0.3; cp $S/state.json backup; wait     # the history has both as run, "exited with 0"
    cp backup $S/state.json; jobguard run b -- true; jobguard history b

- Right: #1 and #2 stay as they were. NOTES.md says that with an older copy, "the history keeps its newer entries".
- Seen: #2, which printed "loaded", is now "abandoned … its guard died before starting the job". #1 has lost its exit code. The true lines are gone from history.jsonl, so an owner could load that batch twice.

(b) The copy is put back while a job runs.

    jobguard run r -- true; cp $S/state.json backup
    jobguard run r -- sh -c 'sleep 1; echo ran' &
    sleep 0.3; cp backup $S/state.json; wait
    jobguard run r -- echo next; jobguard history r

- Right: three launches in the history (rule 3), or at least an error from the guard that lost its record.
- Seen: the second prints "ran" and exits with 0, but has no entry. `echo next` is #2.

**3. A job that writes its progress file through mmap is replaced as stuck.**

    jobguard run m --silence 20s -- python3 -c '
    import mmap, os, time
    f = open(os.environ["JOBGUARD_PROGRESS"], "r+b"); f.write(b"page 000"); f.flush()
    m = mmap.mmap(f.fileno(), 8)
    for i in range(130): m[:] = b"page %03d" % i; time.sleep(0.2)' &
    sleep 22; jobguard run m --if-stuck replace -- echo second

- Right: skipped. NOTES.md says "Any change to the progress file is a report".
- Seen: `replaced #1, as #1 is stuck: … silent for 21.8s (20s allowed) after "page 109"`, which quotes a line written a moment before. Allowances above 20s weren't tried.

**4. A remark added to history.jsonl is erased, and can take part of an entry with it.** Launch a job three times, make one of these edits, and launch it again.

    echo '# checked by Ann' >> $S/history.jsonl
    sed -i 's/$/  # checked/' $S/history.jsonl

- Right: the text stays, and `history` reports those lines as damaged. NOTES.md says that the file "is never trimmed, but may be edited".
- Seen: after the first, the remark is gone. After the second, #3's line is cut off at `"exite`. Neither launch warns. An edit that leaves each line a valid entry is kept.

### Gaps for the owner to decide
Each was tried, and could hurt a user. README.md or NOTES.md names the first six.
- **A failed try's leftover holds up the next try with no limit,** unless `--max-wait` is given. `--silence 1s --if-leftover replace --retries 1`, on a job that leaves `sleep 10`, waited the whole 10 s. Launches that come meanwhile are skipped by default. This is the open question in NOTES.md.
- **A waiter can cost a batch its retries.** Batch 1 is past its allowed silence, and fails while its log pipe takes a second to drain. A waiting batch 2 with `--if-leftover replace` replaces that pipe and loads, and batch 1 is never tried again.
- **Tries overlap if the job's worker looks like a daemon.** A Python job that fails after `Popen(…, start_new_session=True)` had two workers going at once.
- **A suspended guard keeps every launch out,** even one with `--if-stuck replace --if-leftover replace`, if it has tries left when its job fails.
- **So does a guard that's suspended while it replaces a run,** after all of that run has gone. Rule 5 and README.md's Limits don't give this exception.
- **Reports under `env -i jobguard --dir other …` count for nothing.** The outer run was replaced just after one.
- **The job doesn't inherit an ignored SIGHUP, SIGINT, SIGQUIT or SIGPIPE.** Under `nohup jobguard run …` it survives a logout, but dies if it's sent SIGHUP itself.
- **The history says little of a launch that ends between tries.** After SIGTERM, it doesn't say why no try followed. After SIGKILL, it says "how the job ended is unknown", though the guard had seen the try exit with 7.

### Tried, and found right
- 790 launches from 8 callers at once, mixing retries, waits, displacing and replacing, with guards killed, interrupted and suspended at random. No runs overlapped, none came between another's tries, and none had too many tries or a second entry.
- 900 signals in a launch's first 45 ms, around the start of its first and second tries. None was lost.
- 200 waiters with a retry each started in order, in 33 s. 10,000 retries of `false` took 81 s.
- A try that removes its command, its working folder or the guard's program, or leaves a folder, pipe or link as its progress file.
- Arguments and variables that are empty or not UTF-8, 100,000 arguments, odd PATHs, closed or full streams, and the caller's limits and descriptor flags. One variable within a few bytes of Linux's 128 KB limit is refused with 125 if descriptor 3 is open.
- The edges of `--retries` and the times, and a `--dir` that's a link. A job's own folder can't be a link out of `--dir`, and the launch says so.

Not tried: other users, PID namespaces, setting the date, a full disk and older kernels.

## 2027-01-07, at 2a59a5a
A second look at the same code, where the review above didn't look. Six more bugs, all seen in the built program, and numbered on from those. Bugs 5 and 6 come up in ordinary use. Below, `$S` is the folder that holds the jobs' folders.

### Bugs, worst first
**5. A launch that waits under `--if-slow wait` or `--if-stuck wait` is often skipped just as the run ends.** Its job never runs. The more processes the machine has, the likelier it is.

    for i in $(seq 1000); do sleep 60 & done     # idle bystanders
    for i in $(seq 30); do
      jobguard run w$i -- true
      jobguard run w$i -- sleep 0.5 &
      sleep 0.2; jobguard run w$i --if-slow wait -- echo ran; wait $!
    done

- Right: "ran" 30 times. Only a slow run was ever in the way, and it ended cleanly. Rule 7 of NOTES.md says that a launch that's told to wait isn't skipped.
- Seen: 12 of the 30 exit with 75. Their entries say "waited, as #2 is slow", and then "skipped, as #2 still has its guard, but no process in sight".
- It was 10 of 60 behind runs of a minute, 10 of 20 with `--if-stuck wait`, and 2 of 190 with no bystanders. With `--if-busy wait`, it was 0 of 20.

**6. Replacing a run cuts short the cleanup of a job inside it.** The inner job gets SIGTERM twice, moments apart.

    echo 'trap "sleep 0.5 && echo cleaned up" EXIT; sleep 30' > job
    jobguard run outer --silence 1s -- jobguard run inner -- bash job &
    sleep 1.5; jobguard run outer --if-stuck replace -- true

- Right: "cleaned up", since the job has 10 s of grace. NOTES.md says that a process that a run starts after its SIGTERM "may use the rest of the grace period".
- Seen, 10 times of 10: the job dies in its trap, and the history says "stopped at SIGTERM". Without the inner guard, it cleans up 10 times of 10. If the job catches the second SIGTERM too, the child that it started to clean up is still killed (6 of 6).

**7. A job's first launch deletes the user's files, if a folder of that name is already in `--dir`.**

    mkdir -m 700 site; mkdir site/progress
    echo keep > site/progress/week1.md; echo keep > site/inner.html
    jobguard --dir . run site -- true

- Right: the files stay, or the launch is refused. NOTES.md only allows removing what "the last run left" as its progress file, and there was no last run.
- Seen: it exits with 0 and prints nothing. inner.html is gone, and so is the folder `progress` with all that was in it. If `site` has mode 755, the same files go, and the only warning is about the mode.

**8. A launch in a copy of a job's folder kills the original's run, though that's reporting.** An owner might copy it to give a new job the past run times, or to try a policy out.

    jobguard run nightly --silence 2s -- sh -c \
      'for i in $(seq 30); do echo page $i > "$JOBGUARD_PROGRESS"; sleep 0.2; done; echo finished' &
    sleep 0.5; cp -a $S/nightly $S/weekly
    sleep 2.5; jobguard run weekly --if-stuck replace -- echo second

- Right: nightly prints "finished". It reported 0.2 s before, and is another job (SPEC.md, and rules 2 and 4).
- Seen, 3 times of 3: `weekly #2: replaced #1 … silent for 2.5s (2s allowed) after "page 3"`. nightly's history says only "was killed by signal 15". A copy of the whole `--dir` does the same.

**9. If a job's files are removed while it runs, the history says false things, and retries are lost.** (a) and (b) are kin to bug 2.

(a) The job's folder is removed, as to reset it.

    jobguard run l -- sleep 1 &
    sleep 0.3; rm -r $S/l; jobguard run l -- sh -c 'sleep 2; exit 9'; jobguard history l

- Right: the second launch's entry says that it exited with 9.
- Seen: it says "exited with 0 after 1s", which is how the first ended. Neither guard warns. The two runs also overlap, and README.md's Limits don't say that they can.

(b) state.json is removed during a job's first run.

    jobguard run k -- sleep 1 &
    sleep 0.3; rm $S/k/state.json; jobguard run k --if-busy wait -- echo loaded

- Right: the second launch runs once the first has ended. At the least, its entry has no exit code if it never started.
- Seen: it exits with 125 and runs nothing. Its entry is "abandoned", yet says "exited with 0 after 1s", and has `"exit_code":0` in `--json`.

(c) The file `guards` is removed. It's empty, and launches don't renew its mtime, so a cleaner of old or empty files would pick it.

    jobguard run r --retries 2 -- sh -c 'echo try; sleep 1; exit 7' &
    sleep 0.3; rm $S/r/guards; wait; jobguard history r

- Right: three tries, and an entry that ends "exited with 7". Or else an error from the guard.
- Seen: one try, and no warning. The entry says "its guard died, so how the job ended is unknown", though that guard lived to exit with 7. A launch that was waiting exits with 125, and is said to have died too.

**10. Time for which the guard was suspended after its job ended counts as the job's run time.**

    jobguard run s -- sleep 0.3 &
    sleep 0.2; kill -STOP $!; sleep 3; kill -CONT $!; wait; jobguard history s

- Right: about 0.3 s, or no time if it can't be known.
- Seen: "exited with 0 after 3.2s", and 3.2 s goes among the past run times. Those decide what's slow, and the default `--silence`, for the next ten successful runs.

### Gaps for the owner to decide
- **Ctrl-C doesn't stop a bash script that calls the guard.** `bash -c 'jobguard run a -- sleep 3; echo next step'` goes on to the next step. With plain `sleep`, or under `flock`, it stops.
- **README.md's way to leave a daemon doesn't work under two guards.** With `$JOBGUARD_LOCK_FD` closed, the daemon still has the outer lock (rule 6). It keeps the outer job from running, and `--if-leftover replace` kills it.
- **Some leftovers in their own session can't be replaced, though they hold the lock.** They count as "an unknown process", so a hung one keeps the job out until it's killed by hand. That was so after a Python job called `open(lock, "a")` on the descriptor, and for a worker whose main thread had exited.
- **A job that succeeded gives 125 if its guard can't write at the end** (tried with a limit on file size). The history then says that the guard died. A caller that repeats failures would do the work twice.

### Tried, and found right
- A leftover with no lock that forks and exits every half millisecond: no overlap in 133 launches. With 5,000 to 12,000 other processes and about 1,000 forks a second, a launch took about 0.6 s.
- 15 guards inside one another: input and locks reach the job, and its reports spared the runs at depths 1, 8 and 15. A launch piped into another of the same job, and `history` from inside a run.
- A caller that ignores SIGCHLD or blocks signals. Listening and datagram sockets, an eventfd and a memfd as descriptors. Exported shell functions, and arguments that look like the guard's own options.
- A history of 2,000,000 entries (printed in 2 s), an entry of 9 MB, a history that's cut short or joined out of order, and control characters in a report.
- Odd names and `--dir`s, a link as ~/.local/state or its jobguard folder, `lock` removed during a run, and `--grace 292y`. A history.jsonl that links out of `--dir` stops launches with 125, and they say so. So does a looping link in an inner guard's `--dir`.

Still not tried: other users, PID namespaces, setting the date, a disk that's really full, and older kernels.
