# Notes

## Open questions
None.

## Rules that must always hold
These hold apart from the exceptions under "Limits" in README.md.

1. Two runs of a job never overlap, even after a guard is killed. Each try is a run.
2. A run that has reported progress within its allowed silence is never replaced, however many guards lie between it and the job.
3. Every launch appears once in the history, as run, skipped or abandoned, even if it's killed or displaced. Its entry never has another launch's ending.
4. Replacing a run never signals a process that isn't part of it.
5. A crash never leaves a job locked: once a run's processes are gone, the next launch starts, unless that run's guard is alive and may try again.
6. A job holds the lock of every run that it's inside, whatever descriptors its caller has open.
7. A launch isn't skipped for a run that its own options say to wait for, unless it's inside that run. A run's clean end never makes a waiter skip, whichever option it waited under.
8. A launch never starts its first try ahead of an earlier one that's waiting, unless it has replaced a run or that waiter is suspended.
9. If every launch gives `--max-queue N`, no more than N are ever waiting, even when they arrive together. A waiter that's killed or displaced takes up no place, holds up nobody and never starts its job.
10. A launch starts its job `--retries` + 1 times at the most, and never again once it has succeeded. No other launch starts its job between two of those tries.
11. The guard changes nothing in a folder that isn't a job's.
12. A job's report never makes a launch or `status` fail, and never costs a waiter its run or a launch its next try.

## Other rules

### Reports and silence
- A run is judged by its own `--silence`, and never by the newcomer's. Until its first report, its silence counts from its start.
- Any change to the progress file is a report, and so is finding it removed. The guard never follows it as a symbolic link. If it can't be read, for any reason, it isn't quoted, and its time alone counts.
- Each run gets a new, empty progress file. What the last run left under that name is removed, without following links, or else renamed to progress.NUMBER. What a daemon puts there meanwhile may stay, as if it had come just afterward.
- An inner run is inside the runs that its guard was part of as the job started, for as long as it lasts. Its start is a report for them, but its end isn't, nor is waiting to start.
- A run's silence can't be measured while one of its processes has its progress file, or an inner job's, mapped for writing. A private or read-only mapping doesn't count. Nor can it while an inner job's state.json can't be read, or from when an inner run ends with a link as its progress file until that job's next run.
- After the date is set, either way, or the machine sleeps, a run's silence may be given as too short, and a stuck run noticed late, by up to that long. While its last report seems still to come, its silence can't be measured.
- A run that was replaced doesn't count among the past run times, even if it exits with 0.

### Waiting
- A launch gets its number and makes its first decision in one step, so launches that arrive together are treated as if they had come one by one, in the order of their numbers.
- "#3 is ahead of it in the queue" names the first waiter that isn't passed over. A launch that's already waiting goes on waiting there, whatever its `--if-busy`.
- A run has ended cleanly if its job has left no process behind, whatever its exit code. A waiter then waits on, even if that run's guard has yet to record the end or to try again.
- A launch that's between tries, or has begun a replacement, isn't in the queue and never joins it, even if it then has to wait. So `status` doesn't list it, no limit counts it, and it can't be displaced. It goes ahead of every waiter, even an earlier one that it passed over.
- A launch whose `--max-wait` has run out by its first look never joins the queue, and displaces nobody.
- A displaced launch is in the history as abandoned from that moment, even while its guard is suspended. A guard that isn't suspended notices within about a second.
- For a reason to skip or replace, a waiter looks less often the longer it has waited, and at least every 5 seconds. In a crowd each may look less often than that, so that they don't hold up other launches.
- An unknown holder of the lock is never signaled, and follows `--if-busy`. The same goes for a process in the run's session that has no lock and that no guard saw in the run, since the session's ID may have been reused, and for its descendants.

### Replacing
- A run is replaced at the moment that it's sent SIGTERM, so a report during the grace period doesn't save it. If it's spared at the last look before that, the launch hasn't begun a replacement, and keeps any place that it had in the queue.
- A process that a run starts after its SIGTERM may use the rest of the grace period, and is then killed with the run.
- A launch that can't kill a run within 10 seconds of SIGKILL is abandoned. If those are its own leftovers, the failed try was the last.

### Trying again
- A try that only fails as it's loaded, with 126 or 127, is tried again. No try follows a failure of the guard, or a run that another launch has begun to replace, however that run exits.
- Between tries, the only one of a launch's `--if-` options that applies is `--if-leftover replace`. Once it has begun to replace its leftovers, no other launch may, and it doesn't count as replaced itself.
- A next try also waits for an unknown holder of the lock. `--max-wait` limits each wait for a next try, counted from the end of the failed one. If that runs out, or a signal comes, the failed try was the last, and `run` exits with its code.
- `--retries` has to fit in 63 bits.

### The job's process
- A command that's missing or not executable is abandoned before anything is replaced. One that only fails as it's loaded, such as a script with no #! line, counts as run.
- The job has a session of its own, with no controlling terminal. It goes on if its guard is killed, and its entry then has no exit code.
- The guard passes SIGTERM, SIGINT, SIGHUP and SIGQUIT on to the job's process group. The exception is the SIGTERM that it gets when a run around it is replaced, since the job has had its own. Before the job starts, these signals abandon the launch, though it first finishes any replacement that it has begun.
- If 3 to 8 are all open, the lock takes the lowest free number above them. An outer run's lock that the caller has closed stays closed.
- Once the last allowed try has started, or the guard has passed a signal on, it closes its own copies of the caller's pipes and sockets, apart from its three streams.
- The job inherits the guard's variables, apart from those whose names begin with STET_.

### The history and the job's folder
- A launch that started its job is "run", even if it was then replaced or lost its guard. One that didn't is "skipped" if its policy said so, and otherwise "abandoned": it gave up waiting, found the queue full, was displaced, interrupted or killed, or met an error. Until then it's shown as "waiting".
- The history's times are in UTC, and it has each command's arguments.
- A job's name has only ASCII letters, digits, - and _. Its folder is private to its user.
- A folder is a job's if it's empty, or has one of these as a guard would have left it: `guards`, state.json, history.jsonl, or `lock` beside a folder inner.NUMBER. `status` and `history` make an empty folder a job's too.
- In a job's folder, the guard removes only `progress`, and each folder inner.NUMBER that has nothing but empty files.
- A launch is no longer on record if its folder, state.json or `guards` has been removed, or the state is from before it arrived. If it has yet to start its job, it then exits with 125.
- The guard never drops old entries from history.jsonl. That file may be emptied, moved away or put back, and an edit is kept if it leaves each line a valid entry.
- If state.json is damaged, or is missing beside a history, launches fail until that's mended. A damaged one is a failure of the guard, whenever it's found. After an older copy is put back, numbering goes on from the highest that's in either file.
