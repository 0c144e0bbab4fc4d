# Notes

## Open questions
None.

## Rules that must always hold
1. Two runs of a job never overlap, even after a guard is killed. Each try is a run.
2. A run that has reported progress within its allowed silence is never replaced, however many guards lie between it and the job.
3. Every launch appears once in the history, as run, skipped or abandoned.
4. Replacing a run never signals a process that isn't part of it.
5. A crash never leaves a job locked: once a run's processes are gone, the next launch starts, unless that run's guard is alive and may try again.
6. A job holds the lock of every run that it's inside, whatever descriptors its caller has open.
7. A launch isn't skipped for a run that its own options say to wait for, unless it's inside that run. A run's clean end never makes a waiter skip, whichever option it waited under, but it judges the next run afresh.
8. A launch never starts its first try ahead of an earlier one that's waiting, unless it has replaced a run or that waiter is suspended.
9. If every launch gives `--max-queue N`, no more than N are ever waiting, even when they arrive together.
10. A waiter that's killed or displaced holds up nobody, takes up no place, never starts its job, and appears once in the history.
11. A launch starts its job `--retries` + 1 times at the most, and never again once it has succeeded.
12. No other launch starts its job between two tries of one launch.
13. The guard changes nothing in a folder that isn't a job's.
14. A launch's entry never has another launch's ending.
15. A job's report never makes a launch or `status` fail, and never costs a waiter its run or a launch its next try.

README.md gives the limits on these.

## Other rules
- A launch is "abandoned" if it never started its job and wasn't turned away by policy: it gave up waiting, found the queue full, was displaced, interrupted or killed, or met an error. One that started its job is "run", even if it was then replaced or lost its guard.
- A run is judged by its own `--silence`, and never by the newcomer's. Until its first report, its silence counts from its start.
- A run is replaced at the moment that it's sent SIGTERM. A report during the grace period doesn't save it.
- Any change to the progress file is a report, and so is finding it removed. The guard never follows it as a symbolic link.
- A progress file that can't be read, for any reason, isn't quoted. Its run is still judged by the file's time.
- While a process of a run has that run's progress file, or an inner job's, mapped for writing, the run's silence can't be measured. A private or read-only mapping doesn't count.
- Each run gets a new, empty progress file. Whatever the last run left under that name is removed, without following links, or else renamed to progress.NUMBER. What a daemon puts there meanwhile may stay, as if it had come just afterward.
- An inner run is inside the runs that its guard was part of as the job started, for as long as it lasts. Its start is a report for them, but its end isn't, nor is waiting to start.
- If an inner run ends with a link as its progress file, the outer run's silence can't be measured until that job's next run. Nor can it while the inner job's state.json can't be read.
- After the date is set, either way, or the machine sleeps, a run's silence may be given as too short, and a stuck run noticed late, by up to that long. While its last report seems still to come, its silence can't be measured.
- A run that was replaced or exited with an error doesn't count among the past run times.
- A launch gets its number and makes its first decision in one step, so launches that arrive together are treated just as if they had come one by one, in the order of their numbers.
- "#3 is ahead of it in the queue" names the first waiter that isn't passed over. A launch that's already waiting goes on waiting there, whatever its `--if-busy`.
- A run has ended cleanly if its job has left no process behind, whatever its exit code. A waiter then waits on, even if that run's guard has yet to record the end or to try again.
- A launch that has begun a replacement never joins the queue afterward, even if it then has to wait, as for an unknown holder of the lock. It still goes first, `status` doesn't list it, and no limit counts it. One whose run was spared at the last look hasn't begun one, and keeps any place that it had.
- A launch whose `--max-wait` has run out by its first look never joins the queue, and displaces nobody.
- A displaced launch is in the history as abandoned from that moment, even while its guard is suspended.
- A waiter notices within about a second that it may start, or has been displaced. For a reason to skip or replace, it looks less often the longer it has waited, and at least every 5 seconds. In a crowd of waiters each may look less often than that, so that they don't hold up other launches.
- A run that another launch has begun to replace gets no further try, however it exits. The same goes if another launch replaces a failed try's leftovers.
- If a try is to follow, the launch's own `--if-leftover replace` applies to the failed try's leftovers once they're too silent, with its `--grace`. Its other `--if-` options don't apply, so it otherwise waits. Once it has begun, no other launch may replace them, and the launch doesn't count as replaced itself. If they can't be killed, the failed try was the last.
- A launch's entry gives a failed try's code as soon as the next try has to wait, as in "exited with 7, and waited to try again".
- A next try also waits for an unknown holder of the lock. `--max-wait` limits each such wait, counted from the end of the failed try. If that runs out, or a signal comes, the failed try was the last, and `run` exits with its code.
- A launch that's between tries isn't in the queue, so no limit counts it and it can't be displaced. It goes ahead of every waiter, even an earlier one that it passed over.
- A try that only fails as it's loaded, with 126 or 127, is tried again like any other. If the guard itself fails, it makes no further try.
- `--retries` has to fit in 63 bits.
- A process that a run starts after its SIGTERM may use the rest of the grace period, and is then killed with the run.
- A launch that can't kill a run within 10 seconds of SIGKILL is abandoned.
- An unknown holder of the lock is never signaled, and follows `--if-busy`. So does a process in the run's session that has no lock and that no guard saw in the run, since the session's ID may have been reused. So do that process's descendants.
- A launch from inside a run of the same job is always skipped.
- A command that's missing or not executable is abandoned before anything is replaced. One that only fails as it's loaded, such as a script with no #! line, counts as run.
- The job has a session of its own, with no controlling terminal. It goes on if its guard is killed, and its entry then has no exit code.
- The guard passes SIGTERM, SIGINT, SIGHUP and SIGQUIT on to the job's process group. The exception is the SIGTERM that it gets when a run around it is replaced, since the job has had its own. That still rules out another try. Before the job starts, they abandon the launch, though it first finishes any replacement that it has begun.
- If 3 to 8 are all open, the lock takes the lowest free number above them. An outer run's lock that the caller has closed stays closed.
- Once the last allowed try has started, or the guard has passed a signal on, it closes its own copies of the caller's pipes and sockets, apart from its three streams.
- The job inherits the guard's variables, apart from those whose names begin with STET_.
- A job's name has only ASCII letters, digits, - and _. Its folder is private to its user.
- A folder is a job's if it's empty, or has one of these as a guard would have left it: `guards`, state.json, history.jsonl, or `lock` beside a folder inner.NUMBER. `status` and `history` make an empty folder a job's too.
- In a job's folder, the guard removes only `progress`, and each folder inner.NUMBER that has nothing but empty files.
- The history shows a launch that's still undecided as "waiting". Its times are in UTC, and it has each command's arguments.
- A launch is no longer on record if its folder or state.json has been removed, the state is from before it arrived, or `guards` has been removed, which makes its guard seem dead. If it has yet to start its job, it then exits with 125. A damaged state.json is a failure of the guard, whenever it's found.
- history.jsonl is never trimmed, but may be edited, emptied, moved away or put back. If state.json is damaged, or is missing beside a history, launches fail until that's mended. An older copy of it will do: the history keeps its newer entries, and numbering goes on from the highest that's in either file.
