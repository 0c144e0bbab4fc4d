# Notes

## Open questions
- **What does "abandoned" cover?** Here it's a launch that never started its job and wasn't turned away by policy: it gave up waiting, was interrupted or killed, or met an error. A launch that started its job is "run", even if it was then replaced or lost its guard.
- **Should a job run when its launch can't be recorded,** as on a full disk? Here it doesn't, since the history would miss it.
- **May a leftover child be replaced while it still reports progress?** Here it may not. It counts as part of its run, so the rule about progress protects it.
- **Is a worker still part of its run once it has its own session, no lock and no parent?** Here it's taken for a daemon, so the next run overlaps it. That happens to a Python job's `start_new_session=True` child if the job is killed. A cgroup for each run would hold it, but needs rights that cron jobs often lack.
- **Should a stranger that reuses a run's session ID keep the job out?** Here it does, for as long as it lives, which is an exception to rule 5. Ignoring it would risk an overlap. /proc/PID/autogroup could tell them apart, on kernels that have it.
- **When one guard runs another, should the job's reports count for both?** Here they only reach the inner guard, so the outer run falls silent and may be replaced.
- **Should a run whose progress file is a symbolic link ever count as stuck?** Here it doesn't. To follow the link, the guard would have to read outside its folder.
- **Should a launch give up on a guard that's suspended during its turn?** Here it waits, past `--max-wait` and SIGTERM, since it can't write its entry without a turn.
- **Should a later launch resume a run that a killed replacer left paused?** Here it doesn't, since someone may have paused it on purpose. The run was already too silent, so `--if-stuck replace` clears it.
- **Should there be a limit on waiting launches?** Here only `--max-wait` limits them, and each is a process.
- **Does a job need its caller's descriptors 3 to 8?** Here it loses them, so `jobguard run … 3> log` doesn't work. It would keep them if the lock were at a high number, which a POSIX shell couldn't then close.

## Rules that must always hold
1. Two runs of a job never overlap, even after a guard is killed.
2. A run that has reported progress within its allowed silence is never replaced.
3. Every launch appears once in the history, as run, skipped or abandoned.
4. Replacing a run never signals a process that isn't part of it.
5. A crash never leaves a job locked: once a run's processes are gone, the next launch starts.

## Other rules
- A run is judged by its own `--silence`, and never by the newcomer's. Until its first report, its silence counts from its start.
- A run is replaced at the moment that it's sent SIGTERM. A report during the grace period doesn't save it.
- Any change to the progress file is a report, and so is finding it removed. While it's a symbolic link, the run is never silent, since the guard doesn't follow it.
- Each run gets a new, empty progress file. Whatever the last run left under that name is removed, without following links, or else renamed to progress.NUMBER.
- After the date is set, either way, or the machine sleeps, a stuck run may be noticed late, by up to that long.
- A run that was replaced or exited with an error doesn't count among the past run times.
- Waiting launches start in no particular order, but a launch that has replaced a run goes first.
- A waiting launch looks less often the longer it has waited, and at least every 5 seconds. In a crowd of waiters each may look less often than that, so that they don't hold up other launches.
- A process that a run starts after its SIGTERM may use the rest of the grace period, and is then killed with the run.
- A launch that can't kill a run within 10 seconds of SIGKILL is abandoned.
- An unknown holder of the lock is never signaled, and follows `--if-busy`. So does a process in the run's session that has no lock and that no guard saw in the run, since the session's ID may have been reused. So do that process's descendants.
- A launch from inside a run of the same job is always skipped.
- A command that's missing or not executable is abandoned before anything is replaced. One that only fails as it's loaded, such as a script with no #! line, counts as run.
- The job has a session of its own, with no controlling terminal. It goes on if its guard is killed, and its entry then has no exit code.
- The guard passes SIGTERM, SIGINT, SIGHUP and SIGQUIT on to the job's process group. Before the job starts, they abandon the launch, though it first finishes any replacement that it has begun.
- The job inherits the guard's streams, and its descriptors above the lock's. The lock is descriptor 8, or one lower for each guard that it's nested in, down to 3.
- The job inherits the guard's variables, apart from those whose names begin with STET_.
- A job's name has only ASCII letters, digits, - and _. Its folder is private to its user.
- The history shows a launch that's still undecided as "waiting". Its times are in UTC, and it has each command's arguments.
- history.jsonl is never trimmed, but may be edited, emptied, moved away or put back. If state.json is damaged, or is missing beside a history, launches fail until that's mended. An older copy of it will do: the history keeps its newer entries, and numbering goes on from the highest that's in either file.
