# jobguard

Keeps a scheduled job from running over itself, on Linux. Each launch takes a file lock and passes it down to the job. If an earlier run is in the way, the newcomer tells a slow run from a stuck one and from a leftover child, and then skips, waits or replaces it, as you choose. A history explains every launch.

Build it with `stet release -o out/jobguard`, and put out/jobguard on your PATH.

## Try it
    jobguard run demo --silence 2s -- sh -c 'echo page 1 > "$JOBGUARD_PROGRESS"; sleep 60' &
    sleep 1; jobguard run demo --if-stuck replace -- echo hello    # skipped: #1 has just reported
    sleep 2; jobguard status demo                                  # #1 is stuck
    jobguard run demo --if-stuck replace -- echo hello             # replaces #1
    jobguard history demo

In a crontab:

    0 2 * * * jobguard run nightly --silence 15m --if-busy wait --max-wait 1h --if-stuck replace -- ./report

A job reports progress by touching or writing the file `$JOBGUARD_PROGRESS`. Its last line is quoted in explanations. When one guard runs another, a report counts for every run that the job is inside, at any depth, even after a guard is killed.

The job gets each of its caller's descriptors, at the same number. The lock takes the highest number from 8 down to 3 that the caller left closed, or else a higher one, and `$JOBGUARD_LOCK_FD` gives it.

## Policy
| The earlier run | Means | Option |
|-|-|-|
| is going | none of those below | `--if-busy skip` (the default) or `wait` |
| is slow | it has outlasted each of the last ten successful runs | `--if-slow skip` or `wait` |
| is stuck | it has been silent for longer than it's allowed | `--if-stuck skip`, `wait` or `replace` |
| has left children | the job has ended, but processes of its run haven't | `--if-leftover skip`, `wait` or `replace` |

- A case with no option of its own follows `--if-busy`. So do leftovers that can't be replaced because their run isn't too silent yet.
- `--silence TIME` is how long this run may go without a report. The default is three times the longest of the last ten successful runs, and at least 10 minutes. With no such run, there's no limit.
- Where a run's silence can't be known, as while its progress file is a symbolic link, it's never stuck. Explanations say "its silence can't be measured", and why.
- A waiting launch keeps looking, so it may later skip or replace. `--max-wait TIME` abandons it after that long.
- Replacing sends SIGTERM to all of the run's processes, and SIGKILL after `--grace TIME` (10s). The new run starts once they've all gone.

A run's processes are the job, whatever holds the lock that it was given, whatever is in its session, and their descendants. To leave a daemon behind on purpose, give it a new session and close the lock, as in `setsid daemon 8>&- &`. `$JOBGUARD_LOCK_FD` has that number.

A worker with its own session, no lock and no parent looks just like such a daemon. To keep it in the run, hand it the lock. A shell does that unasked, as in `setsid worker &`, but Python has to be told:

    lock = int(os.environ["JOBGUARD_LOCK_FD"])
    subprocess.Popen(["worker"], start_new_session=True, pass_fds=[lock])

## The queue
A launch joins its job's queue when it first decides to wait. Waiters start in the order of their numbers, each within about a second of the job coming free.

- A launch that finds the job free, but an earlier launch waiting, follows `--if-busy`. Its explanation says "#3 is ahead of it in the queue".
- A waiter may skip, replace or reach its `--max-wait` from any place. One that begins a replacement leaves the queue and goes first. A full queue doesn't stop a replacement either.
- A waiter whose guard is suspended, as by Ctrl-Z, is passed over until it resumes. It keeps its place.

`--max-queue N` gives a launch a limit, which it goes by once, as it's about to join. The default is no limit. If N or more others are waiting, suspended or not, `--if-full` says what happens:

- `give-up`, the default, abandons the launch with "the queue is full".
- `displace` removes the earliest waiters that were themselves given `--if-full displace`, just enough to leave N − 1, and joins at the back. Each of those is abandoned with "gave its place to #9", and exits with 75. If there aren't enough of them, or the launch has `--max-wait 0s`, it removes none and gives up.

For a sync that's launched each minute, where only the newest launch waits:

    * * * * * jobguard run sync --if-busy wait --max-queue 1 --if-full displace -- ./sync

`jobguard status NAME` says what's in the way, or "idle", and then lists the waiters with their guards' pids:

    #4 is waiting: pid 812 has waited for 2m 5s (suspended)
    #5 is waiting: pid 840 has waited for 1m 5s

## Trying again
`--retries N` starts the job again if it exits with a code other than 0, up to N more times. No other launch starts its job between two tries, so a batch that's waiting can't load before this one's next try:

    */10 * * * * jobguard run load --if-busy wait --retries 2 -- ./load-batch

- Each try is a fresh run under the same launch number, with a new, empty progress file. Its silence and run time count from its own start.
- Each gets the same command and descriptors. Input that one try has read isn't given again, and a pipe that the job closes stays open while another try could follow.
- The next try starts at once, unless the failed one has left processes behind. Two runs never overlap, so it then waits for those to go, for up to `--max-wait`.
- There's no further try once the job is killed by a signal, the guard is sent a signal that it passes on, the guard dies, or another launch replaces the run or its leftovers.
- The launch has one entry in the history. For each try that another follows, that entry and standard error say "try 1 of 3 exited with 7". In `--json`, `started` is the first try's and `ending` is the last's.

## History and exit codes
`jobguard history NAME` lists each launch as run, skipped or abandoned, with its reasons. `--last N` shortens it, and `--json` prints a line for each launch that's over. All of a job's files are in ~/.local/state/jobguard/NAME, or under `--dir DIR`, which has to be on a local disk.

`run` exits with the code of the job's last try, or 128 plus its signal. Otherwise 75 means that the launch was skipped, gave up or was displaced, 127 or 126 that the command is missing or can't be run, 125 that the guard failed, and 2 a bad command line.

## What's proved, and what's tested
A *survey* lists the machine's processes and picks out a run's. The proofs take what /proc, the clocks and the files say as given: reading and saving those is only tested. They also assume that picking from a list ends without a panic.

**No overlap.** It's proved that a job starts only after a survey of the latest run on record found none of its processes. Of the processes that were listed, a survey misses none that is the job, holds its lock, is in its session (unless that ID has been reused), or descends from one that it knows to be the run's. It's also proved that a job's process is let through only once it's the one on record, and that when the job ends, its guard takes the run off the record only if a survey finds nothing left. The lock, listing /proc while processes fork and exit, and keeping the record on disk are only tested, with simulated faults and with real processes whose guards are killed at random.

**A run that reports is left alone.** It's proved that a replacement sends SIGTERM only if you asked for it, and the last look found the run silent for longer than it's allowed. That silence is worked out from the run's own start and the newest of the reports that were found, with the clock read first, and there's none if any of them is hidden. A report's time is its progress file's ctime. Finding the runs that a guard is inside, and finding and keeping their inner jobs' reports, are only tested. The allowance is the run's own `--silence`, or else at least 10 minutes and three times each past run on record. Setting the date or suspending the machine can't lengthen the measured silence, unless the date goes back before a report and forward after it. That assumes file times that are good to 10 ms. A run that a replacer pauses is proved to be sent SIGCONT, even if it's spared or the guard meets an error. That the pause stops every process before the last look is only tested, on fake processes. So are the grace period, the order of signals that lets a run clean up, giving up after SIGKILL, and what happens when the progress file is removed.

**A launch that's told to wait does.** It's proved, for every policy and whatever is in the way, that a launch from outside the run decides to wait just when the table above says so, and that a look ends in a skip only if the policy has decided on one. The waiting itself is only tested.

**Waiters start in order.** It's proved that a look starts the job only if the launch is the latest run's own or its replacer, or it saw each earlier waiter on record suspended. That a launch which waits is on record before any later one decides, how soon the next one starts, and what `status` lists, are only tested.

**The queue keeps to its limit.** It's proved that a launch with `--max-queue N` never saves a queue that it has lengthened beyond N by joining. The rule for making room is proved to refuse just when the waiters that can't be displaced fill the queue, and otherwise to pick just enough of the others, earliest first. A launch displaces only if it was told to, and only waiters that are on record as giving way. Starting a job or marking a run as replaced takes a launch out of the queue. Displacing closes a launch, and one that finds itself closed takes no further look, so it neither starts nor replaces. Recording who gives way, `--max-wait 0s`, telling a displaced guard, dropping a killed waiter, and launches that arrive together are only tested: against a plain model, under simulated faults or with real processes.

**Tries keep to their limit, and stay together.** It's proved that a launch starts its job N + 1 times at the most, and only while each try so far has exited with an error, and the wait for it reported no signal to the guard. A next try starts only if the failed one is still the latest run on record, and isn't being replaced. It's also proved that a run goes on record with whether a try may follow, and that such a run is in the way of every other launch until its own is closed or replaced, or /proc shows that its job succeeded or was killed. That the next try does start, noticing signals, the wait for leftovers, and what the history says of tries are only tested: by example, against a plain model, under simulated faults or with real processes.

**The job keeps its descriptors.** It's proved that the lock's number isn't among those that were found open, and is the highest free one from 8 down to 3 if there is one. Finding them, and passing them and the locks on, are only tested, with real processes.

**Each launch appears once.** It's proved that a launch arrives in the ledger once at the most, and has been saved there before it starts its job. The ledger gives each launch a new number, closing launches neither loses nor repeats one, and a launch is closed as run just when it's marked as started. Saving and printing the history are only tested, under simulated crashes, power cuts and disk failures, and with files that were restored or edited. The gate tries about 9% of those faults.

**Bystanders are safe.** It's proved that every signal of a replacement goes, by process ID and start time, to a member that a survey of that run found. No member is older than the job. Each is the job, holds its lock, was marked by a replacer as a member, is a member's child, or is in the run's session while something there shows that the session is still the run's. That those signs can't fit a stranger rests on how Linux reuses IDs, and is only tested. So does taking a session to be still the run's if it was a moment ago, as a guard does when its job ends and while it replaces a run.

**A crash leaves no job locked.** It's proved that a process that has exited is never counted as part of a run. Apart from a run's members, only what has its session's ID, or descends from that, is counted. It's also proved that a launch which is among those processes is told to skip, and that a run with no process left is in the way only while the ledger has its launch or its replacer's open. That a dead guard's launch is closed, and that the next launch then starts, whatever was left as the progress file, are only tested.

## Limits
- Reports under another `--dir`, or from another user's guard, can't be seen. Once such a job has run inside a run, that run is never silent. The inner guard says so by making the file `$JOBGUARD_HIDDEN`, as does one that a daemon of the run starts with that variable.
- If such a guard has lost that variable or can't make that file, as under sudo or `env -i`, its job is noticed only if a launch or `status` looks while it's running. Otherwise its reports count for nothing, so have the outer job report when it returns.
- If the caller has a descriptor open below the lock's, the guard needs /bin/sh. If at most one of 3 to 9 is free as well, it needs /bin/bash. Without that shell, the launch is abandoned.
- A worker that has its own session and no lock counts as a daemon once its parent has gone, so the next run may overlap it.
- A guard that's killed before its first write, or can't write at all, leaves no entry. It runs nothing.
- Guards take brief turns at a job's files. One that's suspended during its turn holds up the others until it resumes or dies, whatever their `--max-wait`.
- A guard that's suspended when a try fails keeps other launches out until it resumes or dies, if it has tries left. So does one whose job succeeded, where /proc doesn't show that: before Linux 5.16, or if the job became another user's.
- A waiter is passed over only if /proc shows its guard as stopped by a signal. A suspension can't be seen if the guard is in another PID namespace or is hidden by `hidepid`, or if it's held by a debugger or a frozen cgroup. Later launches then stay behind it until it resumes, dies or is displaced. The pid in `status` is the one that the guard has in its own namespace.
- If a guard is killed in the moment for which it has paused a silent run, that run stays paused until it's replaced or sent SIGCONT.
- If a run's session ID goes to a stranger whose first process then exits, the rest of that session keeps the job from starting until it has gone. It's never signaled.
- Let running guards finish before you upgrade. One from before the queue has no place in it, and can't read the state while a newer launch is waiting. One from before `--retries` can't read it while the latest run has tries left. One from before nested reports were counted can't read this version's state at all. Each then exits with 125, and its job's exit code is lost.
