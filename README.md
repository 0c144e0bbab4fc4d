# jobguard

jobguard keeps a scheduled job from running over itself, on Linux. Say that a nightly report sometimes takes so long that the next one starts on top of it. If you launch it through jobguard, each launch first checks whether an earlier run is still there. It tells a slow run from a stuck one, and from one that has only left a child process behind. It then skips, waits or replaces that run, as you choose, and a history explains what became of every launch.

In this page, a *launch* is one call of `jobguard run`, and its *guard* is that jobguard process. A *run* is one start of your command, with the processes that it starts. Each job's launches are numbered #1, #2 and so on.

## Try it
Build the program with `stet release -o out/jobguard`, and put out/jobguard on your PATH. Then paste this into a shell. It starts a job named demo, which reports once and then hangs, and launches it twice more.

    jobguard run demo --silence 2s -- sh -c 'echo page 1 > "$JOBGUARD_PROGRESS"; sleep 60' &
    sleep 1
    jobguard run demo --if-stuck replace -- echo hello
    sleep 2
    jobguard status demo
    jobguard run demo --if-stuck replace -- echo hello
    jobguard history demo

The second launch is skipped, because #1 has just reported. Two seconds later, `status` says that #1 is stuck, so the third launch stops it and prints "hello". The history then lists #1 as run, #2 as skipped and #3 as run, each with its reasons.

To guard a real job, put `jobguard run NAME --` in front of its command. This crontab line waits for up to an hour for the last report to finish, and replaces it if it has been silent for 15 minutes:

    0 2 * * * jobguard run nightly --silence 15m --if-busy wait --max-wait 1h --if-stuck replace -- ./report

## What the job sees
A job reports progress by touching or writing the file `$JOBGUARD_PROGRESS`. Its last line is quoted in explanations. If the file is being rewritten just then, they quote its old last line, its new one, or nothing. When one guard runs another, a report counts for every run that the job is inside, at any depth, even after a guard is killed.

The guard takes a file lock and passes it down to the job. The job also gets each of its caller's descriptors, at the same number. The lock takes the highest number from 8 down to 3 that the caller left closed, or else a higher one, and `$JOBGUARD_LOCK_FD` gives it.

## Policy
Your options say what a launch does about each kind of earlier run.

| The earlier run | Means | Option |
|-|-|-|
| is going | none of those below | `--if-busy skip` (the default) or `wait` |
| is slow | it has outlasted each of the last ten successful runs | `--if-slow skip` or `wait` |
| is stuck | it has been silent for longer than it's allowed | `--if-stuck skip`, `wait` or `replace` |
| has left children | the job has ended, but processes of its run haven't | `--if-leftover skip`, `wait` or `replace` |

- A case with no option of its own follows `--if-busy`. So do leftovers that can't be replaced because their run isn't too silent yet.
- `--silence TIME` is how long this run may go without a report. The default is three times the longest of the last ten successful runs, and at least 10 minutes. With no such run, there's no limit.
- Where a run's silence can't be known, as while its progress file is a symbolic link or is mapped for writing, it's never stuck. Explanations say "its silence can't be measured", and why.
- A waiting launch keeps looking, so it may later skip or replace, but a run that ends and leaves nothing behind never makes it skip. `--max-wait TIME` abandons it after that long.
- A waiter judges each run by its own options. If it waited under `--if-slow wait` alone, and then finds the next run going on time, it follows `--if-busy`, and so is skipped. `--if-busy wait` is the way to wait through such a run.
- A launch from inside a run of the same job is always skipped, since it would be waiting for itself.
- Replacing sends SIGTERM to all of the run's processes, and SIGKILL after `--grace TIME` (10s). The new run starts once they've all gone. A job under inner guards gets just the one SIGTERM too, and isn't tried again.

A run's processes are the job, whatever holds the lock that it was given, whatever is in its session, and their descendants. To leave a daemon behind on purpose, give it a new session and close the lock, as in `setsid daemon 8>&- &`. `$JOBGUARD_LOCK_FD` has that number. Under several guards, close each one's lock.

A worker with its own session, no lock and no parent looks just like such a daemon. To keep it in the run, hand it the lock. A shell does that unasked, as in `setsid worker &`, but Python has to be told:

    lock = int(os.environ["JOBGUARD_LOCK_FD"])
    subprocess.Popen(["worker"], start_new_session=True, pass_fds=[lock])

## The queue
A launch joins its job's queue when it first decides to wait. Waiters start in the order of their numbers, each within about a second of the job coming free.

- A newcomer that finds the job free, but an earlier launch waiting, follows `--if-busy`. Its explanation says "#3 is ahead of it in the queue".
- A waiter may skip, replace or reach its `--max-wait` from any place. One that begins a replacement leaves the queue and goes first. A full queue doesn't stop a replacement either.
- A waiter whose guard is suspended, as by Ctrl-Z, is passed over until it resumes. It keeps its place.

`--max-queue N` gives a launch a limit, which it goes by once, as it's about to join. The default is no limit. If N or more others are waiting, suspended or not, `--if-full` says what happens:

- `give-up`, the default, abandons the launch with "the queue is full".
- `displace` removes the earliest waiters that were themselves given `--if-full displace`, just enough to leave N − 1, and joins at the back. Each of those is abandoned with "gave its place to #9", and exits with 75. If there aren't enough of them, or the launch has `--max-wait 0s`, it removes none and gives up.

This line launches a sync each minute, and keeps only the newest launch waiting:

    * * * * * jobguard run sync --if-busy wait --max-queue 1 --if-full displace -- ./sync

`jobguard status NAME` says what's in the way, or "idle", and then lists the waiters with their guards' pids:

    #4 is waiting: pid 812 has waited for 2m 5s (suspended)
    #5 is waiting: pid 840 has waited for 1m 5s

## Trying again
`--retries N` starts the job again if it exits with a code other than 0, up to N more times. No other launch starts its job between two tries, so a batch that's waiting can't load before this one's next try:

    */10 * * * * jobguard run load --if-busy wait --retries 2 -- ./load-batch

- Each try is a fresh run under the same launch number, with a new, empty progress file. Its silence and run time count from its own start.
- Each gets the same command and descriptors. Input that one try has read isn't given again, and a pipe that the job closes stays open while another try could follow.
- The next try starts at once, unless the failed one has left processes behind. Two runs never overlap, so it then waits for those to go, for up to `--max-wait`. Its entry meanwhile says "exited with 7, and waited to try again".
- With `--if-leftover replace`, the launch replaces those processes itself once they're too silent, with its `--grace`, and then tries again. Its entry says "replaced its leftovers". What the last try leaves is left alone.
- There's no further try once the job is killed by a signal, the guard is sent a signal that it passes on, the guard dies, or another launch replaces the run or its leftovers.
- The launch has one entry in the history. For each try that another follows, that entry and standard error say "try 1 of 3 exited with 7". In `--json`, `started` is the first try's and `ending` is the last's.

## History and exit codes
`jobguard history NAME` lists each launch as run, skipped or abandoned, with its reasons. `--last N` shortens it, and `--json` prints a line for each launch that's over. All of a job's files are in ~/.local/state/jobguard/NAME, or under `--dir DIR`, which has to be on a local disk. If that folder isn't empty and no guard has used it, each command says that it "isn't a job's folder", changes nothing, and exits with 125. Your own files may stay in a job's folder, under names that the guard doesn't use.

`run` exits with the code of the job's last try, or 128 plus the signal that killed it. The guard has these codes of its own:

| Code | Means |
|-|-|
| 75 | The launch was skipped, gave up or was displaced. |
| 127 or 126 | The command is missing, or can't be run. |
| 125 | The guard failed, which it may do even after the job has succeeded. |
| 2 | The command line is wrong. |

## What's proved, and what's only tested
What's proved holds for every input, but the proofs cover only what a guard decides from what it has read. Reading the list of processes, the clocks and the job's files, and saving those files, are only tested. So the exceptions under "Limits" apply to the promises below. The proofs also assume that the code which picks out a run's processes finishes without crashing.

**Two runs never overlap.** It's proved that a job starts only after a search has found none of the last run's processes, and only once the new run has been saved for later launches to find. Of the processes that Linux lists, the search misses none that belongs to the run and is no older than its job. The lock itself, and listing processes while they come and go, are only tested.

**A run that reports is left alone.** It's proved that a run is told to stop only if you asked for that, and a last check found it silent for longer than it's allowed. Silence counts from the newest report that was found. Setting the date or suspending the machine can't lengthen it, unless the date goes back before a report and forward after it, or file times are out by more than 10 ms. A run that's paused for that check is told to go on afterward, even if it's spared or the guard meets an error. Finding the reports is only tested. So are the pause itself, the grace period, and the order and number of signals.

**Replacing a run harms no bystander.** It's proved that signals go only to processes that show a sign of being the run's. Each is the job, holds its lock, is in its session, was found earlier in the replacement, or descends from one of those. That no stranger can show such a sign depends on how Linux reuses process IDs, and is only tested.

**A launch that's told to wait does.** It's proved that, given what was found about the earlier run, a launch from outside that run decides to wait just when the table under "Policy" says so. A waiter is never skipped because of an earlier waiter, or because of a run in which no process was found, unless that run is being replaced. Finding out what the earlier run is doing is only tested, and so is the waiting itself.

**The queue keeps its order and its limit.** It's proved that a launch starts ahead of an earlier one in the queue only if it saw that one suspended, has replaced a run, or is trying again. A launch with `--max-queue N` never makes the queue longer than N by joining it. It displaces others only if you asked for that, and then just enough of those that are listed as giving way, earliest first. Those never start the job. Launches that arrive together, dropping a killed waiter, and how soon the next one starts are only tested.

**Tries keep to their limit, and stay together.** It's proved that `--retries N` starts the job N + 1 times at the most, and never again after a success, a job killed by a signal, or a signal that the guard noticed while the job ran. No try follows once another launch has started the job or begun to replace the run. While the saved state says that a try may follow, other launches find the job busy, until that launch ends or is replaced, or its job is seen to have succeeded or been killed. That the state keeps saying so until the next try, and that this try does start, are only tested.

**Each launch appears once in the history.** It's proved that a launch gets one number before it starts its job, and that ending it neither loses nor repeats its entry. The entry says "run" just when the launch was noted as started, and takes only an ending that comes with its own number and time of arrival. Writing and printing the history are only tested, as is coping with files that were removed, restored or edited.

**A crash leaves no job locked.** It's proved that a process that has exited never counts as part of a run. A run with no process left keeps the job from starting only while its launch, or one that's replacing it, is listed as unfinished. Noticing that a guard has died is only tested.

**A job's reports make no command fail.** It's proved that checking or renewing the progress file fails only if the system refuses to describe, move or make that file, or to find its folder. It never fails because the contents can't be read. That a job can't cause such a refusal, and what gets quoted, are only tested.

**Your descriptors and files are left alone.** It's proved that the lock never takes the number of a descriptor that was found open, and that a guard gets to work on a job's state only if its folder has passed a check. Finding and passing on the descriptors are only tested. So are that check, that nothing is changed before it, and that your own files stay in a job's folder.

The tests use real processes, plain models of the rules, and a simulated machine with crashes, power cuts and failing disks. Each full run tries about 7% of the faults that it could simulate. To check everything, run `stet prove --thorough` and then `stet test --thorough --scripts`. Some of the scripts need python3.

## Limits

### The job's files
- Don't remove a job's folder during a run. That loses the launch, and lets the next one overlap it. A guard whose job has started then says "no longer on record", makes no further try, and exits with its job's code. If you only empty the folder, the job's next report may leave a `progress` there that you have to remove too.
- Removing the file `guards` during a run loses that launch's retries and its ending. The file is often empty and old, so keep cleaners of such files away from the job's folder.
- Putting back an older state.json can rewrite or lose entries of the history. Make that copy and put it back only while no launch is running or waiting, and save history.jsonl first.
- A remark added to history.jsonl can be erased, or cut an entry short. Keep your remarks in another file.
- A launch in a copy of a job's folder, made during a run, can replace the original's run. Copy the folder only while `status` says "idle".
- A guard that can't write at the end, as on a full disk, exits with 125 though its job succeeded, and the history says that the guard died. Check the job's own results before you repeat a launch that gave 125.
- A guard that's killed before its first write, or can't write at all, leaves no entry. It runs nothing.
- A folder of yours is taken for a job's if it has an empty file named `guards`, as a guard's first file is. In a job's folder, each run removes whatever is named `progress`.
- Let running guards finish before you upgrade. One from before the queue has no place in it, and can't read the state while a newer launch is waiting. One from before `--retries` can't read it while the latest run has tries left. One from before nested reports were counted can't read this version's state at all. Each then exits with 125, and its job's exit code is lost.

### Reports
- A write through a memory mapping may not change a file's times, so it's the mapping that protects a run, and only while it lasts. Such writes may still be missed once the file has been unmapped or made read-only, or its writer has exited, so touch the file before that. So may writes by a process that's outside the run, is another user's or has lost its first thread. Writes of any kind to a progress file that has been removed or renamed are missed.
- A line may be quoted in part if the job's write of it is still under way.
- If a guard finds the progress file removed, it makes an empty one. A job's `mkdir` or plain `ln` of that name may then fail.
- Reports under another `--dir`, or from another user's guard, can't be seen. Once such a job has run inside a run, that run is never silent, whatever is launched later, unless a guard between them dies and its job's files are then removed. The inner guard says so by making the file `$JOBGUARD_HIDDEN`, as does one that a daemon of the run starts with that variable.
- If such a guard has lost that variable or can't make that file, as under sudo or `env -i`, its job is noticed only if a launch or `status` looks while it's running. Otherwise its reports count for nothing, so have the outer job report when it returns. If the outer run is replaced with such a job unnoticed inside it, that job gets SIGTERM twice. So does any job under a program that passes SIGTERM on, as `timeout` does.

### Leftovers and daemons
- A worker that has its own session and no lock counts as a daemon once its parent has gone, so the next run may overlap it. Hand it the lock.
- A daemon under two guards keeps the outer lock, and so stays part of the outer run, unless it closes that too. The two are usually 7 and 8, so write `setsid daemon 7>&- 8>&- &`.
- A leftover in its own session that has moved the lock's offset, or lost its main thread, is "an unknown process", and can't be replaced. Kill it by hand if it hangs, and don't have a job read, write or seek on the lock.
- Another launch that replaces a failed try's leftovers costs the failed launch its retries. If those matter, leave `--if-leftover replace` off the launches that may come meanwhile.
- If a run's session ID goes to a stranger whose first process then exits, the rest of that session keeps the job from starting until it has gone. It's never signaled.

### Signals and descriptors
- Ctrl-C doesn't stop a bash script that calls the guard, which goes on to its next line. Write `|| exit` after the call.
- The job doesn't inherit ignored signals, such as the SIGHUP that `nohup` ignores. Ignore them inside the job, as in `jobguard run nightly -- nohup ./report`.
- The history doesn't say why no try followed a signal between tries. If a launch failed with tries to spare and gives no reason, look in your scheduler's log for a signal to its guard.
- If a guard is killed in the moment for which it has paused a silent run, that run stays paused until it's replaced or sent SIGCONT.
- If the caller has a descriptor open below the lock's, the guard needs /bin/sh. If at most one of 3 to 9 is free as well, it needs /bin/bash. Without that shell, the launch is abandoned.

### Suspended guards
- Time for which a guard was suspended after its job ended counts as run time. Later runs are then called slow, or by default stuck, too late. Resume a guard before its job ends, or give `--silence`.
- Guards use a job's files one at a time, each for a moment. One that's suspended in that moment holds up the others until it resumes or dies, whatever their `--max-wait`.
- A guard that's suspended when a try fails keeps other launches out until it resumes or dies, if it has tries left. So does one whose job succeeded, where /proc doesn't show that: before Linux 5.16, or if the job became another user's. So does one that's suspended while it replaces a run.
- A waiter is passed over only if /proc shows its guard as stopped by a signal. A suspension can't be seen if the guard is in another PID namespace or is hidden by `hidepid`, or if it's held by a debugger or a frozen cgroup. Later launches then stay behind it until it resumes, dies or is displaced. The pid in `status` is the one that the guard has in its own namespace.
