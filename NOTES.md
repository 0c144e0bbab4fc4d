# Notes

## Open questions
- **What does "abandoned" cover?** Here it's a launch that never started its job and wasn't turned away by policy: it gave up waiting, was interrupted or killed, or met an error. A launch that started its job is "run", even if it was then replaced or lost its guard.
- **Should a job run when its launch can't be recorded,** as on a full disk? Here it doesn't, since the history would miss it.
- **May a leftover child be replaced while it still reports progress?** Here it may not. It counts as part of its run, so the rule about progress protects it.

## Rules that must always hold
1. Two runs of a job never overlap, even after a guard is killed.
2. A run that has reported progress within its allowed silence is never replaced.
3. Every launch appears once in the history, as run, skipped or abandoned.
4. Replacing a run never signals a process that isn't part of it.
5. A crash never leaves a job locked: once a run's processes are gone, the next launch starts.
