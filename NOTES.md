# Notes

## Open questions about the spec
- **What if stopping every job that may be stopped still wouldn't meet the budget?** No set frees
  enough, so the guard stops nothing, records that, and keeps watching. Stopping them all would
  leave the machine more room, but would throw away their work and still miss the budget.
- **What is "private memory"?** Here it's a job's anonymous memory in RAM. A page that its forked
  workers share counts once, where counting only each process's own pages would miss it altogether.
  Mapped files, shared memory, reserved huge pages and swap don't count.
- **How does importance weigh against work?** They're multiplied, so an hour at importance 3 is
  worth three hours at importance 1.
- **How much work followed a save that the guard didn't see?** Linux keeps no history of processor
  time, so the guard assumes that the job worked at an even pace, and marks the figure as estimated.

## Rules that must always hold
1. A protected job is never chosen or signaled.
2. No job is stopped if the other victims already free enough, and none while the jobs fit.
3. The victims free enough, and waste the least work of any set that does.
4. No more victims are chosen until the last ones have exited and the jobs are measured again.
5. Identical readings give the same choice.
6. Only a victim's own processes are signaled, and never a stranger that has taken over a pid.
7. Every stop is on record, with the alternatives that were rejected.

## Other rules
- Of sets that waste the same work, the one with fewest victims is chosen.
- A budget needs a unit. K, M and G are powers of 1,024, and jobs that exactly fill it fit.
- A process stays in its job after its parent exits. One that's orphaned before the guard has seen
  it, as a daemon is, belongs to no job, so list it by its own pid.
- The guard refuses a list in which one job is part of another, the guard is part of a job, or a
  process started more than 2 seconds after the list was saved. A job that isn't running is skipped
  with a warning.
- A job with a process that the guard may not signal counts against the budget, but isn't chosen.
- Where Linux hides a process's share of forked pages, as it does from other users, each of those
  pages counts in full. Run the guard as root to measure everyone's jobs exactly.
- A checkpoint counts as no save if it's missing, can't be examined, is older than its job, or is
  dated in the future when the guard starts. A relative path starts at the guard's working folder.
- The work between a save and the measurement before it counts as unsaved.
- The guard waits as long as it takes for a victim to exit, but not for a process that Linux refuses
  to signal.
- If the record can't be written after the start, the event goes to standard error and the stop goes
  ahead. If /proc can't be read, the guard warns and keeps trying.
- Only one guard can use a records folder at a time. Guards with different folders don't know of
  each other.
- A signal ends the guard at once, so a victim in its grace period then gets no SIGKILL.
