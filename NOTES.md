# Notes

## Open questions about the spec
- **Should a guard that runs as root tell apart the pages that a job shares inside and outside
  itself?** Linux shows that to root, but only in /proc/PID/pagemap and /proc/kpagecount, which Stet
  doesn't let a program open. It would take a helper in another language. So root, like any other
  user, gets the pages that each process holds alone.
- **May the search settle for a dearer set when there are more than 15 jobs?** Rule 3 has no
  exception, but an exact search can take unbounded time and memory on a machine that's already
  short. Today its work is bounded, and a choice that may break the rule is marked as not exact.
- **Is one low reading acceptable while a job's workers come and go?** Rule 9 has no such exception,
  but Linux can't show several processes at one instant unless the job is frozen. Today the job
  isn't frozen, and that reading may be low within the limit that README.md gives.
- **Should a helper in another language ask Linux which processes use the same memory?** kcmp(2)
  would say. Today the guard guesses, which breaks rule 8 for a bare `clone(CLONE_VM)` in a forked
  process, and rule 9 for a fork that looks just like its parent, as after `mlockall`.
- **Should a job be a control group?** Today a process that's orphaned between two looks escapes both
  the budget and the stop, even one that a victim forks at SIGTERM. A control group would hold it,
  but each job would have to be started in one.
- **Is a checkpoint a save if it gets a future date while the guard is watching?** Today it is,
  which suits a file server whose clock is ahead. But an old file with a wrong date that's copied
  into place then makes its job look free to stop, though `plan` says "no save". The alternative is
  never to count such a date, or only within some limit.

## Rules that must always hold
1. A protected job is never chosen or signaled.
2. No job is stopped if the other victims already free enough, and none while the jobs fit.
3. The victims free enough, and waste the least work of any set that does.
4. No more victims are chosen until the last ones have exited and the jobs are measured again.
5. Identical readings give the same choice.
6. Only a victim's own processes are signaled, and never a stranger that has taken over a pid.
7. Every stop is on record, with the alternatives that were rejected.
8. Where Linux shows the guard a job's sharing, its reading is never more than its exit would give
   back.
9. Memory that a job shares only with its own workers counts, once. The exception is where those
   processes also share with the outside, and the guard can't tell which pages are which.

## Other rules
- If no set of jobs frees enough, the guard stops nothing, records that, and keeps watching.
- Work since a save that the guard didn't see is estimated as if the job worked at an even pace, and
  is marked as estimated.
- Of sets that waste the same work, the one with fewest victims is chosen.
- A budget needs a unit. K, M and G are powers of 1,024, and jobs that exactly fill it fit.
- A process stays in its job after its parent exits. One that's orphaned before the guard has seen
  it, as a daemon is, belongs to no job, so list it by its own pid. If another job adopts an
  orphan, it stays in its own job alone, unless the guard hadn't seen it: then it joins the adopter.
- The guard refuses a list in which one job is part of another, the guard is part of a job, or a
  process started more than 2 seconds after the list was saved. A job that isn't running is skipped
  with a warning.
- A job with a process that the guard may not signal counts against the budget, but isn't chosen.
- A checkpoint counts as no save if it's missing, can't be examined, is older than its job, or is
  found dated in the future when the guard starts. Its date may be 2 seconds out. A relative path
  starts at the guard's working folder.
- The work between a save and the measurement before it counts as unsaved.
- The guard waits as long as it takes for a victim to exit, but not for a process that Linux refuses
  to signal. A process has exited once all its threads have, even if a debugger keeps them as zombies.
- If the record can't be written after the start, the event goes to standard error and the stop goes
  ahead. If /proc can't be read, the guard warns and keeps trying.
- While nobody reads standard error, the guard carries on. It keeps about 1 MiB of messages, drops
  and counts the rest, and doesn't exit until they're written. A warning at the start can still
  block, and so can any message if standard error can't be opened as a stream.
- Only one guard can use a records folder at a time. Guards with different folders don't know of
  each other.
- A signal ends the guard at once, so a victim in its grace period then gets no SIGKILL.
