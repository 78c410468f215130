# Notes

## Rules that must always hold
1. A job that the list in force protects, or no longer has, is never chosen or signaled.
2. No job is stopped if the other victims already free enough, and none while the jobs fit. That's
   judged at the choice: a later list only spares the victims that it protects or drops.
3. The victims free enough, and waste the least work of any set that does. The exception is that
   beyond 15 jobs the search may settle for a dearer set, so long as it says so.
4. No more victims are chosen until the last ones have exited and the jobs are measured again. The
   exception is a spared victim, which is only waited for until the grace ends.
5. Identical readings give the same choice.
6. Only a victim's own processes are signaled, and never a stranger that has taken over a pid.
7. Every stop is on record, in the file or else on standard error, with the alternatives that were
   rejected. The exception is that while nobody reads standard error, messages beyond about 1 MiB
   are dropped, and only counted.
8. Where Linux shows the guard a job's sharing, its reading is never more than its exit would give
   back. The exception is a bare `clone(CLONE_VM)` in a forked process, whose share can count twice.
9. Memory that a job shares only with its own workers counts, once. The exceptions are:
   - Those processes also share with the outside. Even for root, only the pages that each holds
     alone then count.
   - One reading may be low while workers come and go, within README.md's limit. Jobs are never
     frozen to be read.
   - A fork that looks just like its parent, as after `mlockall`, loses its own pages.
   - Where addresses aren't randomized, another run's orphans can hide nearly all of a pool's memory.
10. Once the guard has started, no checkpoint or records folder that stops answering keeps it from
    stopping jobs that are over budget.
11. Saving the list never makes an old entry, one whose name and pid both stay, stand for another
    process.
12. No bad or silent list stops the guarding, or takes effect in part.
13. Each accepted change to the list is on record before any choice that's made under it.
14. Waiting for a save never puts off a SIGKILL, or another victim's SIGTERM.
15. A job is asked to save at most once in a stop, and never if its entry named no signal at the
    choice. Only its listed process is asked.
16. No job is stopped on account of a job that had ended, or a list that had been replaced, 2 seconds
    before the choice, unless the new list is bad or silent. A job that had given memory back by
    then counts for no more than its processes' anonymous memory in RAM. The exception is that rule 13
    comes first, so if the record is slow and the list keeps changing, the list may be 3 seconds old.
17. A shortage that lasts is acted on, even while jobs keep coming and going and the list keeps
    changing. The exception is that a renamed job is measured afresh, so a large pool that's renamed
    more often than it can be measured never counts.

## Other rules
- If no set of jobs frees enough, the guard stops nothing, records that, and keeps watching.
- Work since a save that the guard didn't see is estimated as if the job worked at an even pace, and
  is marked as estimated.
- Of sets that waste the same work, the one with fewest victims is chosen.
- A job that ends or is dropped while the jobs are being measured is left out of the plan and the
  record. One that's added or renamed meanwhile is measured next, and counts in that round.
- If that takes a second or more, the list is read yet again. A job that it then adds waits for the
  next round, and a checkpoint path that it changes counts as no save until then.
- A budget needs a unit. K, M and G are powers of 1,024, and jobs that exactly fill it fit.
- A job isn't a control group. A process stays in its job after its parent exits, but one that's
  orphaned before the guard has seen it escapes both the budget and the stop. If another job adopts
  an orphan, it stays in its own job alone, unless the guard hadn't seen it: then it joins the
  adopter.
- The guard refuses a list in which one job is part of another, the guard is part of a job, or a
  process started more than 2 seconds after the list was saved. A job that isn't running is skipped
  with a warning.
- With `--follow`, entries are compared with the last good list alone. One that's dropped and put
  back is new. Checkpoint paths are compared by their spelling, and not by where they lead.
- A dropped job's processes don't join a job that has adopted them. Only a new entry takes them in.
- A refusal is reported again once its reason has changed, or a good list has come between. A
  silence doesn't end a reason. While /proc can't be read, only a list with a new entry is refused.
- A list that's read again is unreadable if it's a device or over 64 MiB, since reading it could run
  the guard out of memory. A pipe with no writer is silent.
- A victim stays spared for that stop, whatever later lists say. One that had already exited when
  the list protected or dropped it isn't spared.
- A job with a process that the guard may not signal counts against the budget, but isn't chosen.
- A checkpoint counts as no save if it's missing, can't be examined, is older than its job, or is
  dated in the future when the guard first examines it. Its date may be 2 seconds out. A relative
  path starts at the guard's working folder.
- A checkpoint whose date the guard sees change to one in the future is a save, since a file
  server's clock may be ahead.
- The work between a save and the measurement before it counts as unsaved.
- A save that's made while its checkpoint is silent is one that the guard didn't see. But if its date
  is in the future, it's a seen one, and all the work since the last answer counts as unsaved.
- A victim's checkpoint is examined once more before it's asked to save, for at most 100 ms of the
  grace. A new save is a change from that date, to one that's at most 2 seconds before the request.
  If the checkpoint gave no answer then, the new date may be only 10 ms before the request.
- If a list changes a victim's checkpoint path, its save is awaited there. If it takes the path
  away, the last one still counts for that stop. What a path first shows is never a new save.
- A victim that's asked to save gets SIGCONT after the request, and again after its SIGTERM.
- A victim can be in `saved` as well as in `killed` or `spared`. Before `stopped`, each checkpoint
  that has shown no new save gets a last look, and counts as no save if it's silent.
- A `save_signal` of `null` is the same as none.
- The guard waits as long as it takes for a victim to exit, but not for a process that Linux refuses
  to signal. A process has exited once all its threads have, even if a debugger keeps them as zombies.
- If the record can't be written after the start, the event goes to standard error and the stop goes
  ahead. If /proc can't be read, the guard warns and keeps trying. A process or thread that exits is
  never an error, whether or not it's in a job.
- While nobody reads standard error, the guard carries on. It keeps about 1 MiB of messages, drops
  and counts the rest, and doesn't exit until they're written. A warning at the start can still
  block, and so can any message if standard error can't be opened as a stream.
- Only one guard can use a records folder at a time. Guards with different folders don't know of
  each other.
- A signal ends the guard at once, so a victim in its grace period then gets no SIGKILL.
