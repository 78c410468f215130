# Notes

## Rules that must always hold
1. A job that the list in force protects, or no longer has, is never chosen or signaled.
2. No job is stopped while the jobs fit. The victims free enough, wouldn't without any one of them,
   and waste the least work of any set that does. That's judged at the choice: a later list only
   spares the victims that it protects or drops. The exception is that beyond 15 jobs the search may
   settle for a dearer set, so long as it says so.
3. No more victims are chosen until the last ones have exited and the jobs are measured again. The
   exception is a spared victim, which is only waited for until the grace ends.
4. Identical readings give the same choice.
5. Only a victim's own processes are signaled, and never a stranger that has taken over a pid. Nor
   does saving the list make an old entry, whose name and pid both stay, stand for another process.
6. Every stop is on record, in the file or else on standard error, with the alternatives that were
   rejected. The exception is that while nobody reads standard error, messages beyond about 1 MiB
   are dropped, and only counted.
7. Where Linux shows the guard a job's sharing, its reading is never more than its exit would give
   back. The exception is a bare `clone(CLONE_VM)` in a forked process, whose share can count twice.
8. Memory that a job shares only with its own workers counts, once. The exceptions are:
   - Those processes also share with the outside. Even for root, only the pages that each holds
     alone then count.
   - One reading may be low while workers come and go, within README.md's limit. Jobs are never
     frozen to be read.
   - A fork that looks just like its parent, as after `mlockall`, loses its own pages.
   - Where addresses aren't randomized, another run's orphans can hide nearly all of a pool's memory.
9. Once the guard has started, no silent checkpoint, list or records folder keeps it from stopping
   jobs that are over budget. Nor does a bad list, and no list takes effect in part.
10. Each accepted change to the list is on record before any choice that's made under it.
11. Waiting for a save never puts off a SIGKILL, or another victim's SIGTERM.
12. A job is asked to save at most once in a stop, and never if its entry named no signal at the
    choice. Only its listed process is asked.
13. No job is stopped on account of a job that had ended, or a list that had been replaced, 2 seconds
    before the choice, unless the new list is bad or silent. A job that had given memory back by
    then counts for no more than its processes' anonymous memory in RAM. The exception is that rule
    10 comes first, so if the record is slow and the list keeps changing, the list may be 3 seconds
    old.
14. A shortage that lasts is acted on, even while jobs keep coming and going and the list keeps
    changing. The exception is that a renamed job is measured afresh, so a large pool that's renamed
    more often than it can be measured never counts.

## Other rules
These are the ones that neither SPEC.md nor README.md gives.

Jobs and their readings:
- A process stays in its job after its parent exits. If another job adopts it, it doesn't join that
  one, unless the guard had never seen it. That holds even once its job is dropped, and then only a
  new entry takes it in.
- A job with a process that the guard may not signal counts against the budget, but isn't chosen.
- A job that ends or is dropped during a measurement is left out of the plan and the record. One
  that's added or renamed meanwhile is measured next, and counts in that round. If that takes a
  second or more, the list is read yet again. A job that it then adds waits for the next round, and
  a checkpoint path that it changes counts as no save until then.
- If /proc can't be read, the guard warns and keeps trying, and only refuses a list that has a new
  entry. A process or thread that exits is never an error, whether or not it's in a job.

The list:
- With `--follow`, entries are compared with the last good list alone, so one that's dropped and put
  back is new. Checkpoint paths are compared by their spelling, and not by where they lead.
- A refusal is reported again once its reason has changed, or a good list has come between. A
  silence doesn't end a reason.
- A list that's a pipe with no writer is silent.
- A `save_signal` of `null` is the same as none.

Checkpoints:
- A checkpoint counts as no save if it's missing, can't be examined or is older than its job. Its
  date may be 2 seconds out. A relative path starts at the guard's working folder.
- The work between a save and the measurement before it counts as unsaved. A save that's made while
  its checkpoint is silent is one that the guard didn't see. But if its date is in the future, it's
  a seen one, and all the work since the last answer counts as unsaved.

A stop:
- A victim's checkpoint is examined once more before it's asked to save, for at most 100 ms of the
  grace, and a new save has to differ from that date. If the checkpoint gave no answer then, the new
  date may be only 10 ms before the request.
- If a list changes the checkpoint path of a victim that isn't spared, its save is awaited there. If
  it takes the path away, the last one still counts for that stop. What a path first shows is never
  a new save.
- A victim that's asked to save gets SIGCONT after the request, and again after its SIGTERM.
- A victim stays spared for that stop, whatever later lists say. One that had already exited when
  the list protected or dropped it isn't spared.
- A victim can be in `saved` as well as in `killed` or `spared`. Before `stopped`, each checkpoint
  that has shown no new save is examined again, and counts as no save if it's silent.
- The guard waits as long as it takes for a victim to exit, but not for a process that Linux refuses
  to signal. A process has exited once all its threads have, even if a debugger keeps them as zombies.

Messages:
- If a write to the record fails after the start, the event goes to standard error and the stop goes
  ahead.
- The guard doesn't exit until the messages that it has kept are written. A warning at the start can
  block it while nobody reads standard error, and so can any message if that can't be opened as a
  stream.
