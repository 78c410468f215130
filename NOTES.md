# Notes

## Open questions about the spec
- **What if stopping every job that may be stopped still wouldn't meet the budget?** No set frees
  enough, so the guard stops nothing, records that, and keeps watching. Stopping them all would
  leave the machine more room, but would throw away their work and still miss the budget.
- **What is "private memory"?** Here it's a job's anonymous memory in RAM. A page that its forked
  workers share counts once, where counting only each process's own pages would miss it altogether.
  Mapped files, shared memory, reserved huge pages and swap don't count.
- **How does importance weigh against work?** They're multiplied, so an hour at importance 3 is
  worth three hours at importance 1.
- **How much work followed a save that the guard didn't see?** Linux keeps no history of processor
  time, so the guard assumes that the job worked at an even pace, and marks the figure as estimated.

## Rules that must always hold
1. A protected job is never chosen or signaled.
2. No job is stopped if the other victims already free enough, and none while the jobs fit.
3. The victims free enough, and waste the least work of any set that does.
4. No more victims are chosen until the last ones have exited and the jobs are measured again.
5. Identical readings give the same choice.
6. Only a victim's own processes are signaled, and never a stranger that has taken over a pid.
7. Every stop is on record, with the alternatives that were rejected.
