# Cheapest Job to Lose

This is a memory guard for a shared Linux workstation. When such a machine runs short of memory, the kernel often kills the job that has been computing all week. Give this guard a list of jobs and a memory budget, and it acts first. When the jobs outgrow the budget, it stops the ones that free enough memory and waste the least unsaved work. It records each choice, along with the alternatives that it rejected.

## Try it

Run these lines in the project's folder. They build the guard, start two jobs that need about 500 MiB between them, and give them a budget of 400.

```sh
stet build -o cheapest
python3 -c 'import time; a = b"x" * (300 << 20); sum(range(10**8)); time.sleep(20)' & old=$!
python3 -c 'import time; a = b"x" * (200 << 20); time.sleep(20)' & new=$!
cat > jobs.json <<END
{"jobs": [
  {"name": "climate", "pid": $old, "importance": 3},
  {"name": "render", "pid": $new}
]}
END
sleep 5
./cheapest plan --jobs jobs.json --budget 400M
./cheapest watch --jobs jobs.json --budget 400M --records records
cat records/decisions.jsonl
```

`plan` measures the jobs once, and shows what it would stop, but signals nothing. It prints something like this:

```
JOB      PID   MEMORY     UNSAVED WORK     IMPORTANCE  COST
climate  5698  307.4 MiB  1.65s (no save)  3           4.95s
render   5699  207.4 MiB  0.14s (no save)  1           0.14s

The jobs hold 514.8 MiB, and the budget is 400.0 MiB.
Stop:     render (frees 207.4 MiB, costs 0.14s)
Rejected: climate (frees 307.4 MiB, costs 4.95s): it wastes more work
```

`watch` is the guard itself. It makes the same choice, and stops `render`. It exits when `climate` ends by itself, about 15 seconds later. The record then has three events: `started`, `chosen` and `stopped`.

## Guarding your own jobs

Write an entry in the list for each job. Only `name` and `pid` are required.

| Field | Meaning |
|-|-|
| `name` | It can be any name that no other job has. |
| `pid` | The job is this process and its descendants. |
| `importance` | It goes from 1, the default, to 1000. The cost of stopping a job is this times its processor time since its last save. |
| `protected` | If it's `true`, the job counts against the budget but is never stopped. |
| `checkpoint` | This file's modification time marks the job's last save. Touch it, or rename it into place, once a save is complete, since that's when the job becomes cheap to lose. |
| `save_signal` | It can be `"USR1"` or `"USR2"`, which asks the job to save before it's stopped. It needs a `checkpoint`, and doesn't affect the choice. |

Then run `watch` as in the example. It measures the jobs every second, until they've all ended. The jobs that it chooses to stop are its *victims*. They get SIGTERM, and then SIGKILL if they outlast a *grace* of 10 seconds. Once they've exited, it measures again.

| Option | Meaning |
|-|-|
| `--jobs FILE` | This is the list. Keep it outside the records folder, since the guard refuses a list that it could edit itself. |
| `--budget SIZE` | It needs a unit, as in `48G`. K, M and G are powers of 1,024, and jobs that exactly fill the budget fit. |
| `--records FOLDER` | The guard adds its events to decisions.jsonl there. |
| `--interval TIME` | It sets the pause between measurements, as in `250ms`. |
| `--grace TIME` | It sets how long a victim has to save and exit. |
| `--follow` | The guard takes up changes to the list, and runs until it gets a signal. Without this, it reads the list once. |

`plan` takes only the first two. Both commands exit with 2 if they can't start, and with 1 if they fail later.

Know these three things before you rely on it:
- **Not all memory counts.** A job is only charged for the private memory that stopping it would give back, and a forked job can read far too low. See [What counts as memory](#what-counts-as-memory).
- **A process can escape its job** if it's orphaned before the guard has seen it, as a daemon is. See [What counts as a job](#what-counts-as-a-job).
- **If the jobs that can't be stopped are over the budget by themselves, nothing is stopped,** however large the others grow. The guard records that, and keeps watching.

## What is proved, and what is only tested

Stet's compiler proves these rules, for whatever the guard has read from /proc:
- A protected job is never chosen.
- The victims free enough memory, and wouldn't without any one of them.
- For up to 15 jobs, no other choice wastes less work. With more, the guard says so if it may have missed a cheaper one.
- The same readings always give the same choice.
- A signal only goes to a victim's own processes, and `plan` sends none.
- Each choice is given to the record before any signal is sent.
- The guard doesn't choose again while it knows of a living process in a victim, unless it has spared that victim or given up on that process. It's only tested that it spares just those that the list has come to protect or has dropped, and gives up only where Linux refuses the signal.

The readings themselves are only tested, which means each job's memory, processor time and saves. So are the time limits, such as when SIGKILL comes, and that the guard keeps track of every listed job and notices each edit of the list. Some tests run on a simulated machine, and others on real processes. None uses a real file server or another user's processes.

[The proofs and tests in full](#the-proofs-and-tests-in-full) says just where each proof ends. To check them all, run `stet prove --thorough`, and then `stet test --thorough --scripts`.

The rest of this page has the details and the limits.

## What counts as a job

A job that isn't running is skipped with a warning. The guard refuses a list in which one job is part of another, the guard is part of a job, or a job's process started more than 2 seconds after the list was saved.

**A process that's orphaned before the guard has seen it escapes both the budget and the stop,** because a job isn't a control group. That goes for a daemon, and even for a process that a victim forks at SIGTERM: the victim is recorded as stopped, and its fork keeps the memory. List a daemon by its own pid. Otherwise have each parent wait for its children, or start the job under a process that adopts orphans and outlasts them (`PR_SET_CHILD_SUBREAPER`), and list that one. It has to ignore SIGTERM, so that it's still there to adopt them.

## What counts as memory

A job's private memory is the anonymous memory in RAM that only its own processes hold. Mapped files, shared memory, reserved huge pages and swap don't count.

- A page that's shared only among the job's own processes counts once.
- A page that it shares with any process outside it, listed or not, isn't in its reading and doesn't count against the budget. It counts once the job is its only holder, so a reading can jump when another process exits.

So if a launcher loads data and forks experiments, and you list the experiments, that data is under no budget. **To put it under the budget, list the launcher as one job,** which then includes its experiments.

Measuring a large pool can take many seconds, so the guard rechecks its readings before it chooses, in `plan` too. That's quick, unless Linux holds up even the listing of processes (see "When a file server stops answering"). A job that exited 2 seconds or more before the choice counts for nothing. One that had given memory back by then counts for no more than the anonymous memory that its processes still have in RAM, added up.

There are limits to what the guard can see:
- **A pool that gives memory back during a measurement can still count for too much,** up to all that it held before, and a job may be stopped for that. The recheck counts a shared page once for each process that holds it. So a pool of 8 GiB with 64 workers only reads lower there once it's down to about 126 MiB. The next measurement is right.
- If a job's forked processes share pages both inside and outside it, the guard can't tell which are which, even as root. It counts only the pages that each of them holds alone, so the reading may be far too low.
- Processes are read one at a time, and a job is never frozen for that. If a worker comes or goes meanwhile, the job still counts for all that any one of its processes holds, and what the others hold alone. That covers a pool's data. But that one reading can miss a new worker's own pages, and pages that only a few of the workers share. It can also miss part of the data, if the pool leaves Linux to reap its workers, or a whole process, if its main thread has ended and the others are being replaced.
- Where Linux hides a process's sharing, as it does from other users and before version 5.3, all its anonymous pages count in full. Run the guard as root to see everyone's.
- A hidden process outside the job can go unnoticed as a holder of its workers' pages, and then they count for the workers' part of them, or in full in a reading during which a worker comes, goes or spawns a program. So can a stranger whose pages KSM has merged with the job's, before Linux 6.6.
- Linux doesn't mark a child that uses its parent's own memory, as `vfork`'s does, so the guard goes by their having the same figures. A real fork has those too if its parent is a fork, and is then told apart by whether the parent is waiting for it. A fork that's still mistaken, as when it and its parent have both called `mlockall`, loses its own pages from the reading. The other mistake takes a bare `clone(CLONE_VM)` in a forked process, whose share can then count twice.
- Where addresses aren't randomized, as under `setarch -R`, the orphans of another run of the same program can hide nearly all of a pool's memory.
- Pages that a job has given back by `MADV_FREE` still count.
- Two jobs that share data may be stopped one after the other, since the data only counts once the first has gone.
- Pages that a process has written over a private mapping of a file count as anonymous. If it shares both written and unwritten pages of such mappings, and shares with the outside, some of its own may be missed.

## What counts as work

A job's work is the processor time of its processes, and of the children that they've waited for. Some can be missed:
- If no process in the job waits for a child, as in a pool that ignores SIGCHLD, it only counts for the work that the guard saw it do.
- If the guard couldn't tell that nobody would, as when a child is killed along with its parent, it may miss the work of brief children that end within one measurement of then.

If the guard didn't see a save, such as one from before it started, it estimates the work since then as if the job had kept an even pace, and marks it as estimated. That can be far too low, as for a job that idled until it saved. And a save during a long measurement may not count for that choice.

If the guard sees a checkpoint's date change to one in the future, that's a save, since a file server's clock may be ahead. So an old file with such a date makes its job look cheap to stop when it's moved into place. A date that's already in the future when the guard starts is no save, and `plan` always says so.

A `~` in a checkpoint's path isn't expanded, so such a checkpoint is always missing.

## The record

`watch` adds a line of JSON to decisions.jsonl for each event. Every line has a `time`, and one of these as its `event`:

- `started` is written when the guard starts.
- `chosen` is written before any signal. It has every job's reading, the `chosen` set and the `rejected` ones, with costs in weighted milliseconds. The rejected sets are the best ways to spare each of the ten costliest victims.
- `stopped` is written once the victims have exited. It says which had to be `killed`, and lists as `survivors` any that Linux refused to signal. With `--follow` it also has the `spared` victims, which are in neither of those. If any victim had a `save_signal` when it was chosen, it also has `saved`: the sorted names of those that were asked and then saved during the stop, even if they exited straight afterward.
- `cannot_fit` is written when the jobs that can't be stopped go over the budget by themselves, and isn't repeated while that lasts.
- `list_changed` is written before any choice under the new list. It has the sorted names of the entries, running or not, that were `added`, `removed`, or `changed` in importance, protection, checkpoint path or `save_signal`. A name with a new pid is both removed and added.
- `list_refused` gives the `reason` why a list was refused.

An event about the list in the last 2 seconds of a grace is written once that's over, so that it can't put off SIGKILL.

Only one guard can use a records folder at a time, and guards with different folders don't know of each other. A signal ends the guard at once, so a victim that's in its grace then gets no SIGKILL, and no `stopped` is written.

## Asking a victim to save

Some programs save when they get a signal, but die at once on SIGTERM. Name that signal in the entry:

```json
{"name": "train", "pid": 5700, "checkpoint": "train.saved", "save_signal": "USR1"}
```

When the job is chosen, the process in its entry gets that signal once, and its workers don't. If it's suspended, it's woken. Within a second of the guard's seeing a new save, all its processes get SIGTERM. Other victims don't wait for it.

If the listed process has exited before the request, or the signal fails, the job can't be asked. Its processes then get SIGTERM within a second, and SIGKILL as usual, and it's never in `saved`. If the listed process exits after the request, the guard still waits for a save, since the request may have been passed on.

- **The grace must be long enough for a save,** and for the exit after it. It runs from the start of the stop. If it ends with no save, the job gets SIGKILL without a SIGTERM, even in the middle of saving.
- **A checkpoint that's written in place looks saved too soon.** Its date changes at the first write, so SIGTERM cuts the save short, and may leave neither the old one nor the new. Write it under another name and rename it into place, or list a marker file that's touched afterward.
- **A checkpoint that's a folder looks saved at its first temporary file,** so renaming a file into it doesn't help. List a marker file instead.
- **The listed process has to handle the signal.** One that doesn't, such as a wrapper script, dies of it, and its workers then get SIGKILL when the grace ends.

A new save is a change in the checkpoint's date, to one that's no more than 2 seconds before the request. So a save goes unnoticed if a file server's clock is further behind than that. And the guard can't tell who saved, so give each job a checkpoint of its own. Nor can it tell why, so a routine save that ends just after the request is taken for the answer.

## Following the list

`watch --follow` reads the list again before each round and before each choice, whether it was rewritten, renamed into place or relinked. It needs a good list to start, but `{"jobs": []}` will do.

However long measuring takes, a good list that's saved 2 seconds or more before a choice is in force for that choice, unless it's silent, or a bad one has replaced it before it was read. A job that it adds may not count until the next round. Each change is recorded before the choice, so allow 3 seconds if every write to the record takes nearly 2, and the list never stops changing.

- **An entry whose name and pid both stay is the same job.** It takes its new importance and protection, and keeps its processes, orphans, work and saves. A new `save_signal` counts from the next choice. A changed checkpoint path is judged as at the start. If the job has ended or was skipped, it stays so, whoever has its pid now.
- **Any other entry is new,** and is checked as at the start. If it isn't running, it's skipped with a warning. So renaming a job forgets its orphans and seen saves. It's also measured afresh, so a large pool that's renamed more often than it can be measured never counts.
- **A job whose entry is gone** no longer counts.
- **A bad list is refused whole,** and the last good one stays in force. That's one that's missing, unreadable or invalid, a device or a file over 64 MiB. It's also one with a new entry that shares a process with another of its jobs, includes the guard, or started more than 2 seconds after the list was saved. The guard tries again every round, and reports a reason once while it lasts.

**To rescue a victim,** protect or drop it at least 2 seconds before its grace ends. It has had SIGTERM or its `save_signal`, but gets no more signals in that stop. The guard waits for it until the grace ends, stops the other victims as usual, and then measures again, so another job may go in its place. Nothing else is chosen until that stop is over, however the jobs grow. From the first SIGKILL, changes wait until the stop is over.

### Adding a job safely

Start the job first, and add it at once, under a name that the list doesn't have. Rename the new list into place, so that the guard never reads half of it, and take a lock if others edit it too:

```sh
./simulate & pid=$!
flock jobs.lock python3 - simulate-7 $pid <<'END'
import json, os, sys
listed = json.load(open("jobs.json"))
listed["jobs"].append({"name": sys.argv[1], "pid": int(sys.argv[2])})
with open("jobs.new", "w") as file: json.dump(listed, file)
os.rename("jobs.new", "jobs.json")
END
```

Then look for its `list_changed` in the record, and remove its entry when it ends.

### When a reused pid could be taken for a job

An entry is tied to a process when the guard first accepts it, and never again. So a stranger is only taken for a job if it has the pid by then, and started no more than 2 seconds after the list's modification time. That can happen if:
- The job had ended before it was listed, or its pid was reused within 2 seconds of the save.
- The entry had yet to be accepted when its job ended, and the list was then saved again. An entry waits while the list is refused or silent, and from a stop's first SIGKILL.
- An ended job's entry is renamed, or is dropped and later put back.
- The guard is restarted on a list that still has an ended job, and was saved after its pid was reused.
- The list's date is ahead of the guard's clock, as a file server's may be.

## When a file server stops answering

Once `watch` has recorded `started`, a silent checkpoint, list or records folder doesn't keep it from stopping jobs. However many are silent, each SIGTERM and SIGKILL comes at most 5 seconds late.

- A checkpoint that doesn't answer within a second counts as no save, and the guard warns once for each silence, naming the job. When it answers again it counts as before, and a save that was seen is still a seen one.
- A victim that's asked to save gets no SIGTERM while its checkpoint is silent, but SIGKILL comes as usual.
- A followed list that isn't read within a second leaves the last good one in force, with one warning for each silence and no event. A list of 10,000 entries takes about a quarter of that.
- An event that isn't written within 2 seconds goes to standard error, and the stop goes ahead. That line may also reach the file later. Until its write has ended, later events go straight to standard error, and after that to the file again.
- The guard leaves one call waiting on each silent path, and makes no other there until that one returns. So a silence costs a thread and an open file for each path, however long it lasts. Pointing a link elsewhere doesn't end the silence.
- **Enough silent checkpoints make the others count as silent too.** The guard examines only as many at once as its hard limit on open files (`ulimit -Hn`) leaves room for, after the files that are open at its start and 24 more for its own work, and always at least one. Under a limit of 1,024 that's about 990. While calls hold all those places, no other checkpoint is examined, even a local one. Any that isn't reached within a second counts as silent, with the usual warning, until it has had its turn. To avoid that, keep the limit some 50 above the number of checkpoints.

`plan` waits for as long as the server does, and so does `watch` until `started` has been written and synced. After that, these can still hold the guard up if they're on such a server:
- **Its standard error,** if that's sent to a file there, even one in the records folder. Send it to a local file, a pipe or a terminal.
- **Its own program,** which Linux may have to read again when memory is short. Run a local copy.
- **A victim's files.** If a victim is stuck on the server in a way that SIGKILL can't end, the guard waits for it to exit, and chooses no others meanwhile.
- **A program or a mapped file that a process is waiting for.** Linux may make a read of that process's files in /proc wait too. While it's starting a program, that goes for any process on the machine.

The guard's own exit can also wait, if Linux can't interrupt a call that it has left there.

## The proofs and tests in full

The proofs begin once /proc has been read and parsed, and end at the calls that send a signal or write a line. They don't rule out a panic, or a wait that never ends. And they only cover the jobs that the guard is keeping track of: it's only tested that it keeps track of every listed job, and keeps it up to date, until the job ends.

**The choice** is proved, for any readings:
- A protected job is never chosen.
- Victims are chosen exactly when the jobs are over budget and stopping some can mend that. They free enough, and wouldn't without any one of them.
- When the choice says `"is_exact": true`, no other set of jobs that may be stopped frees enough and wastes less. It always says so for up to 15 jobs.
- Each rejected set also frees just enough, has no protected job, and costs at least as much as the chosen one.
- The same readings give the same decision, in any order.

Beyond 15 jobs the search is usually exact too. But its work is bounded, so if many jobs cost nearly the same per byte it may settle for the best that it has found, and it says so. That mark is only about the chosen set, and doesn't say whether the search for a rejected one was cut short. It's only tested, against trying every subset, that a tie goes to the fewest victims, and that each rejected set is the best way to spare a victim.

**A round of `watch`** is proved:
- It skips measuring only when a quick ceiling on the jobs' memory fits the budget, or /proc can't be read. Otherwise each job gets one reading, with its own name, importance and protection.
- After measuring, it lists the processes again. The choice has a reading for each measured job that's left, and for no other. That's the lower of the one before and a ceiling that's read after the listing, and it goes by the list in force.
- That ceiling is never below the total of the readings, provided that no figure read for a process's share is above the `RssAnon` read for it. That proviso is only tested. A job that grows just after its ceiling is read is noticed a round later.
- It stops at most one set, which was chosen from that round's own measurement.
- It doesn't measure again while it knows of a living process in a victim, unless it has spared that victim or given up on that process.

It's only tested that the list, the listing and the ceilings are less than 2 seconds old at the choice, that `plan` makes the same recheck, and that a shortage is acted on while the list keeps changing. It's also only tested that the guard tells an exit from /proc rightly and never takes one for an error, that it only spares a victim which the list protects or drops, and that it only gives up on a process which Linux refuses to signal.

**Signals** are proved:
- `plan` sends none.
- One only goes to the pid and start time of a victim's listed process, or of a descendant of that, going by the listings of /proc that the guard has seen. Once a job has been found, it's never tied to a later owner of its pid.
- When a job is brought up to date with a listing, each child of a member joins, unless it's already taken by a job, even a dropped one. Each signal, other than a request to save, is tried on every living member.

It's only tested that a list older than its processes is refused, that no process is in two jobs, and that each victim gets SIGTERM and then SIGKILL as described above. That the job being signaled isn't protected is also checked on every call.

**Asking to save** is proved:
- A request only goes to a victim's listed process, and only as the signal that its entry named at the choice. Every other signal is SIGTERM, SIGCONT or SIGKILL.
- A stop begins by waiting for a save from each victim that has a `save_signal`, and from no other. No victim gets SIGTERM while the guard is waiting for its save.
- The guard sends out requests at most once in a stop. If it does, it tries every victim whose save it's waiting for, so long as the listed process is alive. It only goes on waiting for those that the request reached, and sends out SIGTERMs straight afterward.
- When it sends out SIGTERMs, it misses no victim that's due one, whoever else is still to save. It first does so before the stop waits for any checkpoint.

It's only tested that the requests are sent at all, that each victim gets just one, that the wait lasts until a new save is seen, that SIGTERM follows within a second, that SIGKILL is on time, and that `saved` has the right names.

**Taking up a later list** is proved:
- Every job that's measured or signaled has an entry in the list in force, and goes by that entry's importance and protection.
- A list that's refused changes nothing in the list in force, and adds no job. One that's accepted as a change replaces it whole.
- An entry whose name and pid stay never comes to stand for another process.
- A change makes no job a victim, and leaves none that it protects or drops as one. No list is taken up during a stop after its first SIGKILL.
- A change that a round takes up before its choice is given to the record before that choice.

It's only tested that each edit of the list is noticed, that the change is worked out rightly, which lists are refused, that a rescue is in time, and that refusals and changes during a stop are recorded.

**What the guard reads** is limited when it's built, and not as it runs. package.stet says `may read anything`, because the runtime's check against a list of places waits for any of them that's silent. In its place, the compiler checks that the whole program reaches files only through the seven functions that src/main.stet names, which calls each of them makes, and that no opt-out lets data choose a path. Two of them are for the record, and the runtime still keeps writes inside `--records`. The others are proved to read only inside /proc and the `--jobs` file, or else only to ask for the details of a file that they're given, such as its date. That those are the list and its checkpoints is only tested.

**The record** is proved:
- It's given each choice before any signal, with the victims, freed bytes and cost of the chosen and rejected sets. It's given the outcome once the stop is over.
- Each event that it's given after `started` is added to the file, or else queued for standard error. While nobody reads that, the queue keeps about 1 MiB and drops the rest, so an event can still be lost.

The guard only counts a line as added if it holds a receipt for that very line. The compiler checks that a receipt can't be copied, or made outside src/receipt.stet, whose one function is proved to make it only after the write.

It's only tested that `cannot_fit` is recorded, that the recorded readings are the measured ones, that `killed`, `survivors` and `spared` have the right names, and how the JSON is laid out.

**A stalled reader** of standard error doesn't hold up the rounds. The compiler checks that all their messages go to a queue. That writing them out doesn't block is only tested, on a full pipe and a paused terminal.

**A silent file server** doesn't hold up the rounds. The compiler checks that they touch files only through the functions that read /proc. The rest is only tested: the time limits, the warnings, and that reading the list, examining checkpoints and writing the record don't block them or use up their files. Those tests draw silences on a simulated disk, and hold the built guard's system calls. None uses a real server.

**Measuring** memory, processor time and saves is only tested, apart from a proof that no more work counts as saved than has been measured:
- Memory is compared with a model of pages, over generated histories of forks, and with workers that come and go between any two of the guard's reads.
- Processor time is compared with generated histories in which children are reaped early, late or never.
- For real victims, the recorded `freed_bytes` is within 64 KiB of what their exits give back. It may be lower where two victims share pages with each other, or a job shares both inside and outside itself.
- Real chains of forks, and real pools that keep replacing their workers, read at least the data that they hold, and don't count it twice.

The scripts in test/ use real processes, up to a thousand jobs. The case of a stranger that takes a job's pid is skipped unless Linux lets the test choose a pid, as it does for root. Other users' processes and KSM are only tested on a made-up /proc.

The two scripts in slow/ take about five minutes each, and are run by hand. One changes the jobs and the list while a real pool of 8,000 MiB is measured. The other makes 40,000 plans while processes with several threads keep exiting.
