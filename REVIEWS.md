# Reviews

## 2027-01-07, at 715c342

Tried on the built guard, as root, with real processes:
- **Saves:** by a new link, in a new folder, by a forked saver, with no grace, across a restart, and while the list protected, dropped or changed the victim. 25 stops in a row under a list of 6,000 entries, where SIGTERM came at most 0.22 s after a save.
- **Input:** misspelled, repeated and mistyped fields, odd names, paths, dates and budgets, and broken or piped lists.
- **The record:** cut short, removed and relinked, and a standard error that's shared, closed or stalled.
- **Load:** 4,000 jobs with checkpoints, 1,000 on a busy machine, a single processor, 60,000 mappings, pools that keep replacing their workers, and four minutes of rounds at `--interval 1ms`.

Other users' processes and a real file server weren't tried. One bug turned up, and it's minor.

### Bug: an unrelated process that exits can keep the guard from starting

The input is a good list, while processes with several threads are exiting anywhere on the machine:

    for _ in 1 2 3; do python3 -c '
    import os, threading, time
    end = time.time() + 90
    while time.time() < end:
        if os.fork() == 0:
            for _ in range(4): threading.Thread(target=time.sleep, args=(1,)).start()
            os._exit(0)
        os.wait()' & done
    sleep 90 & echo "{\"jobs\": [{\"name\": \"idle\", \"pid\": $!}]}" > jobs.json
    for _ in $(seq 20000); do ./cheapest plan --jobs jobs.json --budget 1G > /dev/null || echo $?; done

**The right answer** is a plan and exit code 0 every time. The list is good and /proc can be read. Processes come and go on any shared workstation, and these aren't in any job.

**What it did:** 8 of the 20,000 runs printed `cheapest: "/proc/PID/task": the system reported an error` and exited with 2. The same message came up in other places too:
- `watch` exited with 2 in 8 of 12,941 starts, so nothing was guarded.
- With `--follow`, good lists were recorded as `list_refused`, with that as the reason. README.md only has bad lists refused.
- A running `watch` skipped a round now and then, with "can't measure the jobs", and carried on.
- `plan` exited with 1 in 2 of 5,281 runs where the exiting processes were the job's own workers.

### For the owner to decide

These aren't counted as bugs, since README.md or NOTES.md allows them or doesn't rule them out. Each was seen, and could hurt a user.

Work that's lost:
1. **A save is cut short, and the job is still listed in `saved`.**
   - A checkpoint that was written in place was left half written, with the old save gone.
   - A checkpoint that's a folder looked saved as soon as a temporary file was made in it. So renaming into place doesn't help there, and README.md doesn't warn of it.
   - Of two victims with one checkpoint, the slower got SIGTERM in the middle of its save.
   - A routine save that was written just before the request, and renamed just after, was taken for the answer.
2. **A `save_signal` can lose work that SIGTERM would have saved.** A worker that saves on SIGTERM got only SIGKILL, both when the listed wrapper script died of SIGUSR1 and when the listed process had exited earlier. The second is NOTES.md's open question.
3. **The dearer job is stopped.** A job that idled for 20 s, saved, and then worked for 3 s was estimated at 0.4 s, and chosen over one with 1.1 s. Each start of the guard makes such estimates. And an old file with tomorrow's date, moved into place, made 3 s of unsaved work cost nothing.
4. **A real save goes unnoticed, so the job gets SIGKILL and isn't in `saved`.** None of these gave a warning that the save had been passed over:
   - The checkpoint's date was 3 s behind the clock. If the checkpoint didn't answer at the request, 1 s was enough, though README.md allows 2.
   - The job saved under a new name, and the list was then pointed there.
   - The path was `~/ck`. A `~` isn't expanded, so that checkpoint is always missing.

Memory that isn't guarded:

5. **A forked job with a worker of its own reads as almost nothing.** An unlisted launcher forked the job, which then loaded 400 MiB and forked one worker, as a training job with a data loader does. It read 1.2 MiB, and `plan --budget 100M` said "Nothing has to stop", with no warning. A job with 400 MiB in an anonymous shared mapping read 7.4 MiB.
6. **A victim that forks at SIGTERM** was recorded as stopped, while its fork kept 157 MiB.
7. **Protected jobs that are just over the budget turn the guard off.** With 107 MiB protected and a budget of 100M, an unprotected job of 407 MiB wasn't chosen.

The record:

8. **A stop can be on no record at all.** With 1,000 jobs, the records folder removed and standard error unread, ten stops left six `chosen` and five `stopped` events, and a count of dropped messages. NOTES.md allows the dropping, but its rule 7 has no exception for it.

## 2027-01-07, second review, at cd013f4

This one looked where the first didn't, on the built guard with real processes:
- **Work:** random trees of forks, `xargs`, a pool that replaces its workers, `timeout` and `strace -f`, at three intervals. Each reading was within 80 ms of Linux's total.
- **Memory:** huge pages that a fork overwrites, forks of small C programs, freed pages, hidden sharing, addresses that aren't randomized, and a pool of 8 GiB with 64 workers.
- **Changes while the jobs are being measured:** an exit, a save and a new protection.
- **Silences:** up to 1,500 checkpoints at once, also with a silent list and record.
- **The guard's surroundings:** `nohup`, a closed terminal, a full standard error, limits on file size and open files, missing system calls, refused signals, being suspended, a second guard, and huge or odd times.

Other users' processes, KSM and a real file server weren't tried. Nor was the promise of "at most 5 seconds late" settled for 900 or more silences, since the stand-in server then slows the guard itself. Three bugs turned up, worst first.

### Bug 1: a job is stopped although the jobs have fitted for seconds

The input is a job that ends while a large pool is being measured. This needs 9 GiB:

    python3 -c 'import os, time; d = b"x" * (8000 << 20); all(os.fork() for _ in range(64)); time.sleep(40)' & pool=$!
    python3 -c 'import time; d = b"x" * (500 << 20); sum(range(10**8)); time.sleep(40)' & a=$!
    python3 -c 'import time; d = b"x" * (500 << 20); time.sleep(60)' & b=$!
    echo "{\"jobs\": [{\"name\": \"a\", \"pid\": $a}, {\"name\": \"b\", \"pid\": $b},
      {\"name\": \"pool\", \"pid\": $pool, \"protected\": true}]}" > jobs.json
    sleep 25; (sleep 1; kill $a) &
    ./cheapest watch --jobs jobs.json --budget 8800M --records records

**The right answer** is to stop nothing. Once `a` has gone, the jobs hold 8.4 GiB of a budget of 8.6. NOTES.md's rule 2 says that no job is stopped while the jobs fit, "judged at the choice".

**What it did:** 4 seconds after `a` had exited, it chose and stopped `b`. The record has `a` as still holding 507 MiB, and as the rejected alternative.

It also happened to jobs that were **never over the budget**. There `a` exited, and only then did the next job, listed after the pool, load its 500 MiB. The guard added both up, and stopped the new job 5 seconds later.

The window isn't rare with such a pool. A measurement took over 5 seconds and was made in every round, even with a budget of 20G, where the guard used 17 s of processor time in 20 s.

### Bug 2: enough silent checkpoints turn the guard off

The input is 1,100 jobs, each with a checkpoint in one folder, and a guard under `ulimit -n 1024`. The folder then stops answering, and another job grows to 600 MiB against a budget of 400M. To see it, take 437 out of `BY_FOLDER_AND_PATH` in a copy of test/file_server.py, so that a checkpoint can be opened but its details never come. 100 jobs under `ulimit -n 64` do the same.

**The right answer** is to stop that job. README.md says "However many are silent, each SIGTERM and SIGKILL comes at most 5 seconds late", and NOTES.md's rule 10 has no exception. The only cost that README.md gives for a silence is a thread.

**What it did:** it printed `can't measure the jobs, and will keep trying: "/proc": too many files are open`, and stopped nothing for as long as the silence lasted, which was a minute. The record had only `started`. The job was stopped once the folder answered again. With 900 checkpoints, or a hard limit of 20,000, it was stopped during the silence.

### Bug 3: where addresses aren't randomized, a stranger's orphans hide a job's memory

The input is two separate runs of one program under `setarch -R`. Only the second is listed, and the first is killed, which leaves its workers behind:

    job='import os, time; d = b"x" * (400 << 20); all(os.fork() for _ in range(3)); time.sleep(20)'
    setarch -R python3 -c "$job" & first=$!
    setarch -R python3 -c "$job" & echo "{\"jobs\": [{\"name\": \"second\", \"pid\": $!}]}" > jobs.json
    sleep 5; ./cheapest plan --jobs jobs.json --budget 100M
    kill $first; sleep 1; ./cheapest plan --jobs jobs.json --budget 100M

**The right answer** is 409 MiB and "Stop: second" both times, as it is without `setarch -R`. The two runs share no anonymous page. By NOTES.md's rule 9, memory that a job shares only with its own workers counts, and none of its exceptions or README.md's limits applies.

**What it did:** the first plan was right. The second read 2.9 MiB and said "Nothing has to stop", with no warning.

### For the owner to decide

These aren't counted as bugs, since README.md or NOTES.md allows them or doesn't rule them out. Each was seen, and could hurt a user. The numbers go on from the first review's.

9. **A job that was protected 5 seconds earlier is stopped.** With `--follow` and bug 1's pool, the list was saved early in a measurement. The job was then chosen, died of SIGTERM, and wasn't in `spared`. README.md doesn't say that a round can take that long.
10. **A save that came 5 seconds before the choice doesn't count.** With the same pool, a job with 1.4 s of unsaved work was stopped in place of one that had just saved.
11. **A pool whose sharing is hidden is stopped at 40% of the budget.** A guard without root's right to see it read 410 MiB with eight workers as 3.6 GiB, and chose it under a budget of 1G. Nothing in the plan marks such a reading.
12. **Memory that a job has freed still counts.** A job that had given 400 MiB back by `MADV_FREE`, as some allocators do, read 407 MiB and was chosen. Linux can take those pages without stopping anything.
13. **Two jobs that share data are stopped one after the other.** Each held 100 MiB alone and they shared 600, under a budget of 190M. The first stop was recorded as freeing enough. The other job then read 707 MiB, and went a second later.
14. **A rescue leaves the jobs unguarded for the rest of the grace.** With `--grace 20s`, a victim was protected at once. Nothing was left to stop, yet another job grew to 2.2 GiB against 300M, and wasn't chosen for 21 seconds. The long grace that a save needs makes this worse.
15. **Two guards with different records folders each ask a victim to save.** It got two SIGUSR1s, half a second apart.
