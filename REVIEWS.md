# Reviews

## 2027-01-07, at 715c342

Tried on the built guard, as root, with real processes:
- **Saves:** by a new link, in a new folder, by a forked saver, with no grace, across a restart, and while the list protected, dropped or changed the victim. 25 stops in a row under a list of 6,000 entries, where SIGTERM came at most 0.22 s after a save.
- **Input:** misspelled, repeated and mistyped fields, odd names, paths, dates and budgets, and broken or piped lists.
- **The record:** cut short, removed and relinked, and a standard error that's shared, closed or stalled.
- **Load:** 4,000 jobs with checkpoints, 1,000 on a busy machine, a single processor, 60,000 mappings, pools that keep replacing their workers, and four minutes of rounds at `--interval 1ms`.

Other users' processes and a real file server weren't tried. One bug turned up, and it's minor.

### Bug: an unrelated process that exits can keep the guard from starting

The input is a good list, while processes with several threads are exiting anywhere on the machine:

    for _ in 1 2 3; do python3 -c '
    import os, threading, time
    end = time.time() + 90
    while time.time() < end:
        if os.fork() == 0:
            for _ in range(4): threading.Thread(target=time.sleep, args=(1,)).start()
            os._exit(0)
        os.wait()' & done
    sleep 90 & echo "{\"jobs\": [{\"name\": \"idle\", \"pid\": $!}]}" > jobs.json
    for _ in $(seq 20000); do ./cheapest plan --jobs jobs.json --budget 1G > /dev/null || echo $?; done

**The right answer** is a plan and exit code 0 every time. The list is good and /proc can be read. Processes come and go on any shared workstation, and these aren't in any job.

**What it did:** 8 of the 20,000 runs printed `cheapest: "/proc/PID/task": the system reported an error` and exited with 2. The same message came up in other places too:
- `watch` exited with 2 in 8 of 12,941 starts, so nothing was guarded.
- With `--follow`, good lists were recorded as `list_refused`, with that as the reason. README.md only has bad lists refused.
- A running `watch` skipped a round now and then, with "can't measure the jobs", and carried on.
- `plan` exited with 1 in 2 of 5,281 runs where the exiting processes were the job's own workers.

### For the owner to decide

These aren't counted as bugs, since README.md or NOTES.md allows them or doesn't rule them out. Each was seen, and could hurt a user.

Work that's lost:
1. **A save is cut short, and the job is still listed in `saved`.**
   - A checkpoint that was written in place was left half written, with the old save gone.
   - A checkpoint that's a folder looked saved as soon as a temporary file was made in it. So renaming into place doesn't help there, and README.md doesn't warn of it.
   - Of two victims with one checkpoint, the slower got SIGTERM in the middle of its save.
   - A routine save that was written just before the request, and renamed just after, was taken for the answer.
2. **A `save_signal` can lose work that SIGTERM would have saved.** A worker that saves on SIGTERM got only SIGKILL, both when the listed wrapper script died of SIGUSR1 and when the listed process had exited earlier. The second is NOTES.md's open question.
3. **The dearer job is stopped.** A job that idled for 20 s, saved, and then worked for 3 s was estimated at 0.4 s, and chosen over one with 1.1 s. Each start of the guard makes such estimates. And an old file with tomorrow's date, moved into place, made 3 s of unsaved work cost nothing.
4. **A real save goes unnoticed, so the job gets SIGKILL and isn't in `saved`.** None of these gave a warning that the save had been passed over:
   - The checkpoint's date was 3 s behind the clock. If the checkpoint didn't answer at the request, 1 s was enough, though README.md allows 2.
   - The job saved under a new name, and the list was then pointed there.
   - The path was `~/ck`. A `~` isn't expanded, so that checkpoint is always missing.

Memory that isn't guarded:

5. **A forked job with a worker of its own reads as almost nothing.** An unlisted launcher forked the job, which then loaded 400 MiB and forked one worker, as a training job with a data loader does. It read 1.2 MiB, and `plan --budget 100M` said "Nothing has to stop", with no warning. A job with 400 MiB in an anonymous shared mapping read 7.4 MiB.
6. **A victim that forks at SIGTERM** was recorded as stopped, while its fork kept 157 MiB.
7. **Protected jobs that are just over the budget turn the guard off.** With 107 MiB protected and a budget of 100M, an unprotected job of 407 MiB wasn't chosen.

The record:

8. **A stop can be on no record at all.** With 1,000 jobs, the records folder removed and standard error unread, ten stops left six `chosen` and five `stopped` events, and a count of dropped messages. NOTES.md allows the dropping, but its rule 7 has no exception for it.
