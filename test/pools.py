#!/usr/bin/env python3
# Checks that a real pool's data counts once in every reading, while its workers come and go.
import re
from types import SimpleNamespace

from harness import plan, start_job, write_list


def check_pool(worker_count, task_seconds, is_daemon=False):
    """The pool holds 100 MiB, and forks a worker anew for each task."""
    job = start_job(f"""
if {is_daemon} and os.fork() != 0: os._exit(0)
data = hold(100); running = 0; ready(os.getpid())
while not is_over():
    for running in range(running + 1, {worker_count} + 1):
        if os.fork() == 0: time.sleep({task_seconds}); os._exit(0)
    os.wait(); running -= 1""")
    if is_daemon:
        job.wait()
    write_list(pool=SimpleNamespace(pid=int(job.said)))
    readings = [plan("1T") for _ in range(40)]
    job.stdin.close()

    for output in readings:
        mib = re.search(r"The jobs hold ([\d.]+) MiB", output)
        assert mib and 100 <= float(mib[1]) < 120, (worker_count, task_seconds, output)


check_pool(4, 0.2)
check_pool(4, 0.005)
check_pool(1, 0.02)
check_pool(4, 0.02, is_daemon=True)
