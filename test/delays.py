#!/usr/bin/env python3
# Checks that a choice goes by the jobs as they are, even if they changed during a slow measurement.
#
# A small pool's figures are held back, so that a measurement takes 6 seconds. With FULL_SIZE set,
# the pool is large enough to take that long by itself.
import os
import subprocess
import time

from cases import grow, run_cases, watch
from file_server import FileServer
from harness import PROGRAM, events, start, start_job, write_list

IS_FULL_SIZE = "FULL_SIZE" in os.environ
POOL_MIB, WORKERS, MIB, BUDGET = (8000, 64, 500, "8800M") if IS_FULL_SIZE else (100, 1, 50, "200M")
PROTECTED = {"protected": True}


def start_jobs(b_waits=False):
    """The three are over the budget, and any two fit. A byte of input makes `a` free its memory."""
    pool = start_job(f"""
data = hold({POOL_MIB})
for _ in range({WORKERS}): os.fork() or rest()
ready(); rest()""")
    a = start_job(f"data = hold({MIB}); work(2); ready(); os.read(0, 1); del data; rest()")
    load = f"data = hold({MIB})"
    b = start_job(f"ready(); os.read(0, 1); {load}; rest()" if b_waits else f"{load}; ready(); rest()")
    write_list(a=a, pool=(pool, PROTECTED), b=b)
    return a, pool, b


def slow_opens(pool):
    return {} if IS_FULL_SIZE else {f"/proc/{pool.pid}/smaps_rollup": 3}


def watch_slowly(pool):
    return watch(BUDGET, slow_opens=slow_opens(pool))[0]


def expect_no_choice(guard):
    time.sleep(20)
    assert events("records", "chosen") == [] and guard.poll() is None, open("log").read()


def a_job_exits():
    a, pool, _ = start_jobs()
    guard = watch_slowly(pool)
    a.kill()
    expect_no_choice(guard)


def a_job_frees_its_memory():
    a, pool, _ = start_jobs()
    guard = watch_slowly(pool)
    grow(a)
    expect_no_choice(guard)
    assert a.poll() is None


def a_job_loads_after_another_has_exited():
    a, pool, b = start_jobs(b_waits=True)
    guard = watch_slowly(pool)
    a.kill()
    a.wait()
    grow(b)
    expect_no_choice(guard)


def a_job_exits_during_a_plan():
    a, pool, _ = start_jobs()
    server = FileServer(slow_opens(pool))
    command = [*server.launcher, PROGRAM, "plan", "--jobs", "jobs.json", "--budget", BUDGET]
    plan = start(command, stdout=subprocess.PIPE, text=True, pass_fds=[server.other_end.fileno()])
    time.sleep(2)
    a.kill()
    output = plan.stdout.read()
    assert plan.wait() == 0 and "Nothing has to stop." in output and "\na " not in output, output


run_cases([
    a_job_exits,
    a_job_frees_its_memory,
    a_job_loads_after_another_has_exited,
    a_job_exits_during_a_plan,
])
