#!/usr/bin/env python3
# Checks that a choice allows for what became of the jobs and the list during a slow measurement.
#
# A small pool's figures are held back, so that a measurement takes 6 seconds. With FULL_SIZE set,
# the pool is large enough to take that long by itself.
import json
import os
import subprocess
import time

from cases import logged, printed_events, start_behind, watch_behind_server
from file_server import FileServer
from harness import PROTECTED, cue, events, guard_command, kinds, log_of, run_cases, start, start_job
from harness import wait_for, write_list

IS_FULL_SIZE = "FULL_SIZE" in os.environ
POOL_MIB, WORKERS, MIB, BUDGET = (8000, 64, 500, "8800M") if IS_FULL_SIZE else (100, 1, 50, "200M")


def start_jobs(b_waits=False):
    """The three are over the budget, and any two fit. At their cues, `a` frees and `b` may load."""
    pool = start_job(f"""
data = hold({POOL_MIB})
for _ in range({WORKERS}): os.fork() or rest()
ready(); rest()""")
    a = start_job(f"data = hold({MIB}); work(2); ready(); wait_for_cue(); del data; rest()")
    load = f"data = hold({MIB})"
    b = start_job(f"ready(); wait_for_cue(); {load}; rest()" if b_waits else f"{load}; ready(); rest()")
    write_list(a=a, pool=(pool, PROTECTED), b=b)
    return a, pool, b


def slow_opens(pool):
    return {} if IS_FULL_SIZE else {f"/proc/{pool.pid}/smaps_rollup": 3}


def watch_slowly(pool, *flags):
    return watch_behind_server(BUDGET, flags=flags, slow_opens=slow_opens(pool))


def expect_no_choice(guard):
    time.sleep(20)
    assert events("records", "chosen") == [] and guard.poll() is None, log_of()


def a_job_exits():
    a, pool, _ = start_jobs()
    guard, _ = watch_slowly(pool)
    a.kill()
    expect_no_choice(guard)


def a_job_frees_its_memory():
    a, pool, _ = start_jobs()
    guard, _ = watch_slowly(pool)
    cue(a)
    expect_no_choice(guard)
    assert a.poll() is None


def a_job_loads_after_another_has_exited():
    a, pool, b = start_jobs(b_waits=True)
    guard, _ = watch_slowly(pool)
    a.kill()
    a.wait()
    cue(b)
    expect_no_choice(guard)


def a_job_exits_during_a_plan():
    a, pool, _ = start_jobs()
    server = FileServer(slow_opens(pool))
    plan = start_behind(server, guard_command("plan", BUDGET), stdout=subprocess.PIPE, text=True)
    time.sleep(2)
    a.kill()
    output = plan.stdout.read()
    assert plan.wait() == 0 and "Nothing has to stop." in output and "\na " not in output, output


def a_job_is_protected():
    a, pool, b = start_jobs()
    watch_slowly(pool, "--follow")
    write_list(a=a, pool=(pool, PROTECTED), b=(b, PROTECTED))
    [stopped] = wait_for(lambda: events("records", "stopped"))
    assert stopped["victims"] == ["a"] and b.poll() is None
    assert kinds() == ["started", "list_changed", "chosen", "stopped"]


def a_job_is_dropped():
    a, pool, _ = start_jobs()
    guard, _ = watch_slowly(pool, "--follow")
    write_list(a=a, pool=(pool, PROTECTED))
    expect_no_choice(guard)


def the_list_keeps_changing():
    a, pool, b = start_jobs()
    watch_slowly(pool, "--follow")
    deadline = time.monotonic() + 28  # The guard started 2 seconds ago.
    while not (chosen := events("records", "chosen")):
        assert time.monotonic() < deadline
        write_list(a=a, pool=(pool, PROTECTED), b=b, brief=start(["sleep", "1.5"]))
        time.sleep(1)
    assert [it["chosen"]["victims"] for it in chosen] == [["b"]]


def a_job_is_protected_while_an_earlier_change_waits_for_the_record():
    a, pool, b = start_jobs()
    _, server = watch_slowly(pool, "--follow")
    server.fall_silent("records")
    write_list(a=(a, {"importance": 2}), pool=(pool, PROTECTED), b=b)
    wait_for(lambda: server.is_waited_for)
    write_list(a=(a, {"importance": 2}), pool=(pool, PROTECTED), b=(b, PROTECTED))
    wait_for(lambda: "stopped" in printed_events())
    assert printed_events() == ["list_changed", "list_changed", "chosen", "stopped"]
    assert json.loads(logged('{"event":"stopped"')[0])["victims"] == ["a"] and b.poll() is None


CASES = [
    a_job_exits,
    a_job_frees_its_memory,
    a_job_loads_after_another_has_exited,
    a_job_exits_during_a_plan,
    a_job_is_protected,
    a_job_is_dropped,
    the_list_keeps_changing,
    a_job_is_protected_while_an_earlier_change_waits_for_the_record,
]

if __name__ == "__main__":
    run_cases(CASES)
