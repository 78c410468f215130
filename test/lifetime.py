#!/usr/bin/env python3
# Checks when the guard refuses to start, how it ends, and what it records along the way.
import os
import re
import signal
import time

from harness import PROTECTED, cue, events, kinds, log_of, plan, run_cases, start_job, wait_for, watch
from harness import write_list


def list_deaf_job():
    """It blocks every signal that it can, so that it outlasts SIGTERM and they all stay pending."""
    job = start_job("""
signal.pthread_sigmask(signal.SIG_BLOCK, signal.valid_signals())
data = hold(150); ready(); rest()""")
    write_list(job=job)
    return job


def signals_to(job):
    assert job.poll() is None
    pending = int(re.search(r"ShdPnd:\s+(\w+)", open(f"/proc/{job.pid}/status").read())[1], 16)
    return [kind for kind in signal.Signals if pending >> (kind - 1) & 1]


def the_list_is_empty():
    write_list()
    last_lines = plan("1G").splitlines()[-2:]
    assert last_lines == ["The jobs hold 0 B, and the budget is 1.0 GiB.", "Nothing has to stop."]
    assert watch("1G").wait(30) == 0
    assert kinds() == ["started"] and log_of() == "every job has ended\n"


def bad_times_are_refused():
    job = list_deaf_job()
    assert watch("1M", interval="0s").wait(30) == 2 and "must be more than 0s" in log_of()
    assert watch("1M", grace="-1s").wait(30) == 2 and "--grace has to be" in log_of()
    assert not os.path.exists("records") and signals_to(job) == []


def a_list_inside_the_records_folder_is_refused():
    os.mkdir("records")
    os.chdir("records")
    job = list_deaf_job()
    assert watch("1M", "../records").wait(30) == 2
    assert os.listdir() == ["jobs.json"] and signals_to(job) == []


def each_spell_of_not_fitting_is_recorded_once():
    job = start_job("data = hold(150); ready(); wait_for_cue(); del data; wait_for_cue(); data = hold(150); rest()")
    write_list(job=(job, PROTECTED))
    watch("100M", interval=None)
    wait_for(kinds)
    for _ in range(2):
        time.sleep(3)
        cue(job)
    time.sleep(3)
    assert kinds() == ["started", "cannot_fit", "cannot_fit"]


def a_new_guard_kills_the_victim_of_one_that_was_ended():
    job = list_deaf_job()
    guard = watch("100M", grace="3s")
    wait_for(lambda: signal.SIGTERM in signals_to(job))
    guard.terminate()
    guard.wait(1)
    time.sleep(5)
    assert job.poll() is None

    assert watch("100M", grace="3s").wait(30) == 0 and job.wait(1) == -signal.SIGKILL
    assert kinds() == ["started", "chosen", "started", "chosen", "stopped"]
    assert events("records", "stopped")[0]["killed"] == ["job"]


run_cases([
    the_list_is_empty,
    bad_times_are_refused,
    a_list_inside_the_records_folder_is_refused,
    each_spell_of_not_fitting_is_recorded_once,
    a_new_guard_kills_the_victim_of_one_that_was_ended,
])
