# Helpers for the cases that take seconds, and run the guard behind a stand-in for a file server.
import json
import os
import subprocess
import sys
import time

from file_server import IS_SUPPORTED, FileServer
from harness import PROGRAM, events, start, start_job, take_turn, wait_for

# For an idle job that has to outlast a growing one. If that's caught just over the budget, stopping
# either frees enough.
DEAR = {"importance": 100}


def start_old():
    return start_job("data = hold(100); work(2); ready(); rest()")


def start_leak(mib=150, setup=""):
    return start_job(f"{setup}\nwork(0.5); ready(); os.read(0, 1); data = hold({mib}); rest()")


def grow(job):
    job.stdin.write(b".")
    job.stdin.flush()


def save(date=None):
    open("saving", "w").close()
    os.utime("saving", date and (date, date))
    os.rename("saving", "old.saved")
    time.sleep(3)  # so that the guard sees it


def watch(budget="200M", grace="10s", flags=(), slow_opens={}, max_files=None):
    server = FileServer(slow_opens)
    options = ["--jobs", "jobs.json", "--budget", budget, "--records", "records", "--grace", grace]
    with open("log", "w") as log:
        command = [*server.launcher, PROGRAM, "watch", *options, *flags]
        if max_files:
            command = ["sh", "-c", f'ulimit -n {max_files} && exec "$@"', "sh", *command]
        guard = start(command, stderr=log, pass_fds=[server.other_end.fileno()])
    wait_for(lambda: events("records", "started"))
    time.sleep(2)  # The line has yet to be synced.
    return guard, server


def logged(prefix):
    return [line for line in open("log").read().splitlines() if line.startswith(prefix)]


def victims_and_basis_of_old():
    wait_for(lambda: events("records", "stopped"))
    [choice] = events("records", "chosen")
    return choice["chosen"]["victims"], choice["jobs"][0]["basis"]


def printed_events():
    return [json.loads(line)["event"] for line in logged('{"event"')]


def run_cases(cases):
    """Each case runs in a process and a folder of its own, and they all run at once."""
    by_name = {case.__name__: case for case in cases}
    if not IS_SUPPORTED:
        open(os.environ["SKIP_FILE"], "w").write("file_server.py only knows x86-64's system calls")
    elif sys.argv[1:]:
        os.mkdir(sys.argv[1])
        os.chdir(sys.argv[1])
        by_name[sys.argv[1]]()
    else:
        take_turn()
        runs = {name: subprocess.Popen([sys.executable, sys.argv[0], name]) for name in by_name}
        failed = [name for name, run in runs.items() if run.wait() != 0]
        assert not failed, failed
