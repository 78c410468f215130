# Helpers for the cases that take seconds, and run the guard behind a stand-in for a file server.
import json
import os
import sys
import time

from file_server import IS_SUPPORTED, FileServer
from harness import events, log_of, start, start_job, wait_for, watch

if not IS_SUPPORTED:
    with open(os.environ["SKIP_FILE"], "w") as file:
        file.write("file_server.py only knows x86-64's system calls")
    sys.exit()

# For an idle job that has to outlast a growing one. If that's caught just over the budget, stopping
# either frees enough.
DEAR = {"importance": 100}


def start_old():
    return start_job("data = hold(100); work(2); ready(); rest()")


def start_leak(mib=150, setup=""):
    """It grows at its cue."""
    return start_job(f"{setup}\nwork(0.5); ready(); wait_for_cue(); data = hold({mib}); rest()")


def save(date=None):
    open("saving", "w").close()
    os.utime("saving", date and (date, date))
    os.rename("saving", "old.saved")
    time.sleep(3)  # so that the guard sees it


def start_behind(server, command, **options):
    return start([*server.launcher, *command], pass_fds=[server.other_end.fileno()], **options)


def watch_behind_server(budget="200M", grace="10s", flags=(), slow_opens={}, max_files=None):
    """Returns the guard and its server, once the guard has started."""
    server = FileServer(slow_opens)
    limit = ["/bin/sh", "-c", f'ulimit -n {max_files} && exec "$@"', "sh"] if max_files else []

    def launch(command, **options):
        return start_behind(server, limit + command, **options)

    guard = watch(budget, grace=grace, interval=None, flags=flags, launch=launch)
    wait_for(lambda: events("records", "started"))
    time.sleep(2)  # The line has yet to be synced.
    return guard, server


def logged(prefix):
    return [line for line in log_of().splitlines() if line.startswith(prefix)]


def victims_and_basis_of_old():
    wait_for(lambda: events("records", "stopped"))
    [choice] = events("records", "chosen")
    return choice["chosen"]["victims"], choice["jobs"][0]["basis"]


def printed_events():
    return [json.loads(line)["event"] for line in logged('{"event"')]
