# Starts real jobs for the scripts beside this file, and makes sure that none outlives them.
import atexit
import fcntl
import json
import os
import subprocess
import sys
import tempfile
import time

PROGRAM = os.environ["PROGRAM"]
PROTECTED = {"protected": True}
IGNORE_SIGTERM = "signal.signal(signal.SIGTERM, signal.SIG_IGN)"

# Every job begins with this. `ready` tells the test that the job is set up, `wait_for_cue` waits
# until the test calls `cue`, and `rest` waits until the test ends, however it ends.
PRELUDE = """
import ctypes, mmap, os, select, signal, subprocess, sys, threading, time
def hold(mib): return bytearray(b"x") * (mib << 20)
def work(seconds):
    end = time.process_time() + seconds
    while time.process_time() < end: pass
def ready(*words): print(*words, flush=True)
def wait_for_cue(): os.read(0, 1)
def is_over(): return bool(select.select([0], [], [], 0)[0])
def rest():
    os.read(0, 1)
    os._exit(0)
"""


def take_turn():
    """Waits until no other script that has called this is running.

    The stand-in file server slows each of the guard's reads of /proc, so its cases miss their time
    limits if another script fills the machine with processes."""
    fcntl.flock(os.open(__file__, os.O_RDONLY), fcntl.LOCK_EX)


def start(command, **options):
    process = subprocess.Popen(command, **options)
    atexit.register(process.kill)
    return process


def start_job(code):
    job = start([sys.executable, "-c", PRELUDE + code], stdin=subprocess.PIPE, stdout=subprocess.PIPE)
    job.said = job.stdout.readline().decode().strip()
    return job


def cue(job):
    """Lets the job go on from its `wait_for_cue`."""
    job.stdin.write(b".")
    job.stdin.flush()


def list_text(**jobs):
    """Each job is a process, or a process and more fields for its entry."""
    entries = []
    for name, job in jobs.items():
        process, fields = job if isinstance(job, tuple) else (job, {})
        entries.append({"name": name, "pid": process.pid, **fields})
    return json.dumps({"jobs": entries})


def put_file(path, text):
    with open(f"{path}.new", "w") as file:
        file.write(text)
    os.rename(f"{path}.new", path)


def write_list(**jobs):
    put_file("jobs.json", list_text(**jobs))


def guard_command(verb, budget, *options):
    return [PROGRAM, verb, "--jobs", "jobs.json", "--budget", budget, *options]


def plan(budget):
    command = guard_command("plan", budget)
    return subprocess.run(command, stdout=subprocess.PIPE, text=True, check=True).stdout


def watch(budget, records="records", grace="1s", interval="50ms", flags=(), launch=start, stderr=None):
    """Starts the guard, by calling `launch`. Its messages go to `stderr`, or else to RECORDS.log.

    With an `interval` of None, it uses its default."""
    options = ["--records", records, f"--grace={grace}", *flags]
    if interval:
        options += ["--interval", interval]
    with open(f"{records}.log", "a") as log:
        return launch(guard_command("watch", budget, *options), stderr=stderr or log)


def log_of(records="records"):
    return open(f"{records}.log").read()


def events(records, kind=None):
    try:
        lines = open(f"{records}/decisions.jsonl").read().split("\n")[:-1]
    except FileNotFoundError:
        return []
    return [event for event in map(json.loads, lines) if kind in (None, event["event"])]


def kinds():
    return [event["event"] for event in events("records")]


def wait_for(condition):
    deadline = time.monotonic() + 60
    while not (result := condition()):
        assert time.monotonic() < deadline, "timed out"
        time.sleep(0.02)
    return result


def is_running(pid):
    try:
        return open(f"/proc/{pid}/stat").read().rpartition(")")[2].split()[0] not in "ZX"
    except (FileNotFoundError, ProcessLookupError):
        return False


def run_cases(cases, at_once=True):
    """Runs each case in a process and a folder of its own. Given a case's name, a script runs just that."""
    by_name = {case.__name__: case for case in cases}
    assert by_name, "there are no cases"
    if sys.argv[1:]:
        os.chdir(tempfile.mkdtemp(prefix=f"{sys.argv[1]}-", dir="."))
        by_name[sys.argv[1]]()
        sys.exit()

    if at_once:
        take_turn()
    runs = {}
    for name in by_name:
        runs[name] = subprocess.Popen([sys.executable, sys.argv[0], name])
        if not at_once:
            runs[name].wait()
    failed = [name for name, run in runs.items() if run.wait() != 0]
    assert not failed, failed
