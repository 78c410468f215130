#!/usr/bin/env python3
# Checks that real jobs answer only for the memory that stopping them would give back.
import ctypes
import os
import re
import signal
import time
from types import SimpleNamespace

from harness import events, is_running, log_of, plan, run_cases, start_job, wait_for, watch, write_list

CAP_SYS_PTRACE, CAP_SYS_ADMIN, PR_CAPBSET_DROP = 19, 21, 24


def start_sweep(load="data = hold(600)", then="pass"):
    """Returns a launcher and its three experiments, each of which runs `then` once it's set up."""
    launcher = start_job(f"""
{load}
for number in range(3):
    if os.fork() == 0:
        own = hold(10); work(0.1 * (number + 1))
        {then}
        os.write(1, b"%d run%d\\n" % (os.getpid(), number)); rest()
rest()""")
    lines = [launcher.said] + [launcher.stdout.readline().decode() for _ in range(2)]
    return launcher, {name: SimpleNamespace(pid=int(pid)) for pid, name in map(str.split, lines)}


def end(*jobs):
    for job in jobs:
        job.stdin.close()
        job.wait()


def kill(*processes):
    for process in processes:
        os.kill(process.pid, signal.SIGKILL)
        wait_for(lambda: not is_running(process.pid))


def expect_mib(low, high, **jobs):
    write_list(**jobs)
    output = plan("1T")
    readings = [float(mib) for mib in re.findall(r"^\w+ +\d+ +([\d.]+) MiB", output, re.M)]
    assert len(readings) == len(jobs) and all(low <= mib <= high for mib in readings), output


def expect_victims(victims, budget, **jobs):
    """The guard stops just these, in one round."""
    write_list(**jobs)
    records = f"records-{time.monotonic_ns()}"
    guard = watch(budget, records)
    wait_for(lambda: events(records, "stopped" if victims else "started"))
    time.sleep(1)
    assert guard.poll() is None, log_of(records)
    guard.kill()
    chosen = [choice["chosen"]["victims"] for choice in events(records, "chosen")]
    assert chosen == ([victims] if victims else []), log_of(records)
    assert [name for name, job in jobs.items() if not is_running(job.pid)] == victims


def launchers_data_counts_for_its_only_holder():
    launcher, runs = start_sweep()
    expect_mib(10, 20, **runs)
    assert "Nothing has to stop." in plan("400M")
    expect_victims([], "400M", **runs)

    solver = start_job("data = hold(200); work(1); ready(); rest()")
    expect_victims(["solver"], "100M", solver=solver, **runs)
    expect_mib(630, 660, launcher=launcher)

    kill(launcher)
    expect_mib(10, 20, **runs)
    kill(runs["run0"], runs["run1"])
    expect_mib(610, 630, run2=runs["run2"])
    end(launcher)


def overwritten_data_counts():
    launcher, runs = start_sweep(then="if number == 2: data[:300 << 20:4096] = bytes(300 << 8)")
    expect_mib(310, 325, run2=runs["run2"])
    expect_victims(["run2"], "200M", **runs)
    end(launcher)


def daemons_workers_count_once():
    starter = start_job("""
if os.fork() != 0: os._exit(0)
data = hold(200)
for _ in range(3):
    if os.fork() == 0: rest()
ready(os.getpid()); rest()""")
    starter.wait()
    expect_mib(200, 220, daemon=SimpleNamespace(pid=int(starter.said)))
    end(starter)


def sharing_inside_and_outside():
    launcher, runs = start_sweep(then="more = hold(50); os.fork() or rest()")
    expect_mib(0, 75, **runs)
    end(launcher)


def files_and_shared_memory_dont_count():
    with open("data", "wb") as file:
        file.truncate(120 << 20)
    launcher, runs = start_sweep(
        load='data = mmap.mmap(os.open("data", os.O_RDONLY), 0, mmap.MAP_PRIVATE); sum(data[:80 << 20:4096])',
        then="data[:30 << 20:4096] = bytes(30 << 8); sum(data[:(80 if number else 120) << 20:4096]); "
        "shared = mmap.mmap(-1, 20 << 20); shared.write(hold(20))",
    )
    expect_mib(40, 50, **runs)
    end(launcher)


def orphans_pages_dont_count():
    job = start_job("""
data = hold(100)
if os.fork() == 0:
    if os.fork() == 0: rest()
    os._exit(0)
os.wait()
if os.fork() == 0: rest()
own = hold(10); ready(); rest()""")
    expect_mib(10, 20, job=job)
    end(job)


def launcher_is_hard_to_see():
    for disguise in [
        "threading.Thread(target=lambda: (time.sleep(0.3), ready(pid), rest())).start(); libc.pthread_exit(0)",
        "libc.prctl(4, 0); ready(pid); rest()",  # PR_SET_DUMPABLE
    ]:
        launcher = start_job(f"""
data = hold(100); libc = ctypes.CDLL(None); done, report = os.pipe()
if (pid := os.fork()) == 0:
    if os.fork() == 0: rest()
    own = hold(10); os.write(report, b"."); rest()
os.read(done, 1)
{disguise}""")
        expect_mib(10, 20, job=SimpleNamespace(pid=int(launcher.said)))
        end(launcher)


def sharers_come_and_go():
    launcher, runs = start_sweep(load="data = hold(200)", then="""
        def fork_helpers():
            while not is_over(): os.waitpid(os.fork() or os._exit(0), 0)
        threading.Thread(target=fork_helpers).start()""")
    expect_victims([], "60M", **runs)
    kill(launcher)
    expect_victims([], "60M", **runs)
    end(launcher)


CASES = [
    launchers_data_counts_for_its_only_holder,
    overwritten_data_counts,
    daemons_workers_count_once,
    sharing_inside_and_outside,
    files_and_shared_memory_dont_count,
    orphans_pages_dont_count,
    launcher_is_hard_to_see,
    sharers_come_and_go,
]

run_cases(CASES, at_once=False)

# Linux shows root more than other users. Programs that start from here on see what a user would.
if all(ctypes.CDLL(None).prctl(PR_CAPBSET_DROP, it) == 0 for it in [CAP_SYS_PTRACE, CAP_SYS_ADMIN]):
    run_cases(CASES, at_once=False)
