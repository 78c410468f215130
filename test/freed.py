#!/usr/bin/env python3
# Compares the record's `freed_bytes` with the memory that real victims' exits give back.
#
# Each scene is a starter and its forks, whose pages nothing else holds. So their shares add up to
# the RAM that the scene takes, and that's measured before and after the stop. The machine's own
# totals would move with the other scripts.
import re
import time
from types import SimpleNamespace

from harness import events, is_running, start_job, wait_for, watch, write_list

SLACK = 64 << 10  # Linux rounds each share down to a KiB.

SCENE = """
def fork(name, body=lambda: None):
    done, report = os.pipe()
    if (pid := os.fork()) == 0:
        kept = body()
        os.write(1, b"%s %d\\n" % (name.encode(), os.getpid())); os.write(report, b"."); rest()
    os.read(done, 1)
def overwrite(mib): data[:mib << 20:4096] = bytes(mib << 8)
ready()
"""


def ram_of(pids):
    rollups = [open(f"/proc/{pid}/smaps_rollup").read() for pid in pids if is_running(pid)]
    return sum(int(re.search(r"Pss_Anon: +(\d+)", rollup)[1]) << 10 for rollup in rollups)


def stop(title, code, victims, at_least_mib, is_exact=True):
    """Has the guard stop the named processes of a scene. The starter's name is "starter"."""
    starter = start_job(f"{SCENE}{code}\nready('starter', os.getpid()); rest()")
    pids = {}
    while "starter" not in pids:
        name, pid = starter.stdout.readline().decode().split()
        pids[name] = int(pid)
    time.sleep(0.3)  # for each of them to come to rest

    before = ram_of(pids.values())
    write_list(**{name: SimpleNamespace(pid=pids[name]) for name in victims})
    guard = watch("0B", title)
    wait_for(lambda: events(title, "stopped"))
    assert guard.wait(60) == 0
    given_back = before - ram_of(pids.values())

    [choice] = events(title, "chosen")
    recorded = choice["chosen"]["freed_bytes"]
    print(f"{title}: recorded {recorded >> 10} KiB, and {given_back >> 10} KiB came back")
    assert choice["chosen"]["victims"] == victims
    assert at_least_mib << 20 <= recorded <= given_back + SLACK
    assert not is_exact or recorded >= given_back - SLACK
    starter.stdin.close()
    starter.wait()


stop("alone", "data = hold(60)", ["starter"], 60)
stop("pool", "data = hold(60); fork('a'); fork('b', lambda: overwrite(20))", ["starter"], 80)
stop("chain", "data = hold(60); fork('a', lambda: fork('b', lambda: fork('c', lambda: fork('d'))))",
     ["starter"], 60)
stop("experiment", "data = hold(60); fork('a', lambda: hold(10)); fork('b')", ["a"], 10)
stop("overwriter", "data = hold(60); fork('a', lambda: overwrite(20)); fork('b')", ["a"], 20)

# The launcher has moved on to other data, which leaves its experiment as the only holder.
stop("heir", "data = hold(60); fork('a'); del data", ["a"], 60)

# Here the guard knowingly reads low: neither victim answers for the data that only they share, nor
# a job for what it shares with its helper while it also shares with the outside.
stop("heirs", "data = hold(60); fork('a', lambda: hold(10)); fork('b', lambda: hold(10)); del data",
     ["a", "b"], 20, is_exact=False)
stop("helper", "data = hold(60); fork('a', lambda: (hold(30), fork('helper'), hold(10)))",
     ["a"], 10, is_exact=False)
