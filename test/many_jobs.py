#!/usr/bin/env python3
# Has the built guard halve the memory of a thousand real jobs.
import re
import subprocess
import time

from harness import events, plan, start, take_turn, wait_for, watch, write_list

take_turn()
jobs = {f"job{number}": start(["sleep", "300"], stdin=subprocess.DEVNULL) for number in range(1000)}
write_list(**jobs)
time.sleep(1)
used_mib = float(re.search(r"The jobs hold ([\d.]+) MiB", plan("1T"))[1])
budget_bytes = int(used_mib * (1 << 19))

began = time.monotonic()
guard = watch(f"{budget_bytes}B", "records")
[stopped] = wait_for(lambda: events("records", "stopped"))
print(f"stopped {len(stopped['victims'])} jobs in {time.monotonic() - began:.1f}s")
time.sleep(1)

[choice] = events("records", "chosen")
memory = {job["name"]: job["memory_bytes"] for job in choice["jobs"]}
ended = {name for name, job in jobs.items() if job.poll() is not None}
assert ended == set(choice["chosen"]["victims"])
left = sum(size for name, size in memory.items() if name not in ended)
assert left <= budget_bytes < left + min(memory[name] for name in ended)
