#!/usr/bin/env python3
# Has the built guard ask a thousand real jobs to save, all in one stop.
from types import SimpleNamespace

from harness import events, start_job, take_turn, wait_for, watch, write_list

take_turn()

# The launcher isn't listed. Each job notes its signals and their times in a file of its own.
launcher = start_job("""
def on_signal(number, _):
    with open(f"{os.getpid()}.notes", "a") as file:
        print(signal.Signals(number).name, time.monotonic(), file=file)
    if number == signal.SIGTERM: os._exit(0)
    open(f"{os.getpid()}.saved", "w").close()
for kind in signal.SIGUSR1, signal.SIGTERM: signal.signal(kind, on_signal)
ready(*[os.fork() or rest() for _ in range(1000)]); rest()""")

pids = sorted(launcher.said.split())
write_list(**{
    pid: (SimpleNamespace(pid=int(pid)), {"checkpoint": f"{pid}.saved", "save_signal": "USR1"})
    for pid in pids
})
watch("0B", "records", grace="30s")
[stopped] = wait_for(lambda: events("records", "stopped"))
assert stopped["victims"] == stopped["saved"] == pids and stopped["killed"] == []

delays = []
for pid in pids:
    (first, asked), (second, termed) = (line.split() for line in open(f"{pid}.notes"))
    assert (first, second) == ("SIGUSR1", "SIGTERM")
    delays.append(float(termed) - float(asked))
print(f"SIGTERM came at most {max(delays):.2f}s after a save")
