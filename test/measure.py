#!/usr/bin/env python3
# Checks the built program's readings against real processes whose memory and work are known.
import atexit
import os
import re
import time

from harness import PROTECTED, events, log_of, plan, start_job, wait_for, watch, write_list

# The child of posix_spawn borrows its parent's memory until it execs. Opening this holds it there.
os.mkfifo("gate")
atexit.register(os.open, "gate", os.O_RDWR)

jobs = dict(
    plain=start_job("data = hold(64); work(0.5); ready(); rest()"),
    forked=start_job("""
data = hold(64)
for _ in range(3):
    if os.fork() == 0: rest()
ready(); rest()"""),
    mapped=start_job("""
with open("data", "wb") as file: file.truncate(64 << 20)
file = open("data", "rb")
data = mmap.mmap(file.fileno(), 0, prot=mmap.PROT_READ)
sum(data[::4096]); ready(); rest()"""),
    headless=start_job("""
data = hold(64)
threading.Thread(target=lambda: (time.sleep(0.3), ready(), rest())).start()
ctypes.CDLL(None).pthread_exit(0)"""),
    spawning=start_job("""
data = hold(64); ready()
os.posix_spawnp("true", ["true"], {}, file_actions=[(os.POSIX_SPAWN_OPEN, 9, "gate", os.O_RDONLY, 0)])
rest()"""),
    headless_spawning=start_job("""
data = hold(64)
def spawn():
    ready()
    os.posix_spawnp("true", ["true"], {}, file_actions=[(os.POSIX_SPAWN_OPEN, 9, "gate", os.O_RDONLY, 0)])
    rest()
threading.Timer(0.3, spawn).start()
ctypes.CDLL(None).pthread_exit(0)"""),
    chain=start_job("""
data = hold(64)
for _ in range(6):
    if os.fork() != 0: rest()
ready(); rest()"""),
    spawning_fork=start_job("""
if os.fork() != 0: rest()
data = hold(64)
if os.fork() == 0: rest()
ready()
os.posix_spawnp("true", ["true"], {}, file_actions=[(os.POSIX_SPAWN_OPEN, 9, "gate", os.O_RDONLY, 0)])
rest()"""),
    cloned=start_job("""
data = hold(64); libc = ctypes.CDLL(None); stack = ctypes.create_string_buffer(1 << 16)
if os.fork() == 0: rest()
libc.clone(libc.getchar, ctypes.byref(stack, 1 << 15), 0x100 | signal.SIGCHLD, None)  # CLONE_VM
ready(); rest()"""),
    reaper=start_job("""
ctypes.CDLL(None).prctl(15, b"a) Z 1 \\n\\xff")  # PR_SET_NAME
if os.fork() == 0: work(0.5); os._exit(0)
os.wait(); ready(); rest()"""),
)

write_list(**jobs)
time.sleep(0.3)  # for the last of them to come to rest
output = plan("1G")
print(output)
rows = re.findall(r"^(\w+) +\d+ +([\d.]+) MiB +([\d.]+)s", output, re.M)
mib = {name: float(memory) for name, memory, _ in rows}
seconds = {name: float(work) for name, _, work in rows}

# Python itself takes a few MiB.
assert all(64 <= mib[name] < 84 for name in mib if name not in ["mapped", "reaper"])
assert len(mib) == 10
assert mib["mapped"] < 20
assert all(0.48 <= seconds[name] < 1.5 for name in ["plain", "reaper"])

# The quick figure that lets `watch` skip measuring hides no shortage, even a small one. `plan`
# rounds to a tenth of a MiB.
for name, job in jobs.items():
    write_list(**{name: (job, PROTECTED)})
    guard = watch(f"{int((mib[name] - 0.1) * 1024)}K", f"over-{name}")
    wait_for(lambda: events(f"over-{name}", "cannot_fit"))
    guard.kill()


def expect_never_over(budget, name, code):
    job = start_job(code)
    write_list(**{name: job})
    guard = watch(budget, name)
    wait_for(lambda: events(name, "started"))
    time.sleep(4)
    assert guard.poll() is None
    assert log_of(name) == "", log_of(name)
    job.kill()


# Workers that come and go share their parent's memory, and never push it over the budget.
expect_never_over("96M", "busy", """
data = hold(64)
if os.fork() == 0: rest()
ready()
while not is_over():
    workers = []
    for number in range(4):
        workers.append(os.fork())
        if workers[-1] == 0: time.sleep(0.003 * number); os._exit(0)
    subprocess.run(["true"])
    for pid in workers: os.waitpid(pid, 0)""")

# Nor does a child of posix_spawn, while another thread keeps changing the memory that it borrows.
expect_never_over("130M", "growing", """
data = hold(64); libc = ctypes.CDLL(None)
def fill_and_free():
    while not is_over():
        with mmap.mmap(-1, 40 << 20, mmap.MAP_PRIVATE) as scratch: scratch[::4096] = bytes(40 << 8)
threading.Thread(target=fill_and_free).start()
actions = ctypes.create_string_buffer(256)
libc.posix_spawn_file_actions_init(actions)
libc.posix_spawn_file_actions_addopen(actions, 9, b"gate", os.O_RDONLY, 0)
ready()
libc.posix_spawnp(None, b"true", actions, None, (ctypes.c_char_p * 2)(b"true"), None)""")
