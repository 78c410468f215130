#!/usr/bin/env python3
# Runs the built guard over real jobs, with real signals.
import os
import signal
import time

from harness import PROTECTED, cue, events, is_running, log_of, start_job, wait_for, watch, write_list

# The biggest job has most to lose, so two others go. One of those is suspended, and saves at
# SIGTERM. The other has a child that ignores SIGTERM, and outlives its parent.
week = start_job("data = hold(200); work(2); ready(); rest()")
polite = start_job("""
data = hold(60)
signal.signal(signal.SIGTERM, lambda *_: (open("goodbye", "w").close(), os._exit(7)))
ready(); rest()""")
stubborn = start_job("""
if os.fork() == 0:
    signal.signal(signal.SIGTERM, signal.SIG_IGN)
    data = hold(60); ready(os.getpid())
rest()""")
database = start_job("data = hold(220); ready(); rest()")
bystander = start_job("data = hold(120); ready(); rest()")
polite.send_signal(signal.SIGSTOP)
write_list(week=week, polite=polite, stubborn=stubborn, database=(database, PROTECTED))

guard = watch("480M", "first", grace="3s")
[stopped] = wait_for(lambda: events("first", "stopped"))
assert not is_running(int(stubborn.said))
assert polite.wait() == 7 and os.path.exists("goodbye")
assert stopped["killed"] == ["stubborn"] and stopped["survivors"] == []
assert watch("1M", "first").wait() == 2  # The folder is in use.

time.sleep(0.3)
print(log_of("first"))
[choice] = events("first", "chosen")
assert choice["chosen"]["victims"] == ["polite", "stubborn"] and choice["is_exact"]
assert [plan["victims"] for plan in choice["rejected"]] == [["week"]]
assert all(job.poll() is None for job in [week, database, bystander])
for job in [week, database]:
    job.kill()
assert guard.wait(60) == 0

# A save makes an old job the cheapest. Its checkpoint is a link, in a folder that's made later.
old = start_job("data = hold(100); work(1.5); ready(); rest()")
young = start_job("data = hold(100); work(0.5); ready(); wait_for_cue(); more = hold(60); rest()")
write_list(old=(old, {"checkpoint": "saves/latest"}), young=young)
guard = watch("240M", "second", grace="0s")
wait_for(lambda: events("second", "started"))
os.mkdir("saves")
open("epoch-1", "w").close()
os.symlink("../epoch-1", "saves/latest")
time.sleep(0.5)  # A round that was already under way could miss the save.
cue(young)

wait_for(lambda: events("second", "stopped"))
[choice] = events("second", "chosen")
assert choice["chosen"]["victims"] == ["old"] and choice["jobs"][0]["basis"] == "seen"
assert old.poll() is not None and young.poll() is None

# A debugger that's waiting at its prompt leaves a victim's threads as zombies, with no memory.
debugged = start_job("""
ctypes.CDLL(None).prctl(0x59616d61, ctypes.c_ulong(-1))  # PR_SET_PTRACER, to anyone
data = hold(60); threading.Thread(target=rest).start(); ready(); rest()""")
debugger = start_job(f"""
threads = os.listdir("/proc/{debugged.pid}/task")
ready(*[ctypes.CDLL(None).ptrace(0x4206, int(it), None, None) for it in threads])  # PTRACE_SEIZE
rest()""")
assert debugger.said == "0 0"
write_list(debugged=debugged)
assert watch("20M", "third", grace="0s").wait(30) == 0
assert events("third", "stopped")[0]["survivors"] == []
