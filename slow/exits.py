#!/usr/bin/env python3
# Runs `plan` 40,000 times, while processes with several threads keep exiting. Run it in an empty
# folder, with the built guard's full path in PROGRAM.
import os
import sys

sys.path.insert(0, os.path.join(os.path.dirname(__file__), "../test"))
from harness import plan, start_job, write_list

churners = [
    start_job("""
ready()
while not is_over():
    if os.fork() == 0:
        for _ in range(4): threading.Thread(target=time.sleep, args=(1,)).start()
        os._exit(0)
    os.wait()""")
    for _ in range(3)
]

for job in start_job("ready(); rest()"), churners[0]:
    write_list(job=job)
    for _ in range(20_000):
        plan("1G")
