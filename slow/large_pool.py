#!/usr/bin/env python3
# Runs the cases of test/delays.py one at a time, on a real pool of 8,000 MiB with 64 workers. Run it
# in an empty folder, with the built guard's full path in PROGRAM.
import os
import sys

os.environ["FULL_SIZE"] = "1"
sys.path.insert(0, os.path.join(os.path.dirname(__file__), "../test"))
from delays import CASES
from harness import run_cases

run_cases(CASES, at_once=False)
