#!/bin/sh
# Runs the cases of test/delays.py one at a time, on a real pool of 8,000 MiB with 64 workers. Run it
# in an empty folder, with the built guard's full path in PROGRAM.
set -e
script="$(dirname "$0")/../test/delays.py"
for case in $(sed -n 's/^    \([a-z_]*\),$/\1/p' "$script"); do
  echo "$case"
  FULL_SIZE=1 python3 "$script" "$case"
done
