#!/bin/sh
# Runs 200,000 trials of 300 jobs through the built program, with its real vector instructions and
# threads.
set -eu

here=$(dirname "$0")
tempest=$here/../samples/tempest.txt

# The seed gives the saved report, on any number of cores.
for cores in 1 3 4; do
  STET_CORES=$cores "$PROGRAM" "$tempest" --all > report
  diff "$here/expected/tempest.txt" report
done
