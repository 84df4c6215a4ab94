#!/bin/sh
# Runs 100,000,000 trials of 300 jobs. That takes a minute in the build that a plain `stet test`
# gives its scripts, so run it by hand:
#
#     stet build -o tmp/odds && PROGRAM=tmp/odds slow/long-run.sh
#
# A long run has more parts, and a longer pilot run, which chooses other jobs to draw. The saved
# report comes from a version that drew every job in every trial.
set -eu

here=$(dirname "$0")
"$PROGRAM" "$here/../samples/tempest.txt" --trials 100000000 | diff "$here/tempest-100-million.txt" -
