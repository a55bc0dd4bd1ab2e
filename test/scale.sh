#!/bin/sh
# Runs the built program on a long run, and on the most tasks and cores that it accepts.
set -e

# Tests the last run's learned row, whose fields are its throughput, worst lag and longest wait.
learned() {
  awk '$1 == "learned" { throughput = $2; lag = $3; wait = $4; ok = ('"$1"') } END { exit !ok }' out
}

"$PROGRAM" --tasks 8 --rounds 500000 > out
learned 'lag < 11 && wait < 2'
grep -q '^Throughput: +' out

"$PROGRAM" --tasks 1000000 --cores 125000 --promise 4 --rounds 10 > out
learned 'wait == 3'
grep -q '^Throughput: +' out

"$PROGRAM" --tasks 1000000 --cores 1000000 --rounds 1 > out
learned 'throughput == 1000000 && lag == 0 && wait == 0'
