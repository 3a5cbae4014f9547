#!/bin/sh
# Runs the built program, $PROGRAM, on the examples. It starts in an empty folder.
set -eu
examples=$(dirname "$0")/../examples

"$PROGRAM" "$examples/device.txt" "$examples/samples.txt" > out
grep -q '^Cheapest: factor in bfloat, answer in single, residual in single' out

"$PROGRAM" --stop fixed "$examples/device.txt" "$examples/samples.txt" > out
grep -qx 'Always make 3 corrections. The dearest sample is rod, at 159,312.' out
"$PROGRAM" --stop 5e-7 "$examples/device.txt" "$examples/samples.txt" > out
grep -qx 'Allow 3 corrections. The dearest sample is rod, at 195,486.' out

expect_exit() {
  expected=$1
  shift
  code=0
  cat "$examples/device.txt" "$examples/samples.txt" | "$PROGRAM" "$@" 2> err || code=$?
  [ "$code" = "$expected" ] || { echo "$*: exited with $code: $(cat err)" >&2; exit 1; }
}

expect_exit 1 --tolerance 1e-20 > out
expect_exit 0 --stop fixed -n 100000 > out
expect_exit 2 missing > out
if [ -w /dev/full ]; then expect_exit 3 > /dev/full; fi
