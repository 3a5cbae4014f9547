#!/bin/sh
# Runs the built program, $PROGRAM, on a study that's large in each direction in turn.
set -eu
device=$(dirname "$0")/../examples/device.txt

# Prints $1 systems of $2 equations. Their diagonals are large, so doubles can solve them all.
systems() {
  awk -v count="$1" -v size="$2" 'BEGIN {
    for (s = 0; s < count; s++) {
      print "system s" s
      for (i = 0; i < size; i++) {
        for (j = 0; j < size; j++) printf "%.6f ", rand() - 0.5 + (i == j ? size : 0)
        printf "= %.6f\n", rand() + 0.1
      }
    }
  }'
}

# Takes the start of the report's first line, and then the program's arguments. It tries each rule
# for stopping.
expect_recommendation() {
  heading=$1
  shift
  for rule in exact fixed 5e-13; do
    "$PROGRAM" --tolerance 1e-12 --stop "$rule" "$@" > out
    grep -q "^$heading" out
    grep -q '^Cheapest: ' out
  done
}

systems 5000 8 > many
expect_recommendation 'Tried 20 combinations on 5,000 samples' "$device" many

systems 1 300 > wide
expect_recommendation 'Tried 20 combinations on 1 sample' "$device" wide

sed '/^format/s/$/ fused=30/' "$device" > fused_device
expect_recommendation 'Tried 20 combinations on 5,000 samples' fused_device many
expect_recommendation 'Tried 20 combinations on 1 sample' fused_device wide

for bits in $(seq 1 52); do
  echo "format f$bits exponent=8 fraction=$bits add=$bits multiply=$bits divide=$bits convert=1"
done > every_width
systems 3 8 > few
expect_recommendation 'Tried 24,804 combinations on 3 samples' every_width few

printf 'system extremes\n1e300 1e-9999 = 1e300\n1e-9999 1e300 = 3e299\n' > extremes
expect_recommendation 'Tried 20 combinations on 1 sample' "$device" extremes
expect_recommendation 'Tried 20 combinations on 1 sample' fused_device extremes

# The first number gets 100,000 more digits, and another is as small as a number can be.
awk 'NR == 2 { for (i = 0; i < 1000; i++) $1 = $1 sprintf("%0100d", 1) }
  NR == 3 { $1 = "1e-9999" }
  { print }' wide > wide_and_long
expect_recommendation 'Tried 20 combinations on 1 sample' "$device" wide_and_long

# No count suits the narrow formats here, so they make every correction that's allowed.
expect_recommendation 'Tried 20 combinations on 3 samples' --max-corrections 20000 "$device" few

# This system has no answer, and some of its trials never repeat one, so they run to the largest -n.
printf 'system none\n0.1 0.3 = 1\n0.3 0.9 = 2\n' > none
for rule in exact fixed 5e-7; do
  code=0
  "$PROGRAM" --details --stop "$rule" -n 100000 "$device" none > out || code=$?
  [ "$code" = 1 ]
  grep -q ' 100000 .* stalled: out of corrections$' out
done
