#!/bin/sh
# Runs the built program, $PROGRAM, on the largest fleets that it accepts with every boat in
# contention, and on one boat more.
set -eu
. "$(dirname "$0")/helpers.sh"

# run_within SECONDS ARGUMENT...
#
# Runs the program with that much CPU time, and saves its report in the file out.
run_within() {
  seconds=$1
  shift
  (ulimit -t "$seconds"; "$PROGRAM" "$@" > out) || fail "$*: no report in ${seconds}s of CPU"
}

# A level fleet's time is nearly all counting. Choosing conditions mustn't take much longer than
# that does, on this machine.
started=$(date +%s)
fleet 316 2 316 | "$PROGRAM" > out
limit=$((3 * ($(date +%s) - started + 1)))
expect_contenders out 316
fleet 317 2 317 | expect_exit 4 'too large to count' "$PROGRAM"

# Wherever a boat finishes, every rival is a threat, but it's enough to hold off the odd one.
fleet_with_odd_boat() {
  printf 'discards 1\ntiebreaks none\nOdd: 1 5\n'
  awk 'BEGIN { for (boat = 2; boat <= 316; boat++) print "B" boat ": 2 2" }'
}

fleet_with_odd_boat | run_within "$limit"
expect_contenders out 316

# Given results mustn't slow it either, even where they leave only every other place.
for given in 40 315; do
  arguments=$(awk -v given="$given" 'BEGIN {
    for (at = 1; at <= given; at++) print "--if B" (at + 1) ":" (2 * at) % 317 "/SCP=400"
  }')
  fleet_with_odd_boat | run_within "$limit" $arguments
  [ "$(grep -c '/SCP=400$' out)" = "$given" ] || fail "expected $given given boats"
done
