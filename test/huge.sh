#!/bin/sh
# Runs the built program, $PROGRAM, on fleets so large that a code or a place scores more than may
# be written as points. They're refused with every kind of right --if, and a wrong one comes first.
set -eu
. "$(dirname "$0")/helpers.sh"

for boats in 99999 100000 100001; do
  awk -v boats="$boats" 'BEGIN {
    print "discards 0"
    for (boat = 1; boat <= boats; boat++) print "B" boat ": 1"
  }' > in

  expect_exit 4 'too large to count' "$PROGRAM" in
  for result in 1 "$boats" DNF DNF=21 RDG=2.5 "$boats/RDG=1" 99999/SCP=100000; do
    expect_exit 4 'too large to count' "$PROGRAM" --if "B1:$result" in
  done

  expect_exit 2 "the places run from 1 to $boats" "$PROGRAM" --if "B1:$((boats + 1))" in
done
