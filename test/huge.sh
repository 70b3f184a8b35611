#!/bin/sh
# Runs the built program, $PROGRAM, on fleets so large that a code or a place scores more than may
# be written as points. They're refused with every kind of right --if, and a wrong one comes first.
set -eu

expect_refusal() {
  expected_code=$1
  reason=$2
  shift 2
  code=0
  "$PROGRAM" "$@" > out 2> err || code=$?
  [ "$code" = "$expected_code" ] && [ ! -s out ] && grep -qF "$reason" err \
    || { echo "$*: expected '$reason', but got exit code $code: $(cat err)"; exit 1; }
}

for boats in 99999 100000 100001; do
  awk -v boats="$boats" 'BEGIN {
    print "discards 0"
    for (boat = 1; boat <= boats; boat++) print "B" boat ": 1"
  }' > in

  expect_refusal 4 'too large to count' in
  for result in 1 "$boats" DNF DNF=21 RDG=2.5 "$boats/RDG=1" 99999/SCP=100000; do
    expect_refusal 4 'too large to count' --if "B1:$result" in
  done

  expect_refusal 2 "the places run from 1 to $boats" --if "B1:$((boats + 1))" in
done
