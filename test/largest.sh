#!/bin/sh
# Runs the built program, $PROGRAM, on the largest regattas that it accepts, and on one boat more.
set -eu

# Prints a fleet of $1 boats after $2 races. The first $3 are level, and the rest are far behind.
fleet() {
  awk -v boats="$1" -v races="$2" -v level="$3" 'BEGIN {
    print "discards 1"
    for (boat = 1; boat <= boats; boat++) {
      printf "B%d:", boat
      for (race = 1; race <= races; race++) printf " %d", (boat <= level ? 1 : 100 + boat)
      print ""
    }
  }'
}

expect_contenders() {
  found=$(grep -c '^  All orders' out)
  [ "$found" = "$1" ] || { echo "expected $1 contenders, but got $found"; exit 1; }

  total=$(grep '^  All orders' out | sort -u | awk '{ print $3 }')
  orders=$(sed -n '1s/.*Finishing orders: \(.*\)\.$/\1/p' out)
  [ "$total" = "$orders" ] || { echo "the counts don't add up to all the orders"; exit 1; }
}

expect_refused() {
  code=0
  "$PROGRAM" "$@" > out 2> err || code=$?
  [ "$code" = 4 ] && [ ! -s out ] || { echo "expected a refusal, but got exit code $code"; exit 1; }
}

started=$(date +%s)
fleet 316 2 316 | "$PROGRAM" > out
level_seconds=$(($(date +%s) - started + 1))
expect_contenders 316
fleet 317 2 317 | expect_refused

fleet 1000 24 10 | "$PROGRAM" > out
expect_contenders 10
fleet 1000 24 11 | expect_refused

# The limit counts the contenders that the given results leave, whether they're given or open.
fleet 1000 2 11 | "$PROGRAM" --if B1:DNE > out
expect_contenders 10
fleet 1000 2 11 | expect_refused --if B1:1

# Runs 316 boats, of which one has the scores $2 and the rest have $3, with the tiebreaks $1.
# Choosing their conditions mustn't take much longer than counting does, on this machine.
expect_quick_advice() {
  {
    printf 'discards 1\ntiebreaks %s\nOdd: %s\n' "$1" "$2"
    awk -v scores="$3" 'BEGIN { for (boat = 2; boat <= 316; boat++) print "B" boat ": " scores }'
  } > in
  limit=$((3 * level_seconds))
  (ulimit -t "$limit"; "$PROGRAM" in > out) || { echo "$*: no report in ${limit}s of CPU"; exit 1; }
  expect_contenders 316
}

# Wherever a boat finishes, every rival is a threat, but it's enough to hold off the odd one.
expect_quick_advice none '1 5' '2 2'

# Given results mustn't slow it either, even where they leave only every other place.
for given in 40 315; do
  arguments=$(awk -v given="$given" 'BEGIN {
    for (at = 1; at <= given; at++) print "--if B" (at + 1) ":" (2 * at) % 317 "/SCP=400"
  }')
  limit=$((3 * level_seconds))
  (ulimit -t "$limit"; "$PROGRAM" $arguments in > out) \
    || { echo "$given given: no report in ${limit}s of CPU"; exit 1; }
  [ "$(grep -c '/SCP=400$' out)" = "$given" ] || { echo "expected $given given boats"; exit 1; }
done
