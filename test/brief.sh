#!/bin/sh
# Runs the built program, $PROGRAM, with and without --brief, on the largest fleet that it accepts.
set -eu

# Ten of the 1,000 boats are level, and the rest are far behind.
awk 'BEGIN {
  print "discards 1"
  for (boat = 1; boat <= 1000; boat++) {
    printf "B%d:", boat
    for (race = 1; race <= 24; race++) printf " %d", (boat <= 10 ? 1 : 100 + boat)
    print ""
  }
}' > in
"$PROGRAM" in > full
"$PROGRAM" --brief in > brief

[ "$(grep -Ec '^B[0-9]+ +23 +10% +10% +10% +30%$' brief)" = 10 ] \
  || { echo "expected ten level boats in the brief table"; exit 1; }

# Below its table, the brief report is the full one without the counts.
sed -n '/^B1$/,$p' full | grep -Ev '^  (Gold|Silver|Bronze|No medal|All orders) +[0-9,]+$' > trimmed
[ -s trimmed ] || { echo "expected the sailors' sections in the full report"; exit 1; }
sed -n '/^B1$/,$p' brief | cmp - trimmed
