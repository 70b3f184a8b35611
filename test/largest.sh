#!/bin/sh
# Runs the built program, $PROGRAM, on the largest fleet that it accepts, with as many contenders as
# that can have, and with one more.
set -eu
. "$(dirname "$0")/helpers.sh"

fleet 1000 24 10 | tee in | "$PROGRAM" > full
expect_contenders full 10
fleet 1000 24 11 | expect_exit 4 'too large to count' "$PROGRAM"

"$PROGRAM" --brief in > brief
[ "$(grep -Ec '^B[0-9]+ +23 +10% +10% +10% +30%$' brief)" = 10 ] \
  || fail "expected ten level boats in the brief table"

# Below its table, the brief report is the full one without the counts.
sed -n '/^B1$/,$p' full | grep -Ev '^  (Gold|Silver|Bronze|No medal|All orders) +[0-9,]+$' > trimmed
[ -s trimmed ] || fail "expected the sailors' sections in the full report"
sed -n '/^B1$/,$p' brief | cmp - trimmed

# The limit counts the contenders that the given results leave, whether they're given or open.
fleet 1000 2 11 | "$PROGRAM" --if B1:DNE > out
expect_contenders out 10
fleet 1000 2 11 | expect_exit 4 'too large to count' "$PROGRAM" --if B1:1
