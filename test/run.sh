#!/bin/sh
# Tests the output and exit codes of the built program, $PROGRAM.
set -eu
. "$(dirname "$0")/helpers.sh"

printf 'discards 0\nAnn: 1\nBo: 2.5\nCy: 9\n' > in
expect_exit 0 'Ann          1  83.3%   16.7%' "$PROGRAM" in
expect_exit 0 '  Ann: 3/SCP=4' "$PROGRAM" --if 'ann: 3/scp=4' in
expect_exit 0 'Ann          1   83%     17%      0%       100%' "$PROGRAM" --brief in

expect_exit 2 'no such file or folder' "$PROGRAM" missing
if [ -w /dev/full ]; then
  expect_exit 3 'the output is incomplete' sh -c '"$PROGRAM" in > /dev/full'
fi

expect_exit 0 usage "$PROGRAM" --help
expect_text out '--if NAME:RESULT'
expect_text out '--brief'
