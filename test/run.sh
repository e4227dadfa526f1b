#!/bin/sh
# Tests the output and exit codes of the built program, $PROGRAM. It runs in an empty folder.
set -eu
. "$(dirname "$0")/expect.sh"

example=$(dirname "$0")/../examples/cabinet.plan
expect_exit 0 "$PROGRAM" "$example"
expect_text out '3  shelf           28 9/16in [2]  13 1/2in      11/16in [1]'
expect_text out '[2]  28 9/16in  from exactly 726mm'

# With plywood that matches its label, the shelves are shorter.
sed 's|ply = 18mm|ply = 3/4in|' "$example" > labeled.plan
expect_exit 0 "$PROGRAM" < labeled.plan
expect_text out '3  shelf           28 1/2in'

echo 'inside = 28 1/2in' | cat "$example" - > conflicting.plan
expect_exit 1 "$PROGRAM" conflicting.plan
expect_text out 'is off by 2.1mm'

expect_exit 2 "$PROGRAM" missing
expect_text err 'no such file or folder'

# A cut list that couldn't be written mustn't look finished.
if [ -w /dev/full ]; then
  expect_exit 3 sh -c '"$PROGRAM" "$1" > /dev/full' sh "$example"
  expect_text err 'the output is incomplete'
fi

expect_exit 0 "$PROGRAM" --help
expect_text out usage
