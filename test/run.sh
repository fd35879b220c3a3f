#!/bin/sh
# Tests the output and exit codes of the built program, $PROGRAM. It runs in an empty folder.
set -eu
. "$(dirname "$0")/expect.sh"

echo '(a + b)/c' > formulas
expect_exit 0 "$PROGRAM" speak formulas
expect_text out 'fraction a plus b over c close fraction'

echo '1/2x' > formulas
expect_exit 1 "$PROGRAM" speak < formulas
expect_text err 'line 1, column 4: a/bc can mean two things'

expect_exit 2 "$PROGRAM" speak missing
expect_text err 'no such file or folder'

expect_exit 0 "$PROGRAM" --help
expect_text out usage
