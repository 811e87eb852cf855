#!/bin/sh
# Tests the output and exit codes of the built program, $PROGRAM. It runs in an empty folder.
set -e
. "$(dirname "$0")/helpers.sh"

printf 'input x: [m, n]\ny: [n, n] = x\n' > square.shapes
expect_exit 0 "$PROGRAM" square.shapes
expect_text out 'm == n'

printf 'input x: [\377]\n' > binary.shapes
expect_exit 2 "$PROGRAM" binary.shapes
expect_text err "isn't UTF-8"

expect_exit 2 "$PROGRAM" missing
expect_text err 'no such file or folder'

expect_exit 0 "$PROGRAM" --help
expect_text out usage
