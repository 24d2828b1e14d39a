#!/bin/sh
# Tests the output and exit codes of the built program, $PROGRAM. It runs in an empty folder.
set -eu

"$PROGRAM" 3 1 2 | grep -qx 'Ring, clockwise: 3 1 2'
"$PROGRAM" --help | grep -q usage
"$PROGRAM" --help | grep -q -- '--textbook .*announcement'

code=0
"$PROGRAM" 3 1 3 2> err || code=$?
test "$code" = 2
grep -q 'two nodes have the number 3' err
