#!/bin/sh
# Tests the output and exit codes of the built program, $PROGRAM. It runs in an empty folder.
set -eu

echo 'add 2 at 25; flashes 4' | "$PROGRAM" > out
grep -qF '1.625000000000  lantern 2 flashes' out

code=0
echo 'remove 1' | "$PROGRAM" > out 2> err || code=$?
[ "$code" = 1 ]
grep -qF 'no living lantern' err

# A folder is input that can't be read.
code=0
"$PROGRAM" < . > out 2> err || code=$?
[ "$code" = 2 ]
grep -q '^lanterns: ' err

"$PROGRAM" --help | grep -q usage
