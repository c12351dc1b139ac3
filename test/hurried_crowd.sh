#!/bin/sh
# Hurries half of the largest garden back to the tick on which it has just flashed, in the built
# program, $PROGRAM. Each run should take well under a second.
set -eu

run() {
  echo "add 100000 at 0; flashes 100000; hurry 1-50000 by 50; hurry 1-50000 by 50; $1" |
    timeout 10 "$PROGRAM" > out
}

run 'run 3'
grep -qxF 'Ran 3 rounds (300,000 flashes).' out

# The sum is of the flashes from a queue that searched for each timer's place from the back.
run 'flashes 300000'
[ "$(grep flashes out | cksum)" = '162864237 27544442' ]
