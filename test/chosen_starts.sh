#!/bin/sh
# Fills the largest garden one lantern at a time, in the built program, $PROGRAM.
set -eu

# The random numbers are our own, so that every awk gives the same starts.
awk 'function draw() { return state = state * 48271 % 2147483647 }
  BEGIN {
    state = 1
    for (i = 0; i < 100000; i++) {
      whole = draw() % 100
      printf "add at %d.%09d\n", whole, draw() % 1000000000
    }
  }' > script

timeout 60 "$PROGRAM" < script > out
grep -qxF 'Added lantern 100000, making 100000.' out
[ "$(grep -c '|' out)" = 100000 ]
