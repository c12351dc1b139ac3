#!/bin/sh
# Fills the largest garden one lantern at a time, which has to take under a minute. Run it from the
# project's top, after `stet build`. The development build of `stet test --scripts` would take two.
set -eu

PROGRAM="$PWD/tmp/main"
folder=$(mktemp -d)
trap 'rm -r "$folder"' EXIT
cd "$folder"

# The random numbers are our own, so that every awk gives the same starts.
awk 'function draw() { return state = state * 48271 % 2147483647 }
  BEGIN {
    state = 1
    for (i = 0; i < 100000; i++) {
      whole = draw() % 100
      printf "add at %d.%09d\n", whole, draw() % 1000000000
    }
  }' > script

timeout 60 "$PROGRAM" < script > out
grep -qxF 'Added lantern 100000, making 100000.' out
[ "$(grep -c '|' out)" = 100000 ]

# The sum is of the output from a version that sorted the whole queue and drew every gap.
[ "$(cksum < out)" = '287426543 23475390' ]
