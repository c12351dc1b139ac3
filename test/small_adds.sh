#!/bin/sh
# Makes 500 small adds to each of several gardens that are nearly full, in the built program,
# $PROGRAM. Wherever its lanterns go, an add should take a fraction of the time that a round does.
set -eu

# The limit is a round and a half for each add, so that it suits any machine, and either build.
started=$(date +%s%3N)
echo 'add 99000; run 750' | timeout 60 "$PROGRAM" > out
limit=$(awk "BEGIN { print ($(date +%s%3N) - $started) / 1000 }")

for garden in 'add 99000' 'add 99000 at 50' 'add 99000; run 20; flashes 500'; do
  for start in 'rand() * 99' 'i / 6' '99 - i / 6' '50' 'i % 2 * 99'; do
    for count in 1 2; do
      echo "$garden" > script
      awk "BEGIN { srand(1); for (i = 0; i < 500; i++) printf \"add $count at %.10f\n\", $start }" \
        >> script

      echo "$garden, and then add $count at $start"
      timeout "$limit" "$PROGRAM" < script > out
      [ "$(tail -n 1000 out | grep -c '|')" = 500 ]
      grep -qF "making $((99000 + 500 * count))." out
    done
  done
done
