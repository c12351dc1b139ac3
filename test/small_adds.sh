#!/bin/sh
# Makes 2,000 small adds to each of several gardens that are nearly full, in the built program,
# $PROGRAM. Each run should take about a second, wherever its lanterns go.
set -eu

for garden in 'add 96000' 'add 96000 at 50' 'add 96000; run 20; flashes 500'; do
  for start in 'rand() * 99' 'i / 21' '99 - i / 21' '50' 'i % 2 * 99'; do
    for count in 1 2; do
      echo "$garden" > script
      awk "BEGIN { srand(1); for (i = 0; i < 2000; i++) printf \"add $count at %.10f\n\", $start }" \
        >> script

      echo "$garden, and then add $count at $start"
      timeout 7 "$PROGRAM" < script > out
      [ "$(tail -n 4000 out | grep -c '|')" = 2000 ]
      grep -qF "making $((96000 + 2000 * count))." out
    done
  done
done
