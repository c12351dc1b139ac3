#!/bin/sh
# Runs the built program, $PROGRAM, at full size. Each run should take well under a second.
set -eu

run() { echo "$1" | timeout 20 "$PROGRAM" > out; }

# Expects the last strip to be flat.
expect_even() { grep '|' out | tail -n 1 | grep -qE '\|(▄){60}\| +(0\.[0-9]|1\.0)%$'; }

# A hundred lanterns run through five million flashes, and end up even.
run 'add 100; run 50000'
grep -qF '(5,000,000 flashes)' out
expect_even

# A crowd that starts on one tick settles, and again after a large hole is made.
run 'add 200 at 0; settle'
expect_even
run 'add 200 at 0; settle; remove 51-150; settle'
expect_even

# The clock passes 64 bits, and keeps every tick.
run 'add at 0; run 10000000; list'
grep -qx '10000000.000000000000  lantern 1 is due' out

# The largest garden, scattered and on one tick. No removed lantern flashes.
for start in '' 'at 0'; do
  run "add 100000 $start; run 10; watch 2; remove 2-50000; list; flashes 100002"
  [ "$(grep -c 'is due' out)" = 50001 ]
  [ "$(awk '$4 ~ /^flashes/ && ($3 == 1 || $3 > 50000)' out | wc -l)" -eq 100002 ]
done

# Half of the largest garden is hurried past the rest, and then all of it is hurried to the clock.
run 'add 100000 at 90; hurry 50001-100000 by 80; hurry 1-100000 by 10; flashes 100000'
grep -qxF 'Hurried 100,000 lanterns.' out
grep -qxF '0.000000000000  lantern 50001 flashes' out
grep -qxF '0.800000000000  lantern 1 flashes, after a gap of 0.800000000000' out

# A settled crowd recovers from a hurry, at the weakest strength, the usual one and the strongest.
for strength in 1 75 99; do
  run "add 100 at 0; settle; nudge $strength; hurry 41-60 by 15.5; settle"
  expect_even
done

# The most seeds, and the largest trials at a weak strength and a strong one.
run 'compare 10 75 adding 6 seeds 1-10000'
[ "$(awk '$2 == 10000 && $3 == 10000' out | wc -l)" -eq 2 ]
run 'add 5000; compare 1 49 adding 5000 seeds 1-10 within 20'
grep -qx '     49      10       0     >20     >20     >20       1' out
run 'add 50000; compare 50 99 adding 50000 seeds 1-3 within 5; settle within 5'
grep -qx '     99       3       0      >5      >5      >5       1' out
grep -qxF 'Not settled after 5 rounds (250,000 flashes).' out

# A crowd settles at the weakest strength and the strongest.
for strength in 1 99; do
  run "nudge $strength; add 100 at 0; settle"
  expect_even
done

# At the usual strength, 100 lanterns take from 470 to 2,351 rounds to settle, over seeds 1 to 8.
run 'compare 75 adding 100 seeds 1-8'
[ "$(awk 'NR == 2 { print $4, $6 }' out)" = '470 2351' ]
