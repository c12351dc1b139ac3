#!/bin/sh
# Stops the built program, $PROGRAM, during a run that takes much longer. Its output goes to a file,
# which has to hold all that was known before that run.
set -eu

# Expects the commands in $2, when they're stopped, to have printed all that those in $1 do.
expect_kept() {
  echo "$1" | "$PROGRAM" > expected

  : > out
  echo "$2" | timeout 30 "$PROGRAM" > out &
  running=$!

  # Waits for up to ten seconds, so that a slow machine isn't mistaken for lost output.
  for _ in $(seq 100); do
    if cmp -s expected out; then break; fi
    sleep 0.1
  done

  kill "$running"
  wait "$running" || true
  cmp expected out
}

expect_kept 'add 100; settle; list' 'add 100; settle; list; run 99999999999'

# A comparison's first row is there while the second, which takes 75 times as long, is worked out.
expect_kept 'compare 75 adding 100 seeds 1-50' 'compare 75 1 adding 100 seeds 1-50'
