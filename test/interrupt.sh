#!/bin/sh
# Stops the built program, $PROGRAM, during a run that would take days. Its output goes to a file,
# which has to hold all that the commands before that run printed.
set -eu

finished='add 100; settle; list'
echo "$finished" | "$PROGRAM" > expected

: > out
echo "$finished; run 99999999999" | timeout 30 "$PROGRAM" > out &
running=$!

# Waits for up to ten seconds, so that a slow machine isn't mistaken for lost output.
for _ in $(seq 100); do
  if cmp -s expected out; then break; fi
  sleep 0.1
done

kill "$running"
wait "$running" || true
cmp expected out
