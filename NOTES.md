# Notes

## Rules that must always hold
1. Every living lantern has exactly one pending timer, and one that I removed never flashes again.
2. Time never runs backwards.
3. Lanterns flash in the order that a slow scan of all the timers would give.
4. A lantern moves its next flash towards the midpoint of the flashes on either side of its own, and
   never past it. It goes the share of the way that the strength gives at that moment, less any part
   of a tick. The one exception is that a hurried lantern drops any nudge that was on its way to it.
5. `hurry` moves only the lanterns that I name, and setting the strength moves none.
6. At every allowed strength, the garden settles when left alone, even after a `hurry`. Until I next
   add, remove or hurry a lantern, it then stays within 1% of even, however I change the strength,
   and `settle` never calls it "Not settled".
7. A hundred lanterns run through several million flashes in seconds, and memory doesn't grow.
8. A garden never has more than 100,000 lanterns, or 10,000 at a strength under 50, even in a trial.
9. `compare` leaves no trace. Whatever follows gives the same output as if it had never been typed.
10. A trial takes exactly the rounds that the real garden would, with that strength and those
    newcomers.
11. In a crowd's strip, no gap that's more than 50% off is hidden. A narrow one shows as `▁` or `▒`,
    and a wide one shows at its middle as `▇`, `█` or `▒`.

## Other rules
Lanterns and flashes
- Lanterns are numbered from 1.
- The clock rests on the latest flash, so an empty garden can't be run.
- A new lantern counts the garden's latest flash as seen.
- A flash that was seen still counts if its lantern is then removed.
- A lantern that sees no other flash before its own next one isn't nudged.
- A lantern can be hurried to the very tick that the clock rests on, even if it has just flashed there.
- The strength stays as it was set when the garden is emptied.

Settling and strips
- A round is even if the gap before each of its flashes is within 1% of even. Only `settle within 1`
  says "Even for 1 round". A larger limit that ends on one even round says "Not settled", and
  `compare` with `within 1` always shows `>1`.
- "Off by" is measured between the pending timers, and is rounded up.
- In a strip, a gap touches the columns of the timers at both its ends. Its middle is its start plus
  half its length, rounded down to a tick, and wraps around the period.

Commands and mistakes
- A blank command is skipped.
- A start is a whole number of ticks, so a percentage that needs more than 10 decimal places is
  refused, and not rounded.
- A count is written in digits alone. A seed in `compare` is a count, so it can't be 0 or negative,
  as `--seed` can.
- Removing or hurrying a range skips the numbers that aren't living, and is a mistake if none is.
- A trial is held to the limit on lanterns for its own strength, and not for the garden's.
- A command that would break both limits on lanterns is told of 10,000.
- A mistake drops the rest of its line. At a prompt, the session goes on.
- The line number in a script's mistake counts every line.

Input and output
- There's a prompt only if both the input and the output are a terminal.
- On a terminal, `watch` and `settle` pause for 80 ms after each strip.
- A script is read as it runs, so one that's rewritten meanwhile may run as a mix of both versions.
- Output to a file or a pipe is written out after each strip of `watch` and `settle`, so Ctrl-C
  loses no strip that has been drawn.
- The seed is 1 unless it's given, so the same commands always give the same output.
