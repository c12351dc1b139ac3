# Notes

## Open questions
None.

## Rules that must always hold
1. Every living lantern has exactly one pending timer.
2. A lantern that I removed never flashes again.
3. Time never runs backwards.
4. Lanterns flash in the order that a slow scan of all the timers would give.
5. A lantern moves its next flash towards the midpoint of the flashes on either side of its own, and
   never past it. It goes the share of the way that the strength gives at that moment, less any part
   of a tick. Setting the strength moves no timer. The one exception is that a hurried lantern drops
   any nudge that was on its way to it.
6. At every allowed strength, the garden settles when left alone. Once settled it stays within 1% of
   even, however I then change the strength.
7. A hundred lanterns run through several million flashes in seconds, and memory doesn't grow.
8. A garden whose strength is under 50 never has more than 10,000 lanterns, even in a trial.
9. `compare` leaves no trace. Whatever follows gives the same output as if it had never been typed.
10. A trial takes exactly the rounds that the real garden would, with that strength and those
    newcomers.
11. `hurry` moves only the lanterns that I name.
12. Left alone after a `hurry`, the garden settles again.
13. In a crowd's strip, no gap that's more than 50% off is hidden. A narrow one shows as `▁` or `▒`,
    and a wide one shows at its middle as `▇`, `█` or `▒`.
14. Once `settle` has called a garden settled, it never calls it "Not settled" until I add, remove or
    hurry a lantern.

## Other rules
- A garden holds at most 100,000 lanterns. In a much larger one, nudges lost to rounding could keep
  it from settling. A command that would break both this limit and that of 10,000 is told of 10,000.
- A large garden gets no warning that it will be slow, and every `add`, `remove` or `hurry` draws
  its strip.
- The clock rests on the latest flash, so an empty garden can't be run.
- A new lantern counts the garden's latest flash as seen. The very first flash has none before it,
  and isn't nudged.
- A flash that was seen still counts if its lantern is then removed.
- A lantern that sees no other flash before its own next one isn't nudged.
- Lanterns are numbered from 1, and a number is never used again.
- A round is even if the gap before each of its flashes is within 1% of even. Only `settle within 1`
  says "Even for 1 round". A larger limit that ends on one even round says "Not settled", and
  `compare` with `within 1` always shows `>1`.
- The strength stays as it was set when the garden is emptied.
- A trial is held to the limit on lanterns for its own strength, and not for the garden's.
- `compare` checks all its trials before it prints anything, and takes at most 10,000 seeds.
- A seed in `compare` is written as a count, so it can't be 0 or negative, as `--seed` can.
- The line number in a script's mistake counts every line, including those with `compare`.
- "Off by" is measured between the pending timers, and is rounded up.
- In a strip, a gap touches the columns of the timers at both its ends. Its middle is its start plus
  half its length, rounded down to a tick, and wraps around the period.
- A start is a whole number of ticks, so a percentage that needs more than 10 decimal places is
  refused, and not rounded. A count is written in digits alone.
- Removing or hurrying a range skips the numbers that aren't living, and is a mistake if none is.
- A lantern can be hurried to the very tick that the clock rests on, even if it has just flashed there.
- A mistake changes nothing, and drops the rest of its line. At a prompt, the session goes on.
- A script is read as it runs, so one that's rewritten meanwhile may run as a mix of both versions.
- A blank command is skipped.
- There's a prompt only if both the input and the output are a terminal.
- On a terminal, `watch` and `settle` pause for 80 ms after each strip.
- Output to a file or a pipe is written out after each command, each strip of `watch` and `settle`,
  and each line of `compare`. So Ctrl-C loses nothing that a finished command printed.
- The seed is 1 unless it's given, so the same commands always give the same output.
