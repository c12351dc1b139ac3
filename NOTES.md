# Notes

## Open questions
- SPEC.md asks for even gaps "within a small tolerance", and gives no figure. Here every gap has to
  be within 1% of the period divided by the number of lanterns. A larger figure would settle sooner.
- SPEC.md speaks of a hundred lanterns. Do gardens of thousands matter? They're allowed, but:
  - `settle` takes a minute for 2,000 that start together, hours for 10,000 and months for 100,000,
    and gives no warning. It could warn first, or the limit on lanterns could be lower.
  - Each `add` or `remove` draws the strip, which looks at every lantern. So a script that adds them
    one at a time takes 2 s for 10,000 and minutes for 100,000. A script could skip those strips.
- Ctrl-C is the only way to stop a long command, and it ends the program, so the garden is lost. At
  a prompt it could stop just that command.

## Rules that must always hold
1. Every living lantern has exactly one pending timer.
2. A lantern that I removed never flashes again.
3. Time never runs backwards.
4. Lanterns flash in the order that a slow scan of all the timers would give.
5. A lantern moves its next flash part of the way towards the midpoint of the flashes on either side
   of its own, and never past it.
6. Left alone, the garden settles to even gaps, and stays that way.
7. A hundred lanterns run through several million flashes in seconds, and memory doesn't grow.

## Other rules
- A garden holds at most 100,000 lanterns. In a much larger one, nudges lost to rounding could keep
  it from settling.
- The clock rests on the latest flash, so an empty garden can't be run.
- A new lantern counts the garden's latest flash as seen. The very first flash has none before it,
  and isn't nudged.
- A flash that was seen still counts if its lantern is then removed.
- A lantern that sees no other flash before its own next one isn't nudged.
- Lanterns are numbered from 1, and a number is never used again.
- `settle` stops after two rounds in a row of even gaps, so it always runs at least two.
- "Off by" is measured between the pending timers, and is rounded up.
- A start is a whole number of ticks, so a percentage that needs more than 10 decimal places is
  refused, and not rounded. A count is written in digits alone.
- Removing a range skips the numbers that aren't living, and is a mistake if none is.
- A mistake changes nothing, and drops the rest of its line. At a prompt, the session goes on.
- A blank command is skipped.
- There's a prompt only if both the input and the output are a terminal.
- On a terminal, `watch` and `settle` pause for 80 ms after each strip.
- Output to a file or a pipe is written out after each command, and after each strip of `watch` and
  `settle`. So Ctrl-C loses nothing that a finished command printed.
- The seed is 1 unless it's given, so the same commands always give the same output.
