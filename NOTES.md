# Notes

## Open questions
- SPEC.md asks for even gaps "within a small tolerance", and gives no figure. Here every gap has to
  be within 1% of the period divided by the number of lanterns.

## Rules that must always hold
1. Every living lantern has exactly one pending timer.
2. A lantern that I removed never flashes again.
3. Time never runs backwards.
4. Lanterns flash in the order that a slow scan of all the timers would give.
5. A lantern moves its next flash part of the way towards the midpoint of the flashes on either side
   of its own, and never past it.
6. Left alone, the garden settles to even gaps, and stays that way.
7. A hundred lanterns run through several million flashes in seconds, and memory doesn't grow.
