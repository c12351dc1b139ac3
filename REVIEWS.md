# Reviews

## 2027-01-06, at c9b814f: no bug found

### What I tried
- 6,000 random scripts against a model of my own, with ties, one-tick gaps, hurries to now, changes
  of strength, extreme seeds and `compare`. Every flash, timer, "off by" figure, verdict and table
  matched, apart from the pictures and `settle`'s in-between rows, which weren't compared. Left alone
  afterwards, each garden settled, and stayed within 1% as the strength changed.
- The 16 given cases, and README.md's examples.
- Numbers and ranges at and past their limits, odd percentages, CR LF, a byte-order mark, bad UTF-8,
  control characters, no last newline, closed input, a full disk, and the program piped into itself.
- The prompt on a terminal, with mistakes, Ctrl-D and Ctrl-C.
- Size: 100 lanterns ran 100 million flashes in 1.5 s, and a longer run held steady at 1.7 MB. 1,000
  on one tick settled in 6 s. 100,000 ran 100 rounds in 0.2 s, scattered or on one tick.

### For the owner to decide
Each follows from something that README.md or NOTES.md already says.

1. **Should a hurry past now be refused?** It's NOTES.md's open question, and the ticket's own
   experiment meets it. `add 5 at 10; settle; hurry 1 by 25; settle` stops with exit code 1, since
   lantern 1 is due in 20% of a period. After `add 100; settle`, `hurry A by 15` is refused for 14 of
   the 100 lanterns, and it takes a `list` to know which.
2. **Should `settle within 1` call a settled garden "Not settled"?**
   `add 5 at 10; settle; settle within 1` draws a strip that's off by 0.2%, and then prints
   `Not settled after 1 round (5 flashes).` `compare 75 within 1` likewise shows `>1`. Settling takes
   two even rounds, counted afresh each time, so a script that steps with `settle within 1` never
   sees it settle. NOTES.md says so, but `help` and README.md don't.
3. **Is it all right that adding a crowd one by one takes minutes?** It's the only way to give each
   lantern a chosen start. A script of `add at P` lines, each with a random P, took 1.3 s for 10,000
   lanterns, 14 s for 30,000 and 184 s for 100,000. You decided that every `add` draws its strip, but
   this cost isn't stated.
4. **Is the slow case after a hurry worth mending?**
   `add 100000 at 0; flashes 100000; hurry 1-50000 by 50; hurry 1-50000 by 50; run 3` took 21 s, as
   README.md warns. A tenth of that size took 0.2 s. I found no ordinary way into it.

### What's called proved
README.md said that no command brings back a removed lantern. The proof doesn't stop a `remove` from
freeing the highest number for the next `add`. In a scratch copy with that slip, every claim still
proved, and `add 3; remove 3; add` made a new lantern 3. The slow model's test caught it, and the
program as committed is right.

## 2027-01-06, at 50c7922: no bug found

A second review, which looked where the one above didn't. It didn't check what's called proved.

### What I tried
- The pictures and `settle`'s in-between rows. About 29,700 strips from 2,000 random scripts matched
  a model of my own, whose drawing rules I took from the code, since the spec leaves them open. They
  had lanterns a tick either side of a column's edge, six-digit numbers, gardens either side of 20
  lanterns, and `within` on and beside a power of two.
- Both tickets' promise that scripts keep their answers and their speed. Builds from before `nudge`
  (13e2fdc) and before `hurry` (2d37830) gave today's output for 1,000 random scripts. On ten long
  runs, today's build was at most 5% slower.
- Gardens built to stall on rounding, with each gap as different from the next as a lost nudge allows.
  10,000 lanterns at a strength of 1 settled at 0.5% off, and 100,000 at 50 settled at 0.8%. Steeper
  ones that began just over 1% settled too, as did alternating gaps at strengths of 1 and 99.
- A reader that stalls for 7 s, non-blocking pipes, input that comes a byte at a time, another program
  that waits for each answer, and an 80 MB line. No output was lost.
- A script that's replaced by a rename, deleted, added to or cut short while it runs. The first three
  run the script as it was, and the last stops with exit code 2. For a rewrite in place, see below.
- On a terminal: typing ahead, Ctrl-S, resizing and suspending during `watch`, and hanging up.
- `hurry`, `compare` and `settle` once the clock is past 64 bits, and trials of one or two lanterns.

### For the owner to decide
The four questions above are still open. None of these three breaks a stated rule.

1. **Should a very uneven crowd draw a flat strip?** `add 1000` draws sixty `▁`, beside "724.1%", as
   it does for 72 of the seeds from 1 to 100. Where gaps share a column, a tiny one hides a huge one.
   That's deliberate, but `help` and README.md don't say so, and the strip reads as if every gap were
   narrow and all were alike.
2. **Should README.md say that "off by" can dip under 1% before the garden has settled?** With
   `--seed 131`, `add 4; watch 5` ends with 0.9%, 2.0% and 0.6%. It's measured between the pending
   timers, as NOTES.md says, while a nudge is still on its way. Someone who reads the settling round
   off `watch` would take one that's too early.
3. **Is it all right that a script rewritten in place runs as a mix of both versions?** I ran
   `tmp/main < script` on `add 100`, `run 1000000` and 1,000 lines of `nudge 60`, and during the run
   overwrote the file with `nudge 90` in their place. It ran 453 old lines and 547 new ones, with no
   warning and exit code 0. Only what lay past the first 4 KB was affected. Shells have the same trap.
