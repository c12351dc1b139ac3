# Reviews

## 2027-01-06, at c9b814f: no bug found

### What I tried
- 6,000 random scripts against a model of my own, with ties, one-tick gaps, hurries to now, changes
  of strength, extreme seeds and `compare`. Every flash, timer, "off by" figure, verdict and table
  matched, apart from the pictures and `settle`'s in-between rows, which weren't compared. Left alone
  afterwards, each garden settled, and stayed within 1% as the strength changed.
- The 16 given cases, and README.md's examples.
- Numbers and ranges at and past their limits, odd percentages, CR LF, a byte-order mark, bad UTF-8,
  control characters, no last newline, closed input, a full disk, and the program piped into itself.
- The prompt on a terminal, with mistakes, Ctrl-D and Ctrl-C.
- Size: 100 lanterns ran 100 million flashes in 1.5 s, and a longer run held steady at 1.7 MB. 1,000
  on one tick settled in 6 s. 100,000 ran 100 rounds in 0.2 s, scattered or on one tick.

### For the owner to decide
Each follows from something that README.md or NOTES.md already says.

1. **Should a hurry past now be refused?** It's NOTES.md's open question, and the ticket's own
   experiment meets it. `add 5 at 10; settle; hurry 1 by 25; settle` stops with exit code 1, since
   lantern 1 is due in 20% of a period. After `add 100; settle`, `hurry A by 15` is refused for 14 of
   the 100 lanterns, and it takes a `list` to know which.
2. **Should `settle within 1` call a settled garden "Not settled"?**
   `add 5 at 10; settle; settle within 1` draws a strip that's off by 0.2%, and then prints
   `Not settled after 1 round (5 flashes).` `compare 75 within 1` likewise shows `>1`. Settling takes
   two even rounds, counted afresh each time, so a script that steps with `settle within 1` never
   sees it settle. NOTES.md says so, but `help` and README.md don't.
3. **Is it all right that adding a crowd one by one takes minutes?** It's the only way to give each
   lantern a chosen start. A script of `add at P` lines, each with a random P, took 1.3 s for 10,000
   lanterns, 14 s for 30,000 and 184 s for 100,000. You decided that every `add` draws its strip, but
   this cost isn't stated.
4. **Is the slow case after a hurry worth mending?**
   `add 100000 at 0; flashes 100000; hurry 1-50000 by 50; hurry 1-50000 by 50; run 3` took 21 s, as
   README.md warns. A tenth of that size took 0.2 s. I found no ordinary way into it.

### What's called proved
README.md said that no command brings back a removed lantern. The proof doesn't stop a `remove` from
freeing the highest number for the next `add`. In a scratch copy with that slip, every claim still
proved, and `add 3; remove 3; add` made a new lantern 3. The slow model's test caught it, and the
program as committed is right.
