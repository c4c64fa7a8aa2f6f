# Reviews

## 2027-01-09, of 24463c3

One bug was found. Every figure below was seen over HTTP, from the built program.

The cases use a pattern in grey, labeled 50 g and 100 m, with a body of 100 rows of 200 stitches and a sleeve of 100 rows of 100. Rows are the body's unless a case says otherwise. **The pool** is three other members, each of whom adds a ball at 400 g, weighs 200 g at the body's end, and weighs 100 g at the sleeve's end.

### Bug: a weighing one row into a section lets a knitter who is short there be told `enough`

**Input.** With the pool, I knit the body like everyone else, but my sleeve takes 2 g a row where theirs took 1 g.
1. Add ball a at 370 g.
2. Reach body row 100 and sleeve row 1, and weigh 168 g.
3. Weigh 148 g, 128 g and 108 g at sleeve rows 11, 21 and 31.

**The right answer** is a high estimate of at least 138 g, so `uncertain` or `short`, with a ball or more to buy as `high`. Three weighings of the sleeve alone each show 2 g a row, and 69 rows are left. NOTES.md says that a knitter's high estimate "always keeps up with their own weighings: overall, in each color, and in each of its sections", and README.md allows weighing across sections.

**The program** says `enough` for my 108 g, with a high estimate of 99.55 g and 0 balls to buy. I'd run out 30 g short. If step 2 is done one row sooner (170 g at the body's end), the same knitting is `uncertain`, with a high estimate of 164.51 g and 2 to buy.

It also happens at 1.5 g a row. Add 340 g, and weigh 138.5 g at sleeve row 1 and 93.5 g at row 31. That's `enough`, with a high estimate of 91.76 g for a rest that takes 103.5 g. One row sooner it's `uncertain`, with 123.49 g.

### For the owner to decide

These follow the ticket, README.md or NOTES.md, but each could hurt a knitter.

1. **Should a correction be taken if it leaves a ball weighing more than it started at?** Add a at 100 g, and b at 100 g though it's 50 g. At row 40 send a as 20 g, and b back as the project shows it, since it's untouched. That's `short`. Correcting b to 50 g is accepted, b still weighs 100 g, and the use falls from 80 g to 30 g. Now it's `enough`, with 70 g really in hand for a rest of 220 g, and the designer's amount is 112.5 g for a garment of 300 g. It's as if I'd typed 50, as the ticket asks, but nothing warns me.
2. **Should a weighing that isn't learned from still raise my high estimate?** With the pool, add 420 g and weigh 300 g at row 40, so that the rest takes 330 g. That's `uncertain` (high 397.07 g). It's `enough` (high 298.26 g) if I posted row 1 before adding the ball, or unraveled 5 rows and knitted them again before weighing.
3. **Should one weighing of an unusually heavy section count for more?** One other member finishes, and weighs 200 g of use for the body and 300 g for the sleeve. After my own body of 200 g, 220 g is `enough` for the sleeve (expected 135.26 g, high 217.59 g).
4. **Should someone else's unraveled stretch stay in the pool?** The only other member weighs 50 g of use at row 50, unravels it all, and never weighs again. My 250 g is `enough` on that alone (high 240.13 g).
5. **Should a late joiner who reports in the other order be warned?** With no pool, add 100 g, post row 50, knit to row 55 and weigh 90 g. That's `enough` (high 24.2 g) for a rest of 190 g.
6. **Should a ball that was added at 0 g and left out of a weighing count as weighed?** This is open in NOTES.md. Add a at 50 g and b at 0 g, weigh a at 10 g at row 20, and correct b to 50 g. Then b weighs 0 g, and the designer's amount is 675 g for a garment of 300 g.
7. **Should wrong invitation codes be limited?** The code 1234 was found by counting up from 0000, in a tenth of a second.

### What else was tried, and held

- About 34,000 random reports (rows, unraveling, balls, weighings, undoing, corrections, labels and counts). None got a 500, and a refused correction changed nothing. Every forecast that was read along the way agreed with its own figures and with the balls.
- Random data from four earlier builds, which opened with the same rows and yarn, and took further reports and corrections.
- About 30,000 forecasts for honest knitters of stripes, stranded rows, dots and intarsia. Under 0.2% would have run out with the high estimate.
- Strangers, another member, reused idempotency keys, sixteen callers at once, a kill and restart, and leaving just before a kill. A data file that's cut short, or a second server on the same folder, stops the server from starting.
- Odd names, repeated and unknown JSON fields, and numbers at their limits.
- Patterns of nearly 1 MiB, a project with 2,000 balls, and a pool of 500 projects with 500 weighings each. A forecast from that pool took 1.1 s, and twelve at once took up to 4.3 s.
