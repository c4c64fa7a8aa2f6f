# Reviews

## 2027-01-09, of 24463c3

One bug was found. Every figure below was seen over HTTP, from the built program.

The cases use a pattern in grey, labeled 50 g and 100 m, with a body of 100 rows of 200 stitches and a sleeve of 100 rows of 100. Rows are the body's unless a case says otherwise. **The pool** is three other members, each of whom adds a ball at 400 g, weighs 200 g at the body's end, and weighs 100 g at the sleeve's end.

### Bug: a weighing one row into a section lets a knitter who is short there be told `enough`

**Input.** With the pool, I knit the body like everyone else, but my sleeve takes 2 g a row where theirs took 1 g.
1. Add ball a at 370 g.
2. Reach body row 100 and sleeve row 1, and weigh 168 g.
3. Weigh 148 g, 128 g and 108 g at sleeve rows 11, 21 and 31.

**The right answer** is a high estimate of at least 138 g, so `uncertain` or `short`, with a ball or more to buy as `high`. Three weighings of the sleeve alone each show 2 g a row, and 69 rows are left. NOTES.md says that a knitter's high estimate "always keeps up with their own weighings: overall, in each color, and in each of its sections", and README.md allows weighing across sections.

**The program** says `enough` for my 108 g, with a high estimate of 99.55 g and 0 balls to buy. I'd run out 30 g short. If step 2 is done one row sooner (170 g at the body's end), the same knitting is `uncertain`, with a high estimate of 164.51 g and 2 to buy.

It also happens at 1.5 g a row. Add 340 g, and weigh 138.5 g at sleeve row 1 and 93.5 g at row 31. That's `enough`, with a high estimate of 91.76 g for a rest that takes 103.5 g. One row sooner it's `uncertain`, with 123.49 g.

### For the owner to decide

These follow the ticket, README.md or NOTES.md, but each could hurt a knitter.

1. **Should a correction be taken if it leaves a ball weighing more than it started at?** Add a at 100 g, and b at 100 g though it's 50 g. At row 40 send a as 20 g, and b back as the project shows it, since it's untouched. That's `short`. Correcting b to 50 g is accepted, b still weighs 100 g, and the use falls from 80 g to 30 g. Now it's `enough`, with 70 g really in hand for a rest of 220 g, and the designer's amount is 112.5 g for a garment of 300 g. It's as if I'd typed 50, as the ticket asks, but nothing warns me.
2. **Should a weighing that isn't learned from still raise my high estimate?** With the pool, add 420 g and weigh 300 g at row 40, so that the rest takes 330 g. That's `uncertain` (high 397.07 g). It's `enough` (high 298.26 g) if I posted row 1 before adding the ball, or unraveled 5 rows and knitted them again before weighing.
3. **Should one weighing of an unusually heavy section count for more?** One other member finishes, and weighs 200 g of use for the body and 300 g for the sleeve. After my own body of 200 g, 220 g is `enough` for the sleeve (expected 135.26 g, high 217.59 g).
4. **Should someone else's unraveled stretch stay in the pool?** The only other member weighs 50 g of use at row 50, unravels it all, and never weighs again. My 250 g is `enough` on that alone (high 240.13 g).
5. **Should a late joiner who reports in the other order be warned?** With no pool, add 100 g, post row 50, knit to row 55 and weigh 90 g. That's `enough` (high 24.2 g) for a rest of 190 g.
6. **Should a ball that was added at 0 g and left out of a weighing count as weighed?** This is open in NOTES.md. Add a at 50 g and b at 0 g, weigh a at 10 g at row 20, and correct b to 50 g. Then b weighs 0 g, and the designer's amount is 675 g for a garment of 300 g.
7. **Should wrong invitation codes be limited?** The code 1234 was found by counting up from 0000, in a tenth of a second.

### What else was tried, and held

- About 34,000 random reports (rows, unraveling, balls, weighings, undoing, corrections, labels and counts). None got a 500, and a refused correction changed nothing. Every forecast that was read along the way agreed with its own figures and with the balls.
- Random data from four earlier builds, which opened with the same rows and yarn, and took further reports and corrections.
- About 30,000 forecasts for honest knitters of stripes, stranded rows, dots and intarsia. Under 0.2% would have run out with the high estimate.
- Strangers, another member, reused idempotency keys, sixteen callers at once, a kill and restart, and leaving just before a kill. A data file that's cut short, or a second server on the same folder, stops the server from starting.
- Odd names, repeated and unknown JSON fields, and numbers at their limits.
- Patterns of nearly 1 MiB, a project with 2,000 balls, and a pool of 500 projects with 500 weighings each. A forecast from that pool took 1.1 s, and twelve at once took up to 4.3 s.

## 2027-01-09, second review, of 4635ce8

Two more bugs were found, and the one above is still open. Every figure below was seen over HTTP, from the built program. Every color is labeled 50 g and 100 m, unless a case says otherwise.

### Bug 1: honest weighings of a motif's colors cut the main color's estimate to under a third

**Input.** The pattern has a body of 100 rows of 200 grey stitches. Its intarsia motif has 60 rows, each with 170 grey stitches and 10 each of red, green and white. Every stitch takes 0.01 g, so the garment takes 302 g of grey and 6 g of each other color.
1. I cast on, and set 5 grey balls unopened (250 g) and 1 of each other color.
2. Another member adds 400 g of grey and 50 g of each other color, finishes both sections, and weighs 98 g of grey. I'm rightly `short`, with an expected need of 302 g.
3. They weigh 44 g each of red, green and white.

**The right answer** is still `short`, with about 302 g of grey for me and for the designer. The only weighing of grey says so, it covers the whole garment, and no other weighing contradicts it. SPEC.md promises realistic amounts, and NOTES.md says that a small intarsia motif is only overestimated, until its weighings correct that.

**The program** says `enough`, with 0 balls to buy. My grey's expected need is 87.98 g and its high one 208.1 g, so I'd run out 52 g short. The designer gets the same figures, and 2 balls as `expected`.

It also shows in these ways:
- **With more finishers.** With five motif colors of 5 stitches a row, three members who each weigh 305 g of grey use still leave my 250 g `enough` (expected 94.68 g, high 194.69 g).
- **With knitters who differ** by 12% in tightness and 4% by color. In the first pattern, a newcomer would have run out with the designer's `high` amount in 89 of 90 groups with one finisher, and in 42 of 90 with two. With a motif of one color and one finisher, it was 1 of 90.
- **In my own forecast, with no pool.** Add a grey sleeve of 100 rows of 100, which takes 100 g. Add 342 g of grey, finish the body and motif, and weigh 40 g: it's `short`. Weigh the motif's colors as above, and it's `uncertain`, with an expected need of 24.29 g.
- **Without colorwork.** In a pattern without labels, follow that body with a collar of three stripes, each 30 rows of 200, in lighter yarns that take 15 g each. After three finishers have each weighed 200 g of grey use, the designer's grey is 112.26 g, and its `high` is 180.23 g.

The first input gave about the right amount when the other member weighed their grey six times along the way.

### Bug 2: a late joiner who unravels, and does as README.md says, has that yarn counted twice

**Input.** Use the first review's pattern and pool, and knit as the pool does.
1. Join partway: post body row 60, add ball a at 150 g, and weigh it at 150 g. The rest takes 180 g, and it's `short`.
2. Unravel 50 rows, which gives back 100 g.
3. Add that as ball b at 100 g. README.md says: "If you later unravel past that point, add that yarn as a new ball at its full weight." It asks for no weighing, and one that puts the yarn with ball a gets 409 `heavier_than_before`, with the same advice.
4. Knit ball b up again, and post row 60.

**The right answer** is `short` by 30 g throughout, or at least never `enough`. I end with the rows and the yarn that I had at step 1. SPEC.md says that unraveled work is never counted twice. NOTES.md excuses yarn that's "wrongly added as a new ball", but this was added as instructed.

**The program** says `uncertain` at step 3, with an expected surplus of 70 g. At step 4 it says `enough`, with 250 g left, a high estimate of 244.05 g and 0 balls to buy. It's still `enough` at the body's end. A weighing of both balls after step 3 or 4 puts it right.

### For the owner to decide

These go on from the list above.

8. **Should the expected need follow my own weighings sooner, when they all agree?** Take the first review's pattern without labels, and a dozen finishers like its pool. I weigh every ten rows up to row 50, always at twice their pace. With 340 g left for a rest of 400 g, I'm `uncertain`, and shown an expected need of 270.3 g. At half their pace, 130 g is `short` for a rest of 100 g.
9. **Should one member's projects count as that many knitters?** One tight knitter finishes that pattern ten times, with 240 g each. The designer's `high` amount is then 297.29 g, which doesn't do for a typical knitter's 300 g, though it's meant for a loose one.

### What else was tried, and held

- Sections that take from 0.15 to 6 times the body's yarn per stitch. With a dozen finishers, the garment's amount was within 6%. With fewer it could be far off, as in bug 1.
- A color that goes from intarsia to plain rows within a section. The high estimate covered it.
- A designer who leaves, and a newcomer who takes their name and gets nothing of theirs. A leaver's projects left the pool within about 10 ms. Members' names that differ only in case or in how ä is encoded count as one.
- Withdrawing a pattern as someone casts on (300 times), paging while patterns are withdrawn, and publishing a pattern again as it was shown.
- Idempotency keys on undoing, casting on and publishing, and the same key for another color or member.
- Twelve kills during 12,000 unravelings by eight callers who retried. Each counted once.
- A data folder that's reached through a link, one that's replaced while in use (503), and files that can't grow (507). Nothing acknowledged was lost.
- One member with 200 projects of a pattern of nearly 1 MiB. A forecast took 0.5 s.
