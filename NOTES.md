# Notes

## Open questions
None.

## Rules that must always hold
1. My progress is exactly the stitches in the rows still standing. What I unravel and knit again counts once.
2. Starting a new ball never looks like negative use.
3. I'm told that there's enough only when the high estimate fits in the yarn that I have, with unopened balls at their label's weight.
4. Nobody else can see or change my project. Others get only pooled estimates, and are never shown my labels or counts.
5. The pattern that I'm knitting never changes or disappears under me.
6. What the service has acknowledged isn't lost, and a retry with the same idempotency key, within 24 hours, isn't counted twice.
7. Where there's an invitation code, nobody joins without it.
8. I'm never told `enough` on the strength of a stretch that no longer counts. That holds at once for my own stretches, and for someone else's from their next weighing of that color.
9. Adding the `high` number of balls to buy to my unopened ones makes an unfinished color `enough`, and adding fewer doesn't.
10. Opening a ball, or changing a count or a label, never changes my yarn used.
11. A count of unopened balls never changes anyone's estimated need.
12. After I correct a ball's starting weight, my forecast and the pool are as if I'd typed that weight in the first place.
13. A correction never changes what a weighing showed, or how many balls are unopened.
14. Allowing for tightness, a color's estimate stays near what its own weighings show, whatever other colors weigh.
15. My high estimate keeps up with my own weighings, in each color and section, even those that aren't learned from. That leaves out a weighing at which a section has shrunk, or before which I unraveled more than the new stitches.
16. If a color has been weighed, and has since had both unraveling and a ball added without `opened`, in either order, its high estimate also covers the stitches unraveled since, even once they're knitted again. The next weighing ends that.
17. A weighing lists every ball that no standing weighing has listed, even one that was added at 0 g.

## Other rules
- Names of sizes, sections, colors and balls have to match exactly, including their case.
- Posting the same row again changes nothing. An earlier row is refused, and has to be posted as unraveling. So a mistyped row that's taken back counts as unraveled, and raises the high estimate until the next weighing.
- A weighing that shows more yarn than before is refused, unless some section has fewer stitches of that color than at the previous one. It can never show more than was added. Only the color's total counts, so yarn may move between balls.
- The gain may be 3 g, plus twice what the stitches that have gone since the previous weighing would weigh at the knitter's heaviest pace. A pace is the grams used per new stitch of that color, from casting on to the first weighing or from one to the next, whether or not that's learned from. Without one, the limit is 3 g.
- For that limit, stitches that have gone and new ones are counted section by section. So knitting a sleeve doesn't make up for unraveling the body.
- A correction holds every weighing since that ball was added to those same limits, at the corrected paces. Only lowering a ball that has been weighed can be refused, so if two balls were mistyped, raise the one before lowering the other.
- A ball that an earlier build let a weighing leave out counts as listed there at 0 g.
- A gain that an earlier build accepted, beyond today's limit, stands in the way of a correction only if that would make the gain larger.
- Unraveled yarn is taken to be knitted again, so those rows cost nothing more. Until they are, or the yarn is weighed, the high estimate covers every stitch left to knit without it. Yarn that's thrown away shows only at the next weighing.
- Rule 16 covers a stitch as often as it was unraveled. Removing the ball ends it too, and undoing the weighing brings it back. A ball that was added before that rule came in is taken not to have been `opened`.
- Yarn that goes with no new stitches is taken as rows that weren't posted yet. So a swatch raises the forecast, as does unraveled yarn that's weighed and then thrown away.
- A late joiner is known by the order of their reports: rows before the first ball, or a first weighing that shows next to no use. One who never weighs is forecast for the whole garment.
- If a color's first weighings show under 3 g of use in all, learning starts at the last of them, as for someone who joins partway. If rows came before the first ball, it starts no sooner than the first weighing after that ball was added.
- Any other weighing that shows under 3 g of use, or no new stitches, is learned from together with the next one.
- Nothing is learned between two weighings if a section has fewer stitches at the second, or if more was unraveled in between than a tenth of the new stitches. Knitting that was waiting to be learned from with that weighing goes with it, and learning starts again from there.
- A stretch, which is the knitting that was measured between two weighings, stops counting once more than a fifth of its stitches have been unraveled, in one go or in several, even if they're knitted again. A stitch that's unraveled twice is still one of them.
- Such a stretch leaves its knitter's forecasts at once, including those of their other projects. It leaves the pool at the project's next weighing of that color, and goes back if that weighing is undone. If nothing else has been measured, the verdict is `unknown`.
- So that unraveling is private, such a stretch stays in the pool for good if its knitter never weighs that color again. Until they do, others can be told `enough` on its strength.
- A stretch that no longer counts can only raise its project's high estimate. That covers the rest of its color at its pace, in proportion to each section's rate, and for other colors it's averaged with the knitter's other weighings.
- A pace that isn't learned from raises the high estimate in the same way. One that shows under 3 g is taken together with the knitting before it. If that's under 3 g in all, it counts only until the next weighing.
- The high estimate never lets go of such a stretch or pace. So someone who starts over tighter, throws unraveled yarn away, or unravels after a misread weighing, may stay `uncertain` with yarn to spare.
- Unraveling that was reported to a build without the rule of a fifth is known only from the rows that stood at each weighing, and at the upgrade. If those rows had been knitted again by then, their stretch still counts.
- Tightness belongs to a project, since needles and yarn change between garments.
- The high estimate aims at one shortage in a hundred among those who have just that much, and allows a few percent for a changing gauge.
- The high estimate doesn't allow for a whole lot of light balls. If every one is 4% under its label, a little over 2% run out late in a garment.
- A weighing that disagrees with the pool counts for less, but a knitter's high estimate always keeps up with their own weighings: overall, in each color, and in each of its sections.
- A stretch that spans sections shows one pace for them all. The high estimate for a section also goes by just the stretches that lie mostly or wholly in it, if those are heavier.
- A color that nobody has weighed goes by the main color, which is the one with the most stitches measured.
- A color that's more than about 40% heavier, or 30% lighter, than a knitter's other colors suggest is taken for another kind of yarn. It's learned from as if someone else had knitted it, and `yarn_factor` then goes by the color of their longest stretch.
- If the whole pool has only one stretch of a color, that's believed even if it was misread, since other colors can't overrule it.
- In a row with several colors, each is first taken to be carried behind the others' stitches, at 0.3 of a stitch. The pattern's weighings correct that. Until they do, a small intarsia motif is overestimated, perhaps several times.
- A high estimate for any stitches is at least 1.4 g over the expected one, to allow for the scale.
- A pattern whose `labels` are empty or null has none.
- A project's label can be replaced, but not taken away. In a pattern with labels, a new one changes the pool at once, without waiting for a weighing.
- A color's `meters` in the amounts are also null if they're too many to state, which takes absurd weighings.
- The balls to buy are the true number, even if they'd take my count past 1,000. That count is refused, so rule 9 can't be acted on there.
- Opening a ball with none unopened gets `none_unopened`, even if its name is taken too, or the color has no label.
- Every wrong invitation code gets 403, however many are tried, so a short code can be guessed.
- When a member leaves, their projects are deleted and leave the pool. Their patterns go too, except those that others are knitting, which then stay for good.
- Pooled estimates name nobody, but while a pattern has one measured project they reflect just that one, and move with its labels. Others can also tell that a pattern is being knitted, and which sections have been weighed.
