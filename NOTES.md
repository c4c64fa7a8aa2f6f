# Notes

## Rules that must always hold
1. My progress is exactly the stitches in the rows still standing. What I unravel and knit again counts once.
2. Starting a new ball never looks like negative use. Opening a ball, or changing a count or a label, never changes my yarn used.
3. I'm told that there's enough only when the high estimate fits in the yarn that I have, with unopened balls at their label's weight.
4. Nobody else can see or change my project. Others get only pooled estimates, and are never shown my labels or counts.
5. The pattern that I'm knitting never changes or disappears under me.
6. What the service has acknowledged isn't lost, and a retry with the same idempotency key, within 24 hours, isn't counted twice.
7. Where there's an invitation code, nobody joins without it. A missing or wrong one gets 403 `not_invited`, which doesn't tell whether the name is taken.
8. I'm never told `enough` on the strength of a stretch that no longer counts. That holds at once for my own stretches, in all of my projects, and for someone else's from their next weighing of that color.
9. Adding the `high` number of balls to buy to my unopened ones makes an unfinished color `enough`, and adding fewer doesn't. A count of unopened balls never changes anyone's estimated need.
10. After I correct a ball's starting weight, my forecast and the pool are as if I'd typed that weight in the first place. A correction never changes what a weighing showed, or how many balls are unopened.
11. Allowing for tightness, a color's estimate stays near what its own weighings show, whatever other colors weigh.
12. My high estimate keeps up with my own pace overall, in each color and in each of its sections. That includes weighings that disagree with the pool, that aren't learned from, or whose stretch no longer counts. It leaves out a weighing at which a section has shrunk, or before which I unraveled more than the new stitches.
13. If a color has been weighed, and has since had both unraveling and a ball added without `opened`, in either order, its high estimate also covers the stitches unraveled since. It covers each as often as it was unraveled, even once it's knitted again. Removing the ball ends that, and so does the next weighing, unless it's undone.
14. A weighing lists every ball that no standing weighing has listed, even one that was added at 0 g, or it gets 409 `missing_ball`.

## Other rules

### Reports
- Names of sizes, sections, colors and balls have to match exactly, including their case.
- Posting the same row again changes nothing. An earlier row is refused, and has to be posted as unraveling. So a mistyped row that's taken back counts as unraveled, and raises the high estimate until the next weighing.
- A pattern whose `labels` are empty or null has none.
- A project's label can be replaced, but not taken away. In a pattern with labels, a new one changes the pool at once.
- Setting a count without a label gets 409 `no_label`. Opening a ball with none unopened gets 409 `none_unopened`, even if its name is taken too, or the color has no label. Removing a ball or undoing a weighing leaves the count alone.
- A weighing can show more yarn than before only if some section has fewer stitches of that color than at the previous one, and never more than was added. Too much gets 409 `heavier_than_before`. Only the color's total counts, so yarn may move between balls.
- The gain that a weighing is allowed goes by the heaviest pace from casting on to the color's first weighing or from one to the next, whether or not that's learned from. Without a pace, it's 3 g. Stitches are counted section by section, so knitting a sleeve doesn't make up for unraveling the body.
- A correction holds every weighing since that ball was added to those same limits, at the corrected paces, or it gets 409 `lighter_than_weighed`. A ball that the color doesn't have gets 409 `unknown_ball`. One that hasn't been weighed weighs the corrected amount, and undoing a weighing doesn't undo a correction.
- When a member leaves, their projects are deleted and leave the pool. Their patterns go too, except those that others are knitting, which then stay for good.

### What's learned from
- Learning starts at casting on, except for a late joiner. If a color's first weighings show under 3 g of use in all, it starts at the last of them. If rows came before the first ball, it starts no sooner than the first weighing after that ball was added. A late joiner who never weighs is forecast for the whole garment.
- Any other weighing that shows under 3 g of use, or no new stitches, is learned from together with the next one. So a swatch raises the forecast, as does unraveled yarn that's weighed and then thrown away.
- Nothing is learned between two weighings if a section has fewer stitches at the second, or if more was unraveled in between than a tenth of the new stitches. Knitting that was waiting to be learned from with that weighing goes with it, and learning starts again from there.
- Toward the fifth at which a stretch stops counting, its stitches add up over any number of unravelings, even if they're knitted again. A stitch that's unraveled twice is still one of them. Undoing the weighing that took a stretch out of the pool puts it back there.
- Tightness belongs to a project, since needles and yarn change between garments. It goes by length if the pattern has labels.
- A section that nobody has weighed is estimated from the others, with a wide range.
- A weighing that disagrees with the pool counts for less. But if the whole pool has only one stretch of a color, that's believed even if it was misread.
- A color that's more than about 40% heavier, or 30% lighter, than a knitter's other colors suggest is taken for another kind of yarn. It's learned from as if someone else had knitted it, and `yarn_factor` then goes by the color of their longest stretch.
- In a row with several colors, each is first taken to be carried behind the others' stitches, at 0.3 of a stitch. Until the pattern's weighings correct that, a small intarsia motif is overestimated, perhaps several times.
- While a pattern has one measured project, its pooled estimates reflect just that one, and move with its labels. Others can also tell that a pattern is being knitted, and which sections have been weighed.

### Estimates
- The high estimate aims at one shortage in a hundred among those who have just that much, and allows a few percent for a changing gauge. For any stitches it's at least 1.4 g over the expected one, to allow for the scale.
- The expected need takes unraveled yarn to be knitted again, so those rows cost nothing more. Until they are, or the yarn is weighed, the high estimate covers every stitch left to knit without it.
- Under rule 12, a section's pace also goes by just the weighings that lie mostly or wholly in it, if those are heavier. A pace that isn't learned from, or no longer counts, can only raise its project's high estimate. That covers the rest of its color at that pace, in proportion to each section's rate, and for other colors it's averaged with the knitter's other weighings. The estimate never lets go of it, so someone who starts over tighter, throws unraveled yarn away, or unravels after a misread weighing, may stay `uncertain` with yarn to spare.
- If a weighing that isn't learned from shows under 3 g, its pace is taken together with the knitting before it. If that's under 3 g in all, it's gone by only until the next weighing.
- A finished color that has a label has 0 balls to buy. For others they're the true number, even if they'd take my count past 1,000. That count is refused, so rule 9 can't be acted on there.
- A designer's `meters` and `balls` are the grams rounded up, or null without labels or an estimate. The meters are also null if they're too many to state, which takes absurd weighings.

### Data from earlier builds
- A ball that was left out of a weighing counts as listed there at 0 g, and one that was added before rule 13 counts as not `opened`.
- A gain beyond today's allowance stands in the way of a correction only if that would make the gain larger.
- Unraveling that was reported before the rule of a fifth is known only from the rows that stood at each weighing, and at the upgrade. If those rows had been knitted again by then, their stretch still counts.
