# Notes

## Open questions
- **Is unraveled yarn used again?** The spec doesn't say. We take it that it is, so rows that are knitted again cost nothing more. Until they are, or the yarn is weighed, the high estimate covers every stitch left to knit without it. Yarn that's thrown away, or wrongly added as a new ball, shows only at the next weighing.
- **Does tightness belong to a knitter or to one garment?** We learn it for each project, since needles and yarn change between garments.
- **How high is the high estimate?** We aim for about one shortage in a hundred among those who have just that much. README.md says when that can't be relied on.
- **Should a forecast allow for a gauge that changes later?** We allow for only a few percent, since more would make more forecasts `uncertain`.
- **Who may join?** Anyone who can reach the server, and every member's weighings are pooled. Many false projects could skew a pattern's estimates.

## Rules that must always hold
1. My progress is exactly the stitches in the rows still standing. What I unravel and knit again counts once.
2. Starting a new ball never looks like negative use.
3. I'm told that there's enough only when the high estimate fits in the yarn that I have.
4. Nobody else can see or change my project. Others get only pooled estimates.
5. The pattern that I'm knitting never changes or disappears under me.
6. What the service has acknowledged isn't lost, and a retry with the same idempotency key isn't counted twice.

## Other rules
- Names of sizes, sections, colors and balls have to match exactly, including their case.
- Posting the same row again changes nothing. An earlier row is refused, and has to be posted as unraveling.
- A weighing that shows more yarn than before is refused, unless some section has fewer stitches of that color than at the previous one. It can never show more than was added. Only the color's total counts, so yarn may move between balls.
- If a color's first weighings show under 3 g of use in all, learning starts at the last of them, as for someone who joins partway.
- Any other weighing that shows under 3 g of use, or no new stitches, is learned from together with the next one.
- Nothing is learned between two weighings if a section has fewer stitches at the second, or if more was unraveled in between than a tenth of the new stitches.
- A weighing that disagrees with the pool counts for less, but a knitter's high estimate always keeps up with their own weighings: overall, in each color, and in each of its sections.
- In a row with several colors, each is first taken to be carried behind the others' stitches, at 0.3 of a stitch. The pattern's weighings correct that. Until they do, a small intarsia motif is overestimated, perhaps several times.
- A high estimate for any stitches is at least 1.4 g over the expected one, to allow for the scale.
- When a member leaves, their projects are deleted and leave the pool. Their patterns go too, except those that others are knitting, which then stay for good.
- Pooled estimates name nobody, but while a pattern has one measured project they reflect just that one. Others can also tell that a pattern is being knitted, and which sections have been weighed.
