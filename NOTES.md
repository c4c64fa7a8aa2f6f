# Notes

## Open questions
- **Is unraveled yarn used again?** The spec doesn't say. We expect that it's wound back, but the high estimate covers every stitch that's left to knit without it, until it has been weighed.
- **Does tightness belong to a knitter or to one garment?** We learn it for each project, since needles and yarn change between garments.
- **How high is the high estimate?** We aim for about one shortage in a hundred among those who have just that much.
- **Who may join?** Anyone who can reach the server, and every member's weighings are pooled. Many false projects could skew a pattern's estimates.

## Rules that must always hold
1. My progress is exactly the stitches in the rows still standing. What I unravel and knit again counts once.
2. Starting a new ball never looks like negative use.
3. I'm told that there's enough only when the high estimate fits in the yarn that I have.
4. Nobody else can see or change my project. Others get only pooled estimates.
5. The pattern that I'm knitting never changes or disappears under me.
6. What the service has acknowledged isn't lost, and a retry with the same idempotency key isn't counted twice.
