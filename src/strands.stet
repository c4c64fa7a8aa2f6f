// In stranded knitting, a color also takes yarn behind the other colors' stitches. So its stitches
// cost more in the rows where it has fewer of them, even within one section, and in a wider size.
import ./pattern { Section }

// A first guess at what being carried behind a stitch takes, as a share of knitting one.
const carried_cost = 0.3

// A color's own stitches, and the other stitches in the same rows.
data Count { own: Int, carried: F64 }

// `totals` has the counts at the start of a section, and after each run of rows that has the color.
pub type Strands { totals: List<Count> }

pub fn Strands.new(section: Section, color: Str) -> Strands {
  var total = Count { own: 0, carried: 0.0 }
  var totals: List<Count> = [total]
  for run in section.rows {
    own = run.stitches_of(color)
    if own == 0 { continue }
    total.own += run.repeat * own
    total.carried += F64(run.repeat * (run.stitches.values().sum() - own))
    totals.push(total)
  }

  Strands { totals }
}

// The logarithm of how many times a plain stitch's yarn some stitches are guessed to take. They're
// the last `stitches` before `end`, or before the end of the section if that's none. If
// there aren't that many, some were knitted twice.
pub fn Strands.extra_for(self, stitches: Int, end: Int?) -> F64 {
  last = end else @whole().own
  own = min(stitches, last)
  Count { own, carried: @carried_by(last) - @carried_by(last - own) }.extra()
}

// The same for all of a section's stitches, in all of its sizes together.
pub fn average_extra(sizes: [Strands]) -> F64 {
  Count {
    own: sizes.sum(it => it.whole().own),
    carried: sizes.sum(it => it.whole().carried),
  }.extra()
}

fn Strands.whole(self) -> Count { @totals[@totals.size - 1] }

// How many stitches the color has been carried behind, once it has this many of its own.
fn Strands.carried_by(self, own: Int) -> F64 {
  next = @totals.partition_point(total => total.own < own)
  if next == 0 { return 0.0 }
  (from, to) = (@totals[next - 1], @totals[next])
  from.carried + F64(own - from.own) / F64(to.own - from.own) * (to.carried - from.carried)
}

fn Count.extra(self) -> F64 { (1.0 + carried_cost * @carried / F64(@own)).ln() }
