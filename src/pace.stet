// Holds the high estimate up with a knitter's own weighings. The model may have discounted a heavy
// one, or never learned from it, and yet it may be true.
//
// A pace here is how many times a typical knitter's yarn some knitting took. It's 0 if there's
// nothing to go by, which holds nothing up.
import ./work { Measurement, OwnMeasurements, Parts, Share, Work, count_stitches }

// A pace in a part is taken over the measurements that have any of their stitches there, then over
// those with a quarter, and so on. So one that only just runs into the part can't hold it down.
const least_shares_in_part = [0.0, 0.25, 0.5, 0.75, 1.0]

// A measurement, beside what a typical knitter would have taken for it.
data Sample { work: Work, grams: F64, typical_grams: F64 }

fn Sample.new(measurement: Measurement, typical_grams: F64) -> Sample {
  Sample { work: measurement.work, grams: measurement.grams, typical_grams }
}

fn Sample.pace(self) -> F64 { @grams / @typical_grams }

pub type Paces {
  color_by_part: List<Text>,
  counting: List<Sample>,
  uncounted_heaviest_first: List<Sample>,
}

pub const no_paces = Paces { color_by_part: [], counting: [], uncounted_heaviest_first: [] }

pub fn Paces.new(parts: Parts, own: OwnMeasurements, typical_grams: fn([Share]) -> F64) -> Paces {
  uncounted = own.uncounted.map(it => Sample(it, typical_grams(it.work)))
  Paces {
    color_by_part: parts.list.map(part => part.color),
    counting: own.counting.map(it => Sample(it, typical_grams(it.work))),
    uncounted_heaviest_first: uncounted.sorted_by(it => -it.pace()),
  }
}

// The pace that the high estimate has to allow for in each share of some work. It's the heaviest
// that any of the five rules below gives.
pub fn Paces.to_allow_for(self, work: [Share]) -> List<F64> {
  in_every_share = max(@overall(), @in_any_part_of(work))
  work.map(share => {
    color = @color_by_part[share.part]
    in_color = max(@in_color(color), @heaviest_uncounted_in(color))
    max(in_every_share, max(in_color, @mostly_within(share.part)))
  })
}

// A loose knitter is loose even in what they haven't weighed.
fn Paces.overall(self) -> F64 { @average(_ => true) }

// Light knitting in a part that's finished doesn't make up for heavy knitting in those that aren't.
fn Paces.in_any_part_of(self, work: [Share]) -> F64 {
  @average(weighed => weighed.any(share => work.any(it => it.part == share.part)))
}

// A heavy yarn stays heavy in the sections that are still to come.
fn Paces.in_color(self, color: Str) -> F64 { @average(weighed => @has_color(weighed, color)) }

// An uncounted measurement covers the rest of its color by itself, without being averaged.
fn Paces.heaviest_uncounted_in(self, color: Str) -> F64 {
  @uncounted_heaviest_first.first_where(it => @has_color(it.work, color))?.pace() else 0.0
}

// A heavy section isn't averaged away by the others.
fn Paces.mostly_within(self, part: Int) -> F64 {
  var heaviest = 0.0
  for least in least_shares_in_part {
    pace = @average(weighed => {
      share = weighed.first_where(it => it.part == part) else return false
      F64(share.stitches) >= least * count_stitches(weighed)
    })

    heaviest = max(heaviest, pace)
  }

  heaviest
}

fn Paces.has_color(self, work: [Share], color: Str) -> Bool {
  work.any(share => @color_by_part[share.part] == color)
}

// The pace over some of the measurements. An uncounted one is taken in only if it raises that, and
// once one doesn't, no lighter one can.
fn Paces.average(self, includes: fn([Share]) -> Bool) -> F64 {
  var grams = 0.0, typical_grams = 0.0
  for sample in @counting {
    if not includes(sample.work) { continue }
    grams += sample.grams
    typical_grams += sample.typical_grams
  }

  for sample in @uncounted_heaviest_first {
    if not includes(sample.work) { continue }
    if sample.pace() * typical_grams < grams { break }
    grams += sample.grams
    typical_grams += sample.typical_grams
  }

  if typical_grams == 0.0 { 0.0 } else { grams / typical_grams }
}
