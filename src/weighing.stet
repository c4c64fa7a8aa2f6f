// What a weighing of one color records, and how much more yarn it may show than the one before.
import ./by_section { count_beyond, stitches_beyond }
import ./grams { Grams }
import ./unraveling { Unraveling }

pub type UsedGrams = Grams where it >= 0

// A weighing after unraveling may gain this much for the scale, and this many times what the
// unraveled stitches would weigh. Any more is likelier to be a new ball.
const scale_allowance: Grams = 3
const pace_allowance = 2

// The yarn used since casting on, and the stitches of this color then standing in each section.
pub data Weighing { used: UsedGrams, stitches: List<Int>, unraveling: Unraveling = Unraveling {} }

// Whether some section now has fewer stitches than it had at this weighing.
pub fn Weighing.is_unraveled_in(self, stitches_now: [Int]) -> Bool {
  require stitches_now.size == @stitches.size
  claim result == any i in 0..@stitches.size { stitches_now[i] < @stitches[i] }

  for i, stitches in @stitches {
    if stitches_now[i] < stitches { return true }
  }

  false
}

// Whether a weighing that follows `weighings` may show `gain` more yarn, with `stitches` standing.
pub fn may_gain(weighings: [Weighing], gain: Grams, stitches: [Int]) -> Bool {
  claim result == is_returnable(weighings, gain, stitches)

  latest = weighings.last() else return false
  gone = count_beyond(latest.stitches, stitches)
  if gone == 0 { return false }
  excess = gain - scale_allowance
  if excess <= 0 { return true }

  // The heaviest pace is enough if any is. It's multiplied out, so that nothing is rounded.
  cast_on = Weighing { used: 0, stitches: [] }
  for at, weighing in weighings {
    previous = weighings.get(at - 1) else cast_on
    grams = weighing.used - previous.used
    knitted = count_beyond(weighing.stitches, previous.stitches)
    if knitted > 0 and i128(excess.units) * knitted <= pace_allowance * i128(gone) * grams.units {
      return true
    }
  }

  false
}

// Whether some stitches have gone since the latest weighing, and `gain` is at most 3 g plus twice
// what they'd weigh at the pace that led up to one of the weighings.
pub spec fn is_returnable(weighings: [Weighing], gain: Grams, stitches: [Int]) -> Bool {
  latest = weighings.last() else return false
  gone = stitches_beyond(latest.stitches, stitches)
  gone > 0
    and (gain <= 3 or any at in 0..weighings.size {
      grams = weighings[at].used.units - if at == 0 { 0 } else { weighings[at - 1].used.units }
      knitted = stitches_beyond(
        weighings[at].stitches,
        if at == 0 { [] } else { weighings[at - 1].stitches },
      )
      knitted > 0 and (gain.units - 300) * knitted <= 2 * gone * grams
    })
}
