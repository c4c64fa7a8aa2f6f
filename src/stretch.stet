// Turns weighings into what can be learned from: so many stitches took so many grams.
import ./stash { Grams, Stash, Weighing }

// Less than this is lost in a kitchen scale's rounding.
const least_grams: Grams = 3

// The knitting of one color between two weighings. `stitches` is for each section.
pub data Stretch { grams: Grams, stitches: List<Int> }

// A weighing that shows too little yarn or no new stitches is passed over, and its grams go into
// the next stretch. One that follows unraveling starts afresh, since there's no telling how much of
// that yarn came back.
pub fn find_stretches(stash: Stash) -> List<Stretch> {
  // Nothing is ever learned from negative use.
  claim every stretch in result {
    stretch.grams > 0 and stretch.stitches.all(count => count >= 0)
  }

  first = stash.weighings.first() else return []
  cast_on = Weighing { used: 0, stitches: List.filled(first.stitches.size, 0) }
  var start = if stash.began_late { first } else { cast_on }
  var stretches = List<Stretch>()
  for weighing in stash.weighings {
    grams = weighing.used - start.used
    stitches = List.filled_by(start.stitches.size, i => weighing.stitches[i] - start.stitches[i])
    if stitches.any(count => count < 0) {
      start = weighing
    } else if grams >= least_grams and stitches.any(count => count > 0) {
      stretches.push(Stretch { grams, stitches })
      start = weighing
    }
  }

  stretches
}
