// What's assumed about knitting before the weighings are studied.
//
// The logarithm of a knitter's yarn per stitch in a part is a first guess plus three unknowns: how
// the part differs from that guess for everyone, the knitter's tightness, and the knitter's own
// quirk in that part. A spread is a standard deviation of such a logarithm, so 0.1 is about 10%.
// One more unknown says how far the guess in strands.stet is off for the pattern.
import sorted
import ./belief { Belief }
import ./pattern { Part }
import ./work { Measurement, Parts }

// How far something varies for a whole garment, and then for each section, color and part.
data Spreads { overall: F64, section: F64, color: F64, plain_part: F64, colorwork_part: F64 }

// A color that's carried behind another can take several times the yarn for each of its stitches.
const pattern_spreads = Spreads {
  overall: 0.5,
  section: 0.15,
  color: 0.1,
  plain_part: 0.05,
  colorwork_part: 0.35,
}

// The least that colorwork is first guessed to add, however little is carried.
const colorwork_extra = 0.3

// As shares of the guess in strands.stet, for the rows within a part and for a part as a whole.
// They allow for intarsia, in which nothing is carried.
const strand_spread = 0.8
const average_strand_spread = 0.4

const quirk_spreads = Spreads {
  overall: 0.0,
  section: 0.04,
  color: 0.04,
  plain_part: 0.01,
  colorwork_part: 0.05,
}

// How knitters differ, until the group shows otherwise. It counts for this many projects.
const usual_tightness_spread = 0.12
const usual_tightness_weight = 4.0

// Turns a median distance from the middle into a standard deviation.
const deviations_per_median = 1.4826

// A rough look at the pool. It goes by medians, so that a few wrong weighings can't move it far.
pub type FirstGuess { pub readonly log_rates: List<F64>, pub readonly tightness_spread: F64 }

// Each item of `others` is one project's measurements. Returns none if nothing has been measured.
pub fn FirstGuess.of(parts: Parts, others: [List<Measurement>], own: [Measurement]) -> FirstGuess? {
  var guess = FirstGuess {
    log_rates: parts.list.map(
      part => parts.average_extra(part).map(it => max(it, colorwork_extra)) else 0.0
    ),
    tightness_spread: usual_tightness_spread,
  }

  var errors = others.filter_map(project => guess.median_error(project))
  if guess.median_error(own) is some(error) { errors.push(error) }
  middle = try median(errors)
  for edit rate in guess.log_rates { rate += middle }

  seen = deviations_per_median * try median(errors.map(error => (error - middle).abs()))
  weight = F64(errors.size - 1)
  squares = weight * seen.powi(2) + usual_tightness_weight * usual_tightness_spread.powi(2)
  guess.tightness_spread = (squares / (weight + usual_tightness_weight)).sqrt()
  guess
}

// The logarithm of how many times more the work weighed than was guessed.
pub fn FirstGuess.error(self, measurement: Measurement) -> F64 {
  guessed =
    measurement.work.sum(share => share.grams_at(@log_rates[share.part] + share.strand_extra))
  (measurement.grams / guessed).ln()
}

pub fn FirstGuess.median_error(self, project: [Measurement]) -> F64? {
  median(project.map(measurement => @error(measurement)))
}

fn median(values: [F64]) -> F64? { (try sorted.quantiles(values, [0.5]))[0] }

// Where each unknown is in a Belief. The pattern's come first, and then one knitter's.
pub data Unknowns { part_count: Size }

pub fn Unknowns.rate(self, part: Int) -> Int { part }
pub fn Unknowns.strands(self) -> Int { @part_count }
pub fn Unknowns.quirk(self, part: Int) -> Int { @part_count + 1 + part }
pub fn Unknowns.tightness(self) -> Int { 2 * @part_count + 1 }

pub fn FirstGuess.belief(self, parts: Parts) -> Belief {
  unknowns = Unknowns { part_count: parts.list.size }
  first_quirk = unknowns.quirk(0)
  Belief(unknowns.tightness() + 1, (i, j) => {
    if max(i, j) == unknowns.tightness() {
      if i == j { @tightness_spread.powi(2) } else { 0.0 }
    } else if i == unknowns.strands() or j == unknowns.strands() {
      if i == j { strand_spread.powi(2) } else { 0.0 }
    } else if max(i, j) < first_quirk {
      extra = if i == j { parts.average_extra(parts.list[i]) else 0.0 } else { 0.0 }
      pattern_spreads.covariance(parts, parts.list[i], parts.list[j])
        + (average_strand_spread * extra).powi(2)
    } else if min(i, j) >= first_quirk {
      quirk_spreads.covariance(parts, parts.list[i - first_quirk], parts.list[j - first_quirk])
    } else {
      0.0
    }
  })
}

fn Spreads.covariance(self, parts: Parts, a: Part, b: Part) -> F64 {
  var total = @overall.powi(2)
  if a.section == b.section { total += @section.powi(2) }
  if a.color == b.color { total += @color.powi(2) }
  if a == b {
    total += (if parts.is_colorwork(a) { @colorwork_part } else { @plain_part }).powi(2)
  }

  total
}
