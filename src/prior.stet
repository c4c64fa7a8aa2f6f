// What's assumed about knitting before the weighings are studied.
//
// The logarithm of a knitter's yarn per stitch in a part is a first guess plus three unknowns: how
// the part differs from that guess for everyone, the knitter's tightness, and the knitter's own
// quirk in that part. A spread is a standard deviation of such a logarithm, so 0.1 is about 10%.
// One more unknown says how far the guess in strands.stet is off for the pattern.
import sorted
import ./belief { Belief }
import ./pattern { Part }
import ./work { ByColor, Measurement, Parts, count_stitches }

// How far something varies for a whole garment, and then for each section, color and part.
data Spreads { overall: F64, section: F64, color: F64, plain_part: F64, colorwork_part: F64 }

// A color that's carried behind another can take several times the yarn for each of its stitches.
const pattern_spreads = Spreads {
  overall: 0.5,
  section: 0.15,
  color: 0.1,
  plain_part: 0.05,
  colorwork_part: 0.35,
}

// The least that colorwork is first guessed to add, however little is carried.
const colorwork_extra = 0.3

// The most that colorwork is taken to add beyond its first guess. Any more is put down to the yarn.
const most_colorwork_error = 0.7

// Colors that are further apart than this don't say much about each other. They're likelier to be
// different kinds of yarn, or worked in different ways.
pub const usual_color_gap = 0.3

// As shares of the guess in strands.stet, for the rows within a part and for a part as a whole.
// They allow for intarsia, in which nothing is carried.
const strand_spread = 0.8
const average_strand_spread = 0.4

const quirk_spreads = Spreads {
  overall: 0.0,
  section: 0.04,
  color: 0.04,
  plain_part: 0.01,
  colorwork_part: 0.05,
}

// How knitters differ, until the group shows otherwise. It counts for this many projects.
const usual_tightness_spread = 0.12
const usual_tightness_weight = 4.0

// Turns a median distance from the middle into a standard deviation.
const deviations_per_median = 1.4826

// A rough look at the pool. It goes by medians, so that a few wrong weighings can't move it far.
pub type FirstGuess {
  pub readonly log_rates: List<F64>,
  pub readonly tightness_spread: F64,
  // The color with the most stitches measured. Those that haven't been weighed go by this one.
  pub readonly main_color: Text,
  // How far each other color's yarn seems to be from the main one. Its spread is at least that.
  yarn_gaps: Map<Text, F64> = Map(),
}

// Returns none if nothing has been measured.
pub fn FirstGuess.of(parts: Parts, projects: [ByColor]) -> FirstGuess? {
  stitches = count_stitches_by_color(projects)
  var guess = FirstGuess {
    log_rates: parts.list.map(part => first_extra(parts, part)),
    tightness_spread: usual_tightness_spread,
    main_color: try stitches.entry_list().max_by(it => it.value)?.key,
  }

  errors = project_medians(projects, guess.main_color, it => guess.error(it))
  middle = try median(errors)
  for edit rate in guess.log_rates { rate += middle }

  seen = deviations_per_median * try median(errors.map(error => (error - middle).abs()))
  weight = F64(errors.size - 1)
  squares = weight * seen.powi(2) + usual_tightness_weight * usual_tightness_spread.powi(2)
  guess.tightness_spread = (squares / (weight + usual_tightness_weight)).sqrt()

  // A color that's far from the main one starts where its own weighings put it. Otherwise the gap
  // would be shared out between the two.
  for color, _ in stitches {
    if color == guess.main_color { continue }
    guess.fit_yarn(parts, projects, color)
    guess.fit_colorwork(parts, projects, color)
  }

  guess
}

fn first_extra(parts: Parts, part: Part) -> F64 {
  parts.average_extra(part).map(it => max(it, colorwork_extra)) else 0.0
}

fn count_stitches_by_color(projects: [ByColor]) -> Map<Text, F64> {
  var stitches = Map<Text, F64>()
  for project in projects {
    for color, measurements in project {
      stitches.get_or_insert(color, 0.0) += measurements.sum(it => count_stitches(it.work))
    }
  }

  stitches
}

// Moves all of a color's rates by what colorwork can't explain. So an intarsia motif doesn't make
// that color's plain rows seem light. Those show the yarn best, if any have been measured alone.
fn FirstGuess.fit_yarn(edit self, parts: Parts, projects: [ByColor], color: Str) {
  extras = parts.list.map(part => first_extra(parts, part))
  var errors = project_medians(projects, color, it => {
    if it.work.all(share => extras[share.part] == 0.0) { @error(it) } else { none }
  })

  if errors.is_empty() {
    errors = project_medians(projects, color, it => @error_beyond_colorwork(it, extras))
  }

  gap = median(errors) else panic("the color has been measured")
  @yarn_gaps[color] = gap
  for i, part in parts.list {
    if part.color == color { @log_rates[i] += unusual_share_of(gap) }
  }
}

// How far a measurement is outside what its stitches could take, from intarsia to heavy stranding.
fn FirstGuess.error_beyond_colorwork(self, measurement: Measurement, extras: [F64]) -> F64 {
  var least = 0.0, most = 0.0
  for share in measurement.work {
    (rate, extra) = (@log_rates[share.part], extras[share.part])
    leeway = if extra == 0.0 { 0.0 } else { most_colorwork_error }
    least += share.grams_at(rate - extra)
    most += share.grams_at(rate + share.strand_extra + leeway)
  }

  (measurement.grams / min(max(measurement.grams, least), most)).ln()
}

// Moves each of a color's colorwork parts by the error that's left in its measurements.
fn FirstGuess.fit_colorwork(edit self, parts: Parts, projects: [ByColor], color: Str) {
  var log_rates = copy @log_rates
  for i, part in parts.list {
    if part.color != color or not parts.is_colorwork(part) { continue }
    errors = project_medians(projects, color, it => {
      if it.work.any(share => share.part == i) { @error(it) } else { none }
    })

    if median(errors) is some(error) { log_rates[i] += unusual_share_of(error) }
  }

  @log_rates = log_rates
}

// None of a usual gap, and nearly all of a wide one.
fn unusual_share_of(gap: F64) -> F64 {
  if gap.abs() > usual_color_gap { gap - usual_color_gap.powi(2) / gap } else { 0.0 }
}

// For each project that has any, the median of some value of its measurements in one color.
fn project_medians(projects: [ByColor], color: Str, value: fn(Measurement) -> F64?) -> List<F64> {
  projects.filter_map(project => median((try project.get(color)).filter_map(it => value(it))))
}

// The logarithm of how many times more the work weighed than was guessed.
pub fn FirstGuess.error(self, measurement: Measurement) -> F64 {
  guessed =
    measurement.work.sum(share => share.grams_at(@log_rates[share.part] + share.strand_extra))
  (measurement.grams / guessed).ln()
}

// A project's colors with the size of their median errors, from the most ordinary to the least.
pub fn FirstGuess.rank_colors(self, project: ByColor) -> List<(F64, Text)> {
  errors = project.map((color, measurements) => {
    error = median(measurements.map(it => @error(it))) else panic("the color has been measured")
    (error.abs(), Text(color))
  })

  errors.sorted_by(it => it.0)
}

pub fn median(values: [F64]) -> F64? { (try sorted.quantiles(values, [0.5]))[0] }

// Where each unknown is in a Belief. The pattern's come first, and then one knitter's.
pub data Unknowns { part_count: Size }

pub fn Unknowns.rate(self, part: Int) -> Int { part }
pub fn Unknowns.strands(self) -> Int { @part_count }
pub fn Unknowns.quirk(self, part: Int) -> Int { @part_count + 1 + part }
pub fn Unknowns.tightness(self) -> Int { 2 * @part_count + 1 }

type Unknown = rate(Int) | strands | quirk(Int) | tightness

// They're in the order of their indexes above.
fn Unknowns.list(self) -> List<Unknown> {
  rates = List.filled_by(@part_count, part => Unknown.rate(part))
  quirks = List.filled_by(@part_count, part => Unknown.quirk(part))
  rates + [Unknown.strands] + quirks + [Unknown.tightness]
}

// Unknowns of different kinds say nothing about each other, until weighings link them.
pub fn FirstGuess.belief(self, parts: Parts) -> Belief {
  unknowns = Unknowns { part_count: parts.list.size }.list()
  Belief(unknowns.size, (i, j) => match (unknowns[i], unknowns[j]) {
    (:rate(a), :rate(b)) => @rate_covariance(parts, parts.list[a], parts.list[b])
    (:strands, :strands) => strand_spread.powi(2)
    (:quirk(a), :quirk(b)) => quirk_spreads.covariance(parts, parts.list[a], parts.list[b])
    (:tightness, :tightness) => @tightness_spread.powi(2)
    else => 0.0
  })
}

// The usual spreads are widened for a color whose yarn is far from the main one, and for a part
// whose guess rests on its strands.
fn FirstGuess.rate_covariance(self, parts: Parts, a: Part, b: Part) -> F64 {
  yarn_gap = if a.color == b.color { @yarn_gaps.get(a.color) else 0.0 } else { 0.0 }
  extra = if a == b { parts.average_extra(a) else 0.0 } else { 0.0 }
  pattern_spreads.covariance(parts, a, b)
    + max(yarn_gap.powi(2) - pattern_spreads.color.powi(2), 0.0)
    + (average_strand_spread * extra).powi(2)
}

fn Spreads.covariance(self, parts: Parts, a: Part, b: Part) -> F64 {
  var total = @overall.powi(2)
  if a.section == b.section { total += @section.powi(2) }
  if a.color == b.color { total += @color.powi(2) }
  if a == b {
    total += (if parts.is_colorwork(a) { @colorwork_part } else { @plain_part }).powi(2)
  }

  total
}
