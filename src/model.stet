// Learns each part's meters per stitch from all projects together, and one knitter's tightness.
// Measurements and estimates are in grams of their own yarn, since that's what a scale is off by.
// prior.stet describes the unknowns, and pace.stet holds the high estimate up.
import ./belief { Belief, Term }
import ./pace { Paces, no_paces }
import ./pattern { Part }
import ./prior { FirstGuess, Unknowns, median, usual_color_gap }
import ./work { ByColor, Measurement, OwnMeasurements, Parts, Share, count_stitches }

// How far a weighing is off, as a standard deviation: from the scale, and from uneven knitting.
const scale_error_grams = 0.6
const stretch_spread = 0.05

// Gauge drifts and ends are woven in, so no number of weighings makes an estimate surer than this.
const least_spread = 0.025

// The low and high estimates are the 1st and 99th percentiles.
const deviations_to_high = 2.33

pub data Range { low: F64, expected: F64, high: F64 }

// What's known about a pattern, and about one of its knitters.
pub type Model {
  parts: List<Part>,
  guess: FirstGuess,
  unknowns: Unknowns,
  belief: Belief,
  // For each color that's unlike this knitter's others, what's believed without those.
  apart: Map<Text, Belief> = Map(),
  // The longest of their measurements that count.
  longest: Measurement? = none,
  paces: Paces = no_paces,
}

// Each item of `others` is one project's measurements. If none of `own` counts, the model is for a
// knitter of unknown tightness. Returns none if there's no measurement at all that counts.
pub fn learn(parts: Parts, take others: List<List<Measurement>>, own: OwnMeasurements) -> Model? {
  // The first guess goes by every project, so that someone who knits alone has one.
  var projects = List<ByColor>()
  for project in take others { projects.push(parts.by_color(project)) }

  own_at = projects.size
  projects.push(parts.by_color(own.counting))
  guess = try FirstGuess.of(parts, projects)
  prior = guess.belief(parts)
  unknowns = Unknowns { part_count: parts.list.size }
  var model = Model { parts: parts.list, guess, unknowns, belief: prior }

  // The belief has room for one knitter's tightness at a time, so this one's is studied last.
  model.study_others(projects[..own_at], prior)
  model.study_own(projects[own_at])

  model.longest = own.counting.max_by(it => count_stitches(it.work))
  model.paces = Paces(parts, own, work => model.typical_grams(work))
  model
}

// The most ordinary evidence goes first, so that a mistake meets a belief that can discount it.
fn Model.study_others(edit self, projects: [ByColor], prior: Belief) {
  var order = List<(F64, Int)>()
  for at, project in projects {
    if @guess.rank_colors(project).last() is some((error, _)) { order.push((error, at)) }
  }

  for (_, at) in order.sorted_by(it => it.0) { @study_other(projects[at], prior) }
}

// A color that's unlike the rest counts as another knitter's, and teaches nothing about the others.
fn Model.study_other(edit self, project: ByColor, prior: Belief) {
  unlike = @study_alike(project)
  @belief.renew_from(@unknowns.quirk(0), prior)
  for color in unlike {
    before = copy @belief
    @study(project[color])
    @belief.restore(@shared_with_other_colors(color), before)
    @belief.renew_from(@unknowns.quirk(0), prior)
  }
}

// The pattern's unknowns that bear on any color but this one.
fn Model.shared_with_other_colors(self, color: Str) -> List<Int> {
  var indexes: List<Int> = [@unknowns.strands()]
  for i, part in @parts {
    if part.color != color { indexes.push(@unknowns.rate(i)) }
  }

  indexes
}

// A color that's unlike the rest gets a tightness of its own. So it's studied from what the pool
// alone shows, as if the knitter had weighed nothing else.
fn Model.study_own(edit self, project: ByColor) {
  pooled = copy self
  for color in @study_alike(project) {
    var alone = copy pooled
    alone.study(project[color])
    @apart[color] = alone.belief
  }
}

// Studies the colors that one tightness can explain, and returns the rest. The main color may set
// that tightness, however far it is from the pool's.
fn Model.study_alike(edit self, project: ByColor) -> List<Text> {
  var unlike = List<Text>()
  for at, (_, color) in @guess.rank_colors(project) {
    sets_tightness = color == @guess.main_color and unlike.size == at
    if sets_tightness or @is_as_expected(project[color]) {
      @study(project[color])
    } else {
      unlike.push(color)
    }
  }

  unlike
}

// Whether a color's measurements are within the usual gap of the belief. That's widened for the
// scale, and by up to as much again for what's not yet known.
fn Model.is_as_expected(self, measurements: [Measurement]) -> Bool {
  gaps = measurements.map(it => {
    doubt = min(@belief.variance_of(@sensitivity(it.work)).sqrt(), usual_color_gap)
    @surprise_at(it) / usual_color_gap.hypot(doubt).hypot(scale_error_grams / it.grams)
  })

  median(gaps) is some(gap) and gap.abs() <= 1.0
}

fn Model.study(edit self, measurements: [Measurement]) {
  for measurement in measurements.sorted_by(it => @guess.error(it).abs()) {
    noise_variance = (scale_error_grams / measurement.grams).powi(2) + stretch_spread.powi(2)
    @belief.observe(@sensitivity(measurement.work), @surprise_at(measurement), noise_variance)
  }
}

fn Model.surprise_at(self, measurement: Measurement) -> F64 {
  (measurement.grams / @expected_grams(measurement.work)).ln()
}

fn Model.belief_about(self, share: Share) -> read Belief {
  from self

  @apart.get(@parts[share.part].color) else @belief
}

fn Model.typical_grams_of(self, share: Share) -> F64 {
  means = @belief_about(share).means
  learned = means[@unknowns.rate(share.part)] + means[@unknowns.strands()] * share.strand_extra
  share.grams_at(@guess.log_rates[share.part] + share.strand_extra + learned)
}

fn Model.grams_of(self, share: Share) -> F64 {
  means = @belief_about(share).means
  personal = means[@unknowns.quirk(share.part)] + means[@unknowns.tightness()]
  @typical_grams_of(share) * personal.exp()
}

fn Model.typical_grams(self, work: [Share]) -> F64 { work.sum(share => @typical_grams_of(share)) }
fn Model.expected_grams(self, work: [Share]) -> F64 { work.sum(share => @grams_of(share)) }

// How the logarithm of the work's weight moves with each unknown.
fn Model.sensitivity(self, work: [Share]) -> List<Term> {
  total = @expected_grams(work)
  var terms: List<Term> = [Term { index: @unknowns.tightness(), weight: 1.0 }]
  var strand_weight = 0.0
  for share in work {
    weight = @grams_of(share) / total
    terms.push(Term { index: @unknowns.rate(share.part), weight })
    terms.push(Term { index: @unknowns.quirk(share.part), weight })
    strand_weight += weight * share.strand_extra
  }

  terms.push(Term { index: @unknowns.strands(), weight: strand_weight })
  terms
}

// How much yarn this knitter uses beside a typical one, once they've measured something. A tight
// knitter's is below 1. If their colors disagree, it goes by their longest measurement.
pub fn Model.yarn_factor(self) -> F64? {
  longest = try @longest
  @belief_about(longest.work[0]).means[@unknowns.tightness()].exp()
}

// The grams that this knitter needs for some work in one color.
pub fn Model.estimate(self, work: [Share]) -> Range {
  expected = @expected_grams(work)
  belief = if work.first() is some(share) { @belief_about(share) } else { @belief }
  spread = (belief.variance_of(@sensitivity(work)) + least_spread.powi(2)).sqrt()
  margin = (deviations_to_high * spread).exp()
  for_knitting = margin * @grams_at_own_pace(work) - expected

  // The yarn in hand may be less than the scale showed, which matters when few grams are needed.
  for_scale = if work.is_empty() { 0.0 } else { deviations_to_high * scale_error_grams }
  Range { low: expected / margin, expected, high: expected + for_knitting.hypot(for_scale) }
}

// What the work takes if no share is lighter than expected, or than the knitter's own pace.
fn Model.grams_at_own_pace(self, work: [Share]) -> F64 {
  var grams = 0.0
  for i, pace in @paces.to_allow_for(work) {
    grams += max(@grams_of(work[i]), @typical_grams_of(work[i]) * pace)
  }

  grams
}
