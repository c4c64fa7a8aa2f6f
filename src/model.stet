// Learns each part's meters per stitch from all projects together, and one knitter's tightness.
// Measurements and estimates are in grams of their own yarn, since that's what a scale is off by.
// prior.stet describes the unknowns.
import ./belief { Belief, Term }
import ./pattern { Part }
import ./prior { FirstGuess, Unknowns, median, usual_color_gap }
import ./work { ByColor, Measurement, OwnMeasurements, Parts, Share, count_stitches }

// How far a weighing is off, as a standard deviation: from the scale, and from uneven knitting.
const scale_error_grams = 0.6
const stretch_spread = 0.05

// Gauge drifts and ends are woven in, so no number of weighings makes an estimate surer than this.
const least_spread = 0.025

// The low and high estimates are the 1st and 99th percentiles.
const deviations_to_high = 2.33

// A pace in a part is taken over the measurements that have any of their stitches there, then over
// those with a quarter, and so on. So one that only just runs into the part can't hold it down.
const least_shares_in_part = [0.0, 0.25, 0.5, 0.75, 1.0]

pub data Range { low: F64, expected: F64, high: F64 }

// What's known about a pattern, and about the one knitter who measured `own`.
pub type Model {
  parts: List<Part>,
  guess: FirstGuess,
  unknowns: Unknowns,
  belief: Belief,
  // For each color that's unlike this knitter's others, what's believed without those.
  apart: Map<Text, Belief> = Map(),
  own: List<Measurement>,
  // Their measurements that don't count, from the heaviest pace down. Nothing is learned from
  // these, and they can only raise the high estimate.
  uncounted: List<Measurement> = [],
}

// Each item of `others` is one project's measurements. If none of `own` counts, the model is for a
// knitter of unknown tightness. Returns none if there's no measurement at all that counts.
pub fn learn(parts: Parts, take others: List<List<Measurement>>, own: OwnMeasurements) -> Model? {
  var projects = List<ByColor>()
  for project in take others { projects.push(parts.by_color(project)) }

  projects.push(parts.by_color(own.counting))
  guess = try FirstGuess.of(parts, projects)
  own_colors = projects.pop() else panic("it was just added")
  prior = guess.belief(parts)
  unknowns = Unknowns { part_count: parts.list.size }
  var model = Model { parts: parts.list, guess, unknowns, belief: prior, own: own.counting }

  // The most ordinary evidence goes first, so that a mistake meets a belief that can discount it.
  var order = List<(F64, Int)>()
  for at, project in projects {
    if guess.rank_colors(project).last() is some((error, _)) { order.push((error, at)) }
  }

  for (_, at) in order.sorted_by(it => it.0) { model.study_other(projects[at], prior) }

  model.study_own(own_colors)
  model.uncounted = own.uncounted.sorted_by(it => -model.pace_of(it))
  model
}

// A color that's unlike the rest counts as another knitter's, and teaches nothing about the others.
fn Model.study_other(edit self, project: ByColor, prior: Belief) {
  unlike = @study_alike(project)
  @belief.renew_from(@unknowns.quirk(0), prior)
  for color in unlike {
    before = copy @belief
    @study(project[color])
    @belief.restore(@shared_with_other_colors(color), before)
    @belief.renew_from(@unknowns.quirk(0), prior)
  }
}

// The pattern's unknowns that bear on any color but this one.
fn Model.shared_with_other_colors(self, color: Str) -> List<Int> {
  var indexes: List<Int> = [@unknowns.strands()]
  for i, part in @parts {
    if part.color != color { indexes.push(@unknowns.rate(i)) }
  }

  indexes
}

fn Model.study_own(edit self, project: ByColor) {
  pooled = copy @belief
  for color in @study_alike(project) {
    alike = replace(edit @belief, pooled)
    @study(project[color])
    @apart[color] = replace(edit @belief, alike)
  }
}

// Studies the colors that one tightness can explain, and returns the rest. The main color may set
// that tightness, however far it is from the pool's.
fn Model.study_alike(edit self, project: ByColor) -> List<Text> {
  var unlike = List<Text>()
  for at, (_, color) in @guess.rank_colors(project) {
    sets_tightness = color == @guess.main_color and unlike.size == at
    if sets_tightness or @is_as_expected(project[color]) {
      @study(project[color])
    } else {
      unlike.push(color)
    }
  }

  unlike
}

// Whether a color's measurements are within the usual gap of the belief. That's widened for the
// scale, and by up to as much again for what's not yet known.
fn Model.is_as_expected(self, measurements: [Measurement]) -> Bool {
  gaps = measurements.map(it => {
    doubt = min(@belief.variance_of(@sensitivity(it.work)).sqrt(), usual_color_gap)
    @surprise_at(it) / usual_color_gap.hypot(doubt).hypot(scale_error_grams / it.grams)
  })

  median(gaps) is some(gap) and gap.abs() <= 1.0
}

fn Model.study(edit self, measurements: [Measurement]) {
  for measurement in measurements.sorted_by(it => @guess.error(it).abs()) {
    noise_variance = (scale_error_grams / measurement.grams).powi(2) + stretch_spread.powi(2)
    @belief.observe(@sensitivity(measurement.work), @surprise_at(measurement), noise_variance)
  }
}

fn Model.surprise_at(self, measurement: Measurement) -> F64 {
  (measurement.grams / @expected_grams(measurement.work)).ln()
}

fn Model.belief_about(self, share: Share) -> read Belief {
  from self

  @apart.get(@parts[share.part].color) else @belief
}

fn Model.typical_grams_of(self, share: Share) -> F64 {
  means = @belief_about(share).means
  learned = means[@unknowns.rate(share.part)] + means[@unknowns.strands()] * share.strand_extra
  share.grams_at(@guess.log_rates[share.part] + share.strand_extra + learned)
}

fn Model.grams_of(self, share: Share) -> F64 {
  means = @belief_about(share).means
  personal = means[@unknowns.quirk(share.part)] + means[@unknowns.tightness()]
  @typical_grams_of(share) * personal.exp()
}

fn Model.typical_grams(self, work: [Share]) -> F64 { work.sum(share => @typical_grams_of(share)) }
fn Model.expected_grams(self, work: [Share]) -> F64 { work.sum(share => @grams_of(share)) }

// How the logarithm of the work's weight moves with each unknown.
fn Model.sensitivity(self, work: [Share]) -> List<Term> {
  total = @expected_grams(work)
  var terms: List<Term> = [Term { index: @unknowns.tightness(), weight: 1.0 }]
  var strand_weight = 0.0
  for share in work {
    weight = @grams_of(share) / total
    terms.push(Term { index: @unknowns.rate(share.part), weight })
    terms.push(Term { index: @unknowns.quirk(share.part), weight })
    strand_weight += weight * share.strand_extra
  }

  terms.push(Term { index: @unknowns.strands(), weight: strand_weight })
  terms
}

// How much yarn this knitter uses beside a typical one, once they've measured something. A tight
// knitter's is below 1. If their colors disagree, it goes by their longest measurement.
pub fn Model.yarn_factor(self) -> F64? {
  longest = try @own.max_by(it => count_stitches(it.work))
  @belief_about(longest.work[0]).means[@unknowns.tightness()].exp()
}

// The grams that this knitter needs for some work in one color.
pub fn Model.estimate(self, work: [Share]) -> Range {
  expected = @expected_grams(work)
  belief = if work.first() is some(share) { @belief_about(share) } else { @belief }
  spread = (belief.variance_of(@sensitivity(work)) + least_spread.powi(2)).sqrt()
  margin = (deviations_to_high * spread).exp()
  for_knitting = margin * @grams_at_own_pace(work) - expected

  // The yarn in hand may be less than the scale showed, which matters when few grams are needed.
  for_scale = if work.is_empty() { 0.0 } else { deviations_to_high * scale_error_grams }
  Range { low: expected / margin, expected, high: expected + for_knitting.hypot(for_scale) }
}

// A heavy weighing of the knitter's own may have been discounted, and yet be true. So each share
// is taken at the heaviest pace of any group of their weighings that bears on it.
fn Model.grams_at_own_pace(self, work: [Share]) -> F64 {
  overall = max(@pace_in(_ => true), @pace_in(part => work.any(it => it.part == part)))
  work.sum(share => {
    color = @parts[share.part].color
    in_color = max(@pace_in(part => @parts[part].color == color), @heaviest_uncounted_pace(color))
    in_part = @pace_in_part(share.part)
    max(@grams_of(share), @typical_grams_of(share) * max(overall, max(in_color, in_part)))
  })
}

fn Model.pace_in(self, includes: fn(Int) -> Bool) -> F64 {
  @pace_over(work => work.any(share => includes(share.part)))
}

fn Model.pace_in_part(self, part: Int) -> F64 {
  var heaviest = 0.0
  for least in least_shares_in_part {
    pace = @pace_over(work => {
      share = work.first_where(it => it.part == part) else return false
      F64(share.stitches) >= least * count_stitches(work)
    })

    heaviest = max(heaviest, pace)
  }

  heaviest
}

// How many times a typical knitter's yarn this one has taken in some of their measurements, or 0 if
// there are none. An uncounted one is taken in only if it raises that.
fn Model.pace_over(self, includes: fn([Share]) -> Bool) -> F64 {
  var grams = 0.0, typical = 0.0
  for measurement in @own {
    if not includes(measurement.work) { continue }
    grams += measurement.grams
    typical += @typical_grams(measurement.work)
  }

  for measurement in @uncounted {
    if not includes(measurement.work) { continue }
    if @pace_of(measurement) * typical < grams { break }
    grams += measurement.grams
    typical += @typical_grams(measurement.work)
  }

  if typical == 0.0 { 0.0 } else { grams / typical }
}

fn Model.heaviest_uncounted_pace(self, color: Str) -> F64 {
  heaviest = @uncounted.first_where(it => it.work.any(share => @parts[share.part].color == color))
  @pace_of(heaviest else return 0.0)
}

fn Model.pace_of(self, measurement: Measurement) -> F64 {
  measurement.grams / @typical_grams(measurement.work)
}
