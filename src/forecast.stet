// Whether a project's yarn will last. The model only proposes estimates. They're rounded to exact
// grams here, and the verdict is decided on the same numbers that the knitter is shown.
import json { Json }
import ./grams { Grams }
import ./label { Label }
import ./model { Model, Range }
import ./pattern { Garment, Part }
import ./progress { Progress }
import ./project { Project }
import ./stash { Stash }
import ./work { Parts, Share, Work }

pub data Amounts { low: Grams, expected: Grams, high: Grams }

// Returns none for a range that's too large to state, which takes absurd weighings.
pub fn round_outward(range: Range) -> Amounts? {
  // Rounding never narrows a range.
  claim if result is some(amounts) {
    F64(amounts.low.units) <= range.low * 100.0 and F64(amounts.high.units) >= range.high * 100.0
  }

  claim if [range.low, range.expected, range.high].all(grams => 0.0 <= grams <= 1e12) {
    result is not none
  }

  Amounts {
    low: Grams.units(try (range.low * 100.0).floor().to_int()),
    expected: Grams.units(try (range.expected * 100.0).round().to_int()),
    high: Grams.units(try (range.high * 100.0).ceil().to_int()),
  }
}

// In order of how worrying they are.
pub type Verdict = finished | enough | uncertain | unknown | short

// The further unopened balls that it takes for the expected need to fit, and for the high one.
pub data BallsToBuy { expected: Int, high: Int }

// `left_grams` and `needed_grams` both count from the latest weighing. A shortage is a negative
// surplus.
pub type ColorForecast {
  pub readonly color: Text,
  pub readonly verdict: Verdict,
  pub readonly stitches_left: Int,
  pub readonly left_grams: Grams,
  pub readonly needed_grams: Amounts?,
  pub readonly surplus_grams: Amounts?,
  pub readonly balls_to_buy: BallsToBuy?,
}
  claim (@verdict is :enough)
    == (@stitches_left != 0 and @needed_grams is some(needed) and needed.high <= @left_grams)
  claim (@verdict is :finished) == (@stitches_left == 0)
  // Nobody is reassured while the worst case shows a shortage.
  claim if @verdict is :enough { @surplus_grams is some(surplus) and surplus.low >= 0 }
  // There's nothing to buy just when the yarn will last.
  claim if @balls_to_buy is some(balls) { (balls.high == 0) == (@verdict is :finished | :enough) }

pub ColorForecast is Json { writes_null = true }

pub type Factor = Decimal(2)

// `verdict` is that of the most worrying color.
pub data Forecast { verdict: Verdict, yarn_factor: Factor?, colors: List<ColorForecast> }
pub Forecast is Json { writes_null = true }

// `model` is for this project's knitter, and is none if nobody has measured anything yet.
pub fn Forecast.new(project: Project, garment: Garment, parts: Parts, model: Model?) -> Forecast {
  claim if result.verdict is :finished | :enough {
    every color in result.colors { color.verdict is :finished | :enough }
  }

  claim if result.verdict is :finished {
    every color in result.colors { color.stitches_left == 0 }
  }

  // Each of the project's colors is there, with its own yarn and stitches.
  claim result.colors.size == project.stashes.size
  claim every i, entry in project.stashes.entry_list() {
    describes(result.colors[i], garment, project.progress, entry.key, entry.value)
  }

  // Nobody hears `enough` unless their yarn comes to at least the model's high estimate for all
  // that they may have to knit from it.
  claim every i, entry in project.stashes.entry_list() {
    if result.colors[i].verdict is :enough {
      remaining = find_remaining(garment, project.progress, entry.key, entry.value)
      work = work_if_lost(parts, garment, entry.key, entry.value.label, remaining)
      model is some(learned)
        and round_outward(learned.estimate(work)) is some(need)
        and need.high <= result.colors[i].left_grams
    }
  }

  colors = project.stashes.map((color, stash) => {
    forecast_color(garment, parts, model, project.progress, color, stash)
  })

  Forecast {
    verdict: colors.max_by(color => Int(color.verdict))?.verdict
      else panic("a pattern has a color"),
    yarn_factor: if model?.yarn_factor() is some(factor) {
      Factor.from_float(factor, :half_even)
    } else {
      none
    },
    colors,
  }
}

fn forecast_color(
  garment: Garment,
  parts: Parts,
  model: Model?,
  progress: Progress,
  color: Str,
  stash: Stash,
) -> ColorForecast {
  claim describes(result, garment, progress, color, stash)
  claim result.needed_grams == estimate_need(garment, parts, model, progress, color, stash)
  claim has_fewest_to_buy(result, stash.label)

  remaining = find_remaining(garment, progress, color, stash)
  needed = estimate_need(garment, parts, model, progress, color, stash)
  ColorForecast(
    color,
    remaining.sum(section => section.now),
    stash.left_with_unopened(),
    needed,
    stash.label,
  )
}

// Whether adding each number of balls makes its need fit, and adding fewer doesn't.
spec fn has_fewest_to_buy(shown: ColorForecast, label: Label?) -> Bool {
  balls = shown.balls_to_buy else return label is none or shown.verdict is :unknown
  ball = label else return false
  if shown.stitches_left == 0 { return balls.expected == 0 and balls.high == 0 }
  need = shown.needed_grams else return false
  balls.expected >= 0 and balls.high >= 0 and every more: Size {
    in_hand = shown.left_grams.units + more * ball.grams.units
    (more >= balls.expected) == (need.expected.units <= in_hand)
      and (more >= balls.high) == (need.high.units <= in_hand)
  }
}

spec fn describes(
  shown: ColorForecast,
  garment: Garment,
  progress: Progress,
  color: Str,
  stash: Stash,
) -> Bool {
  shown.color == color
    and shown.left_grams.units == stash.hundredths_in_hand()
    and shown.stitches_left == garment.sections.sum(it => progress.stitches_not_standing(it, color))
}

fn ColorForecast.new(
  color: Str,
  stitches_left: Int,
  left: Grams,
  needed: Amounts?,
  label: Label? = none,
) -> ColorForecast {
  claim result.color == color and result.stitches_left == stitches_left
  claim result.left_grams == left and result.needed_grams == needed
  claim has_fewest_to_buy(result, label)

  verdict: Verdict = match needed {
    _ if stitches_left == 0 => :finished
    none => :unknown
    some(need) if need.high <= left => :enough
    some(need) if need.expected <= left => :uncertain
    some(_) => :short
  }

  surplus_grams = needed.map(need => {
    Amounts { low: left - need.high, expected: left - need.expected, high: left - need.low }
  })

  ColorForecast {
    color,
    verdict,
    stitches_left,
    left_grams: left,
    needed_grams: needed,
    surplus_grams,
    balls_to_buy: count_balls_to_buy(verdict, left, needed, label),
  }
}

fn count_balls_to_buy(
  verdict: Verdict,
  left: Grams,
  needed: Amounts?,
  label: Label?,
) -> BallsToBuy? {
  ball = try label
  if verdict is :finished { return BallsToBuy { expected: 0, high: 0 } }
  need = try needed
  BallsToBuy {
    expected: ball.balls_for(need.expected - left),
    high: ball.balls_for(need.high - left),
  }
}

// A section's stitches of one color that are still to knit, and that were at its latest weighing.
// `loose` have been unraveled since then, and their yarn isn't relied on. They end at `furthest`.
data Remaining { now: Int, when_weighed: Int, loose: Int, furthest: Int }

fn find_remaining(
  garment: Garment,
  progress: Progress,
  color: Str,
  stash: Stash,
) -> List<Remaining> {
  claim result.size == garment.sections.size
  claim every i, section in garment.sections {
    weighed = stash.weighings.last()?.stitches.get(i) else 0
    result[i].now == progress.stitches_not_standing(section, color)
      and result[i].when_weighed + weighed
        == section.rows.sum(run => run.repeat * run.stitches_of(color))
  }

  claim result.sum(it => it.now)
    == garment.sections.sum(it => progress.stitches_not_standing(it, color))

  // Together they cover all that's left, and all that has been knitted from the weighed yarn.
  claim every i, left in result {
    weighed = stash.weighings.last()?.stitches.get(i) else 0
    knitted = max((stash.unraveling.furthest.get(i) else 0) - weighed, 0)
    left.loose >= 0 and left.when_weighed + left.loose >= left.now + knitted
  }

  // If unraveled yarn may have been added as a new ball, knitting it again doesn't make up for it.
  claim if stash.may_count_yarn_twice() {
    every i, left in result {
      left.loose >= (stash.unraveled_since_weighing().get(i) else 0)
    }
  }

  doubtful = if stash.may_count_yarn_twice() { stash.unraveled_since_weighing() } else { [] }
  List.filled_by(garment.sections.size, i => {
    section = garment.sections[i]
    (total, now) = (section.stitches_of(color), progress.stitches_left_in(section, color))
    weighed = if stash.weighings.last() is some(latest) { latest.stitches[i] } else { 0 }
    furthest = max(weighed, stash.unraveling.furthest.get(i) else 0)
    loose = max(max(furthest - (total - now), 0), doubtful.get(i) else 0)
    Remaining { now, when_weighed: total - weighed, loose, furthest }
  })
}

fn estimate_need(
  garment: Garment,
  parts: Parts,
  model: Model?,
  progress: Progress,
  color: Str,
  stash: Stash,
) -> Amounts? {
  learned = try model
  remaining = find_remaining(garment, progress, color, stash)
  combine(
    if_reused: learned.estimate(work_if_reused(parts, garment, color, stash.label, remaining)),
    if_lost: learned.estimate(work_if_lost(parts, garment, color, stash.label, remaining)),
  )
}

// Buying balls doesn't move the need that they were counted for.
pub proof fn need_ignores_count(
  garment: Garment,
  parts: Parts,
  model: Model?,
  progress: Progress,
  color: Str,
  a: Stash,
  b: Stash,
) {
  require a.is_recount_of(b)
  claim estimate_need(garment, parts, model, progress, color, a)
    == estimate_need(garment, parts, model, progress, color, b)
}

// What was weighed has to cover all that was then left to knit, including what has been knitted
// since.
fn work_if_reused(
  parts: Parts,
  garment: Garment,
  color: Str,
  label: Label?,
  remaining: [Remaining],
) -> Work {
  parts.work(garment, color, label, remaining.map(it => it.when_weighed))
}

// If no yarn comes back from rows that have been unraveled since, it has to cover those too.
fn work_if_lost(
  parts: Parts,
  garment: Garment,
  color: Str,
  label: Label?,
  remaining: [Remaining],
) -> Work {
  claim result.sum(share => share.stitches)
    == range_list(0, garment.sections.size).sum(i => remaining[i].when_weighed + remaining[i].loose)
  claim every i, section in garment.sections {
    part = Part { section: section.name, color }
    has_share(result, parts, part, remaining[i].when_weighed)
      and has_share(result, parts, part, remaining[i].loose)
  }

  claim every share in result {
    identical(share.grams_per_meter, parts.grams_per_meter(label))
  }

  loose = parts.work(
    garment,
    color,
    label,
    remaining.map(it => it.loose),
    remaining.map(it => it.furthest),
  )
  work_if_reused(parts, garment, color, label, remaining) + loose
}

spec fn has_share(work: [Share], parts: Parts, part: Part, stitches: Int) -> Bool {
  stitches == 0 or any share in work {
    share.stitches == stitches and parts.list.get(share.part) == part
  }
}

// Unraveled rows should give their yarn back, but the high estimate doesn't rely on it.
fn combine(if_reused: Range, if_lost: Range) -> Amounts? {
  claim if result is some(need) {
    round_outward(if_lost) is some(worst) and worst.high <= need.high
  }

  (likely, worst) = (try round_outward(if_reused), try round_outward(if_lost))
  Amounts { ..likely, high: max(likely.high, worst.high) }
}
