// Whether a project's yarn will last, and what to buy. The model only proposes estimates. The
// verdict is decided on the same exact grams that the knitter is shown.
import json { Json }
import ./amounts { Amounts, round_outward }
import ./grams { Grams }
import ./label { Label }
import ./model { Model, Range }
import ./pattern { Garment }
import ./progress { Progress }
import ./project { Project }
import ./remaining { Remaining }
import ./stash { Stash }
import ./work { Parts }

// In order of how worrying they are.
pub type Verdict = finished | enough | uncertain | unknown | short

// The further unopened balls that it takes for the expected need to fit, and for the high one.
pub data BallsToBuy { expected: Int, high: Int }

// `left_grams` and `needed_grams` both count from the latest weighing. A shortage is a negative
// surplus.
pub type ColorForecast {
  pub readonly color: Text,
  pub readonly verdict: Verdict,
  pub readonly stitches_left: Int,
  pub readonly left_grams: Grams,
  pub readonly needed_grams: Amounts?,
  pub readonly surplus_grams: Amounts?,
  pub readonly balls_to_buy: BallsToBuy?,
}
  claim (@verdict is :enough)
    == (@stitches_left != 0 and @needed_grams is some(needed) and needed.high <= @left_grams)
  claim (@verdict is :finished) == (@stitches_left == 0)
  // Nobody is reassured while the worst case shows a shortage.
  claim if @verdict is :enough { @surplus_grams is some(surplus) and surplus.low >= 0 }
  // There's nothing to buy just when the yarn will last.
  claim if @balls_to_buy is some(balls) { (balls.high == 0) == (@verdict is :finished | :enough) }

pub ColorForecast is Json { writes_null = true }

pub type Factor = Decimal(2)

// `verdict` is that of the most worrying color.
pub data Forecast { verdict: Verdict, yarn_factor: Factor?, colors: List<ColorForecast> }
pub Forecast is Json { writes_null = true }

// `model` is for this project's knitter, and is none if nobody has measured anything yet.
pub fn Forecast.new(project: Project, garment: Garment, parts: Parts, model: Model?) -> Forecast {
  claim if result.verdict is :finished | :enough {
    every color in result.colors { color.verdict is :finished | :enough }
  }

  claim if result.verdict is :finished {
    every color in result.colors { color.stitches_left == 0 }
  }

  // Each of the project's colors is there, with its own yarn and stitches.
  claim result.colors.size == project.stashes.size
  claim every i, entry in project.stashes.entry_list() {
    describes(result.colors[i], garment, project.progress, entry.key, entry.value)
  }

  // Nobody hears `enough` unless their yarn comes to at least the model's high estimate for all
  // that they may have to knit from it.
  claim every i, entry in project.stashes.entry_list() {
    if result.colors[i].verdict is :enough {
      work = Remaining(parts, garment, project.progress, entry.key, entry.value).if_lost
      model is some(learned)
        and round_outward(learned.estimate(work)) is some(need)
        and need.high <= result.colors[i].left_grams
    }
  }

  colors = project.stashes.map((color, stash) => {
    forecast_color(color, stash, Remaining(parts, garment, project.progress, color, stash), model)
  })

  Forecast {
    verdict: colors.max_by(color => Int(color.verdict))?.verdict
      else panic("a pattern has a color"),
    yarn_factor: if model?.yarn_factor() is some(factor) {
      Factor.from_float(factor, :half_even)
    } else {
      none
    },
    colors,
  }
}

fn forecast_color(color: Str, stash: Stash, remaining: Remaining, model: Model?) -> ColorForecast {
  claim result.color == color and result.stitches_left == remaining.stitches
  claim result.left_grams.units == stash.hundredths_in_hand()
  claim result.needed_grams == estimate_need(remaining, model)
  claim has_fewest_to_buy(result, stash.label)

  needed = estimate_need(remaining, model)
  ColorForecast(color, remaining.stitches, stash.left_with_unopened(), needed, stash.label)
}

// Whether adding each number of balls makes its need fit, and adding fewer doesn't.
spec fn has_fewest_to_buy(shown: ColorForecast, label: Label?) -> Bool {
  balls = shown.balls_to_buy else return label is none or shown.verdict is :unknown
  ball = label else return false
  if shown.stitches_left == 0 { return balls.expected == 0 and balls.high == 0 }
  need = shown.needed_grams else return false
  balls.expected >= 0 and balls.high >= 0 and every more: Size {
    in_hand = shown.left_grams.units + more * ball.grams.units
    (more >= balls.expected) == (need.expected.units <= in_hand)
      and (more >= balls.high) == (need.high.units <= in_hand)
  }
}

spec fn describes(
  shown: ColorForecast,
  garment: Garment,
  progress: Progress,
  color: Str,
  stash: Stash,
) -> Bool {
  shown.color == color
    and shown.left_grams.units == stash.hundredths_in_hand()
    and shown.stitches_left == garment.sections.sum(it => progress.stitches_not_standing(it, color))
}

fn ColorForecast.new(
  color: Str,
  stitches_left: Int,
  left: Grams,
  needed: Amounts?,
  label: Label? = none,
) -> ColorForecast {
  claim result.color == color and result.stitches_left == stitches_left
  claim result.left_grams == left and result.needed_grams == needed
  claim has_fewest_to_buy(result, label)

  verdict: Verdict = match needed {
    _ if stitches_left == 0 => :finished
    none => :unknown
    some(need) if need.high <= left => :enough
    some(need) if need.expected <= left => :uncertain
    some(_) => :short
  }

  surplus_grams = needed.map(need => {
    Amounts { low: left - need.high, expected: left - need.expected, high: left - need.low }
  })

  ColorForecast {
    color,
    verdict,
    stitches_left,
    left_grams: left,
    needed_grams: needed,
    surplus_grams,
    balls_to_buy: count_balls_to_buy(verdict, left, needed, label),
  }
}

fn count_balls_to_buy(
  verdict: Verdict,
  left: Grams,
  needed: Amounts?,
  label: Label?,
) -> BallsToBuy? {
  ball = try label
  if verdict is :finished { return BallsToBuy { expected: 0, high: 0 } }
  need = try needed
  BallsToBuy {
    expected: ball.balls_for(need.expected - left),
    high: ball.balls_for(need.high - left),
  }
}

fn estimate_need(remaining: Remaining, model: Model?) -> Amounts? {
  learned = try model
  allow_for_lost_yarn(learned.estimate(remaining.if_reused), learned.estimate(remaining.if_lost))
}

// Unraveled rows should give their yarn back, but the high estimate doesn't rely on it.
fn allow_for_lost_yarn(if_reused: Range, if_lost: Range) -> Amounts? {
  claim if result is some(need) {
    round_outward(if_lost) is some(worst) and worst.high <= need.high
  }

  (likely, worst) = (try round_outward(if_reused), try round_outward(if_lost))
  Amounts { ..likely, high: max(likely.high, worst.high) }
}

// Buying balls doesn't move the need that they were counted for.
pub proof fn need_ignores_count(
  garment: Garment,
  parts: Parts,
  model: Model?,
  progress: Progress,
  color: Str,
  a: Stash,
  b: Stash,
) {
  require a.is_recount_of(b)
  claim estimate_need(Remaining(parts, garment, progress, color, a), model)
    == estimate_need(Remaining(parts, garment, progress, color, b), model)
}
