// Tries the forecasts on simulated groups whose true use of yarn is known. Their knitters differ in
// tightness, knit unevenly, unravel, use scales that show whole grams, and sometimes misread them.
import random { Rng }
import ./forecast { Forecast }
import ./model { learn }
import ./pattern { Garment, Section }
import ./project { Project, cast_on }
import ./samples { sweater }
import ./stash { Grams }
import ./work { Parts }

const cone_grams = 5_000

// Grams per stitch, by section and color.
type Rates = Map<(Text, Text), F64>

// A random factor around 1.
fn vary(edit rng: Rng, spread: F64) -> F64 { (rng.normal() * spread).exp() }

fn draw_pattern_rates(edit rng: Rng) -> Rates {
  plain = 0.012 * vary(edit rng, 0.4)
  Map.of_pairs([
    (("hem", "grey"), plain * (0.75 + 0.35 * rng.float())),
    (("body", "grey"), plain),
    (("yoke", "grey"), plain * (1.0 + 0.4 * rng.float())),
    (("yoke", "white"), plain * (1.1 + 1.2 * rng.float())),
  ])
}

type Knitter { project: Project, garment: Garment, rates: Rates, used: Map<Text, F64> = Map() }

fn Knitter.new(edit rng: Rng, take rates: Rates) -> Knitter {
  garment = sweater().sizes[rng.below(2)]
  var project = cast_on("kuura", sweater(), garment.name) else panic("that's one of its sizes")
  for color in sweater().colors {
    project.change_stash(
      color,
      it => it.add_ball("cone", Grams.units(cone_grams * 100), has_begun: false),
    )
  }

  tightness = vary(edit rng, 0.12)
  for _, edit rate in rates { rate *= tightness * vary(edit rng, 0.04) }

  Knitter { project, garment, rates }
}

// Knits the garment's first rows, and weighs after every ten.
fn Knitter.knit(edit self, edit rng: Rng, rows: Int) {
  var rows_left = rows
  for section in copy @garment.sections {
    for row in 10..=min(section.row_count(), rows_left) by 10 { @knit_to(edit rng, section, row) }

    rows_left -= section.row_count()
  }
}

fn Knitter.knit_to(edit self, edit rng: Rng, section: Section, row: Int) {
  before = copy @project.progress
  @project.progress.reach(section, row)
  @project.progress.unravel(section, rng.below(10))
  @project.progress.reach(section, row)
  for color in @project.stashes.keys() {
    rate = @rates.get((section.name, color)) else continue
    knitted = @project.progress.stitches_in(section, color) - before.stitches_in(section, color)
    edit used = @used.get_or_insert(color, 0.0)
    used += F64(knitted) * rate * vary(edit rng, 0.04)

    misreading = if rng.chance(0.02) { 10.0 * rng.normal() } else { 0.0 }
    shown = (F64(cone_grams) - used + misreading).round().to_int() else panic("it's small")
    stitches = @project.progress.stitches_by_section(@garment, color)
    @project.change_stash(color, stash => {
      stash.weigh(
        Map.of_pairs([("cone", Grams.units(shown * 100))]),
        stitches,
      ) catch :heavier_than_before {}
    })
  }
}

fn Knitter.true_grams_left_to_knit(self, color: Str) -> F64 {
  @garment.sections.sum(section => {
    stitches = section.stitches_of(color) - @project.progress.stitches_in(section, color)
    F64(stitches) * (@rates.get((section.name, color)) else 0.0)
  })
}

// What a forecast allows for the rest of one color, as multiples of what that will truly take.
data Outcome { expected: F64, high: F64 }

// The forecast for a knitter who has done `rows`, while each of the others has done `others_rows`.
fn simulate_group(edit rng: Rng, color: Str, rows: Int, others_rows: [Int]) -> Outcome {
  (parts, rates) = (Parts(sweater()), draw_pattern_rates(edit rng))
  others = others_rows.map(their_rows => {
    var other = Knitter(edit rng, rates)
    other.knit(edit rng, their_rows)
    parts.measure(other.project, other.garment)
  })

  var knitter = Knitter(edit rng, rates)
  knitter.knit(edit rng, rows)
  model = learn(parts, others, parts.measure(knitter.project, knitter.garment))
  colors = Forecast(knitter.project, knitter.garment, parts, model).colors
  surplus =
    colors.first_where(it => it.color == color)?.surplus_grams else panic("there's a forecast")

  truly_left = F64(cone_grams) - (knitter.used.get(color) else 0.0)
  need = knitter.true_grams_left_to_knit(color)
  Outcome {
    expected: (truly_left - F64(surplus.expected.units) / 100.0) / need,
    high: (truly_left - F64(surplus.low.units) / 100.0) / need,
  }
}

// `shortages` counts those who would run out with just the high estimate.
data Score { shortages: Int, mean_error: F64, mean_margin: F64 }

fn score_500_groups(color: Str, rows: Int, others_rows: [Int]) -> Score {
  var rng = random.new(1)
  outcomes = List.filled_by(500, _ => simulate_group(edit rng, color, rows, others_rows))
  Score {
    shortages: outcomes.count(it => it.high < 1.0),
    mean_error: outcomes.sum(it => (it.expected - 1.0).abs()) / 500.0,
    mean_margin: outcomes.sum(it => it.high - 1.0) / 500.0,
  }
}

const strung_out: List<Int> = [20, 60, 100, 140, 150, 150]

// The aim is 1%, and the rest allows for chance.
test "at most 2% run out with the high estimate, however far they and the others have come" {
  groups: List<List<Int>> = [[20], [150], [20, 20, 20, 20, 20], strung_out]
  score = score_500_groups(each("grey", "white"), each(0, 20, 50, 130), groups[each(0..4)])
  expect score.shortages <= 10
}

test "the same goes for someone who knits alone" {
  expect score_500_groups(each("grey", "white"), each(20, 50, 130), []).shortages <= 10
}

test "a third of the way in, the estimates are close enough to act on" {
  score = score_500_groups("grey", 50, strung_out)
  expect score.mean_error < 0.03 and score.mean_margin < 0.15
}

test "pooling more than halves the error for a color that a knitter hasn't begun" {
  alone = score_500_groups("white", 50, [])
  expect score_500_groups("white", 50, strung_out).mean_error < alone.mean_error / 2.0
}
