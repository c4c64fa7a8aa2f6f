// What one color's weighings do to another color's estimate.
import json
import random
import server/scenarios
import ./grams { Grams }
import ./label { Label }
import ./model { Model, learn }
import ./pattern { Garment, Name, Pattern, RowCount, Run, Section, StitchCount }
import ./scenes { Knitter, alone, number_at, sign_up, start_project, with_server }
import ./work { Measurement, OwnMeasurements, Parts, Share, Work }

const contrasts: List<Name> = ["red", "green", "white"]

fn rows_of(color: Str, repeat: RowCount, stitches: StitchCount) -> Run {
  Run { repeat, stitches: Map.of_pairs([(Text(color), stitches)]) }
}

fn body() -> Section { Section { name: "body", rows: [rows_of("grey", 100, 200)] } }

fn sleeve() -> Section {
  Section { name: "sleeve", rows: [rows_of("grey", 100, 100)] }
}

fn motif(colors: [Name]) -> Section {
  var run = rows_of("grey", 60, 170)
  for color in colors { run.stitches[color] = 10 }

  Section { name: "motif", rows: [run] }
}

fn stripes(colors: [Name]) -> List<Run> { colors.map(color => rows_of(color, 30, 200)) }
fn collar(colors: [Name]) -> Section { Section { name: "collar", rows: stripes(colors) } }

fn pattern_of(colors: [Name], sections: List<Section>) -> Pattern {
  var all: List<Name> = ["grey"]
  all.extend(colors)
  Pattern { title: "Kukka", colors: all, sizes: [Garment { name: "M", sections }] }
}

fn labeled(take pattern: Pattern) -> Text {
  pattern.labels = Map.of(pattern.colors, color => (Text(color), Label { grams: 50, meters: 100 }))
  json.encode(pattern)
}

// Adds 50 g of each other color, knits the body and one more section, and weighs every color once.
fn Knitter.knit_once(self, grey: (Grams, Grams), section: Section, others_left: Grams) {
  (added, left) = grey
  _ = @add_ball("grey", "a", added)
  for color in contrasts { _ = @add_ball(color, "a", 50) }

  _ = @reach("body", 100)
  _ = @reach(section.name, section.row_count())
  expect @weigh("grey", [("a", left)]).status() == 200
  for color in contrasts { expect @weigh(color, [("a", others_left)]).status() == 200 }
}

fn is_near(grams: F64, due: F64) -> Bool { (grams / due - 1.0).abs() <= 0.1 }

test "weighing an intarsia motif's colors leaves the main color's estimate alone" with scenarios {
  with_server(() => {
    aino = alone(labeled(pattern_of(contrasts, [body(), motif(contrasts)])))
    _ = aino.set_unopened("grey", 5)
    eero = start_project(sign_up("eero"), aino.pattern_id())
    eero.knit_once(grey: (400, 98), motif(contrasts), others_left: 44)

    expect aino.forecast().text_at("colors.0.verdict") == "short"
    expect is_near(aino.need("expected"), 302.0) and is_near(aino.designers_amount("grey"), 302.0)
    for i, color in contrasts {
      expect 4.0 <= number_at(aino.forecast(), "colors.{i + 1}.needed_grams.expected") <= 9.0
      expect 4.0 <= aino.designers_amount(color) <= 9.0
    }
  })
}

test "so it does in the forecast of someone who knits alone" with scenarios {
  with_server(() => {
    aino = alone(labeled(pattern_of(contrasts, [body(), motif(contrasts), sleeve()])))
    aino.knit_once(grey: (342, 40), motif(contrasts), others_left: 44)
    expect aino.forecast().text_at("colors.0.verdict") == "short"
    expect 80.0 <= aino.need("expected") <= 120.0
  })
}

test "so does weighing lighter contrast yarns, in a pattern without labels" with scenarios {
  with_server(() => {
    aino = alone(json.encode(pattern_of(contrasts, [body(), collar(contrasts)])))
    for name in ["eero", "liisa", "matti"] {
      other = start_project(sign_up(name), aino.pattern_id())
      other.knit_once(grey: (400, 200), collar(contrasts), others_left: 35)
    }

    _ = aino.add_ball("grey", "a", 190)
    expect is_near(aino.designers_amount("grey"), 200.0)
    expect aino.forecast().text_at("colors.0.verdict") != "enough"
  })
}

// README.md gives this limit, so change it along with this test. The grey takes 314 g.
test "a main color that nobody has weighed can be called enough by a small motif" with scenarios {
  with_server(() => {
    var section = motif(["red"])
    section.rows[0].stitches["grey"] = 190
    aino = alone(labeled(pattern_of(["red"], [body(), section])))
    _ = aino.set_unopened("grey", 5)
    eero = start_project(sign_up("eero"), aino.pattern_id())
    _ = eero.add_ball("red", "a", 50)
    eero.knit_to("motif", 60)
    _ = eero.weigh("red", [("a", 44)])
    expect aino.forecast().text_at("colors.0.verdict") == "enough"
  })
}

// Where the other colors are: in an intarsia motif, in a collar, or in stripes within the body.
type Layout = motif | collar | stripes

// How many times 0.01 g a stitch takes, in twentieths.
type Weight = Int where 2 <= it <= 100
type OtherWeights = List<Weight> where 1 <= it.size <= 19
type ColorCount = Int where 1 <= it <= 19
type Few = Int where 1 <= it <= 4

data Sweater { pattern: Pattern, parts: Parts }

fn Sweater.new(layout: Layout, other_colors: Size) -> Sweater {
  colors = List.filled_by(other_colors, i => Name("color {i}"))
  pattern = pattern_of(colors, match layout {
    :motif => [body(), motif(colors)]
    :collar => [body(), collar(colors)]
    :stripes => [Section { name: "body", rows: body().rows + stripes(colors) }]
  })

  Sweater { pattern, parts: Parts(pattern) }
}

fn Sweater.all_of(self, color: Int) -> Work {
  (garment, name) = (@pattern.sizes[0], @pattern.colors[color])
  @parts.work(garment, name, none, garment.sections.map(section => section.stitches_of(name)))
}

// Less than 3 g is never measured.
fn Sweater.grams_of(self, color: Int, weight: Weight) -> F64 {
  max(F64(weight * @all_of(color).sum(share => share.stitches)) / 2_000.0, 3.0)
}

// A finished project, in which each color was weighed up to `weighings` times.
fn Sweater.measure(self, weights: [Weight], weighings: Few) -> List<Measurement> {
  var measurements = List<Measurement>()
  for color, weight in weights {
    grams = @grams_of(color, weight)
    count = (grams / 3.0).to_int_clamped(1, weighings)
    work = @all_of(color).map(share => Share { ..share, stitches: share.stitches / count })
    measurements.grow_by(count, Measurement { work, grams: grams / F64(count) })
  }

  measurements
}

fn Sweater.learn_from(self, others: List<List<Measurement>>, own: List<Measurement>) -> Model {
  learn(@parts, others, OwnMeasurements { counting: own }) else panic("there are measurements")
}

test "each color's estimate is near what everyone's weighings of it show, whatever the others weigh" (
  layout: Layout,
  grey: Weight,
  other_weights: OtherWeights,
  finishers: Few,
  weighings: Few,
  is_among_them: Bool,
) {
  (sweater, weights) = (Sweater(layout, other_weights.size), [grey] + other_weights)
  var others = List.filled(finishers, sweater.measure(weights, weighings))
  own = if is_among_them { others.remove(0) } else { [] }
  model = sweater.learn_from(others, own)
  for color, weight in weights {
    expect is_near(model.estimate(sweater.all_of(color)).expected, sweater.grams_of(color, weight))
  }
}

// Everyone's weighings agree about one color. For each of the others, each knitter either has the
// usual yarn, or one that's further from it than tightness could explain.
test "so it is when knitters use different yarns for the other colors" (
  layout: Layout,
  other_colors: ColorCount,
  is_grey: Bool,
  finishers: Few,
  weighings: Few,
  seed: u64,
) {
  (sweater, shared) = (Sweater(layout, other_colors), if is_grey { 0 } else { 1 })
  choices: List<Weight> = [2, 5, 10, 20, 20, 40, 80]
  var rng = random.new(seed)
  yarns = List.filled_by(finishers + 1, _ => {
    var weights = sweater.pattern.colors.map(_ => choices[rng.below(choices.size)])
    weights[shared] = 20
    weights
  })

  var projects = yarns.map(weights => sweater.measure(weights, weighings))
  own = if rng.chance(0.5) { projects.remove(0) } else { [] }
  estimate = sweater.learn_from(projects, own).estimate(sweater.all_of(shared))

  // A little may pass for tightness, and more in a group whose main yarns are far apart.
  leeway = if yarns.all(weights => weights[0] == yarns[0][0]) { 1.2 } else { 1.6 }
  expect 1.0 / leeway < estimate.expected / sweater.grams_of(shared, 20) < leeway
}

test "colors on either side of the main one don't discount each other" {
  (sweater, weights) = (Sweater(:collar, 2), [Weight(4), 5, 3])
  model = sweater.learn_from([sweater.measure(weights, 1)], [])
  for color, weight in weights {
    expect is_near(model.estimate(sweater.all_of(color)).expected, sweater.grams_of(color, weight))
  }
}

test "my lighter contrast yarns don't make me a tight knitter, even before I weigh the main color" {
  sweater = Sweater(each(Layout.all), 3)
  own = sweater.measure([20, 10, 10, 10], each(1, 4))
  grey = sweater.all_of(0)
  contrast = own.filter(it => it.work[0].part != grey[0].part)
  model = sweater.learn_from([sweater.measure([20, 20, 20, 20], 1)], each(own, contrast))
  expect is_near(model.estimate(grey).expected, sweater.grams_of(0, 20))
}

test "an intarsia motif doesn't make its color's plain rows seem light" {
  cuff = Section { name: "cuff", rows: [rows_of("red", 30, 200)] }
  pattern = pattern_of(["red"], [body(), motif(["red"]), cuff])
  sweater = Sweater { pattern, parts: Parts(pattern) }
  (grey, red) = (sweater.all_of(0), sweater.all_of(1))
  project: List<Measurement> = [
    Measurement { work: grey, grams: 302.0 },
    Measurement { work: [red[0]], grams: 6.0 },
  ]
  model = sweater.learn_from(List.filled(each(1, 12), project), [])
  expect is_near(model.estimate([red[0]]).expected, 6.0)
  expect model.estimate([red[1]]).expected > 50.0 and model.estimate([red[1]]).high > 60.0
}
