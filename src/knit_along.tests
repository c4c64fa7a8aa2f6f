// Tries the forecasts on simulated groups, whose true use of yarn is known.
import random { Rng }
import ./forecast { Forecast }
import ./grams { Grams }
import ./label { Label }
import ./model { learn }
import ./pattern { Runs }
import ./requirements { Requirements }
import ./samples { run, sweater }
import ./simulated_knitter { Fabric, Habits, Lot, Rates, SimulatedKnitter, vary }
import ./work { Measurement, Parts }

// Every row of a section takes the same yarn for each stitch.
fn even_fabric(edit rng: Rng) -> Fabric {
  plain = 0.012 * vary(edit rng, 0.4)
  rates: Rates = Map.of_pairs([
    (("hem", "grey"), plain * (0.75 + 0.35 * rng.float())),
    (("body", "grey"), plain),
    (("yoke", "grey"), plain * (1.0 + 0.4 * rng.float())),
    (("yoke", "white"), plain * (1.1 + 1.2 * rng.float())),
  ])

  Fabric { pattern: sweater(), rates }
}

// Yokes of 30 rows, in which the colors' shares of a row change. A motif's are drawn for each size,
// from a few white stitches in a wide row to half of a narrow one.
type Yoke = plain_last | plain_first | fading | motif

fn Yoke.rows(self, edit rng: Rng) -> Runs {
  match self {
    :plain_last => [run(20, 150, 100), run(10, 100, 0)]
    :plain_first => [run(15, 250, 0), run(15, 100, 150)]
    :fading => List.filled_by(10, i => run(3, 225 - 22 * i, 25 + 22 * i))
    :motif => [run(30, rng.between(100, 300), [10, 25, 50, 100][rng.below(4)])]
  }
}

// A color takes yarn for its own stitches, and for being carried behind the other's.
fn stranded_fabric(edit rng: Rng, yoke: Yoke, carried_cost: F64) -> Fabric {
  var fabric = even_fabric(edit rng)
  for edit garment in fabric.pattern.sizes { garment.sections[2].rows = yoke.rows(edit rng) }
  plain = fabric.rates[("body", "grey")]
  for color in ["grey", "white"] { fabric.rates[("yoke", color)] = plain * vary(edit rng, 0.05) }
  Fabric { ..fabric, carried_cost }
}

// `others_rows` is how far each of the other knitters has come. With no `yoke`, the fabric is even.
data Group {
  others_rows: List<Int>,
  habits: Habits = Habits {},
  yoke: Yoke? = none,
  carried_cost: F64 = 0.3,
  has_labels: Bool = false,
}

fn Group.draw_fabric(self, edit rng: Rng) -> Fabric {
  var fabric = if @yoke is some(yoke) {
    stranded_fabric(edit rng, yoke, @carried_cost)
  } else {
    even_fabric(edit rng)
  }

  if @has_labels {
    (grey, white) = (Label { grams: 50, meters: 100 }, Label { grams: 50, meters: 140 })
    fabric.pattern.labels = Map.of_pairs([("grey", grey), ("white", white)])
  }

  fabric
}

fn Group.measure(self, edit rng: Rng, fabric: Fabric, parts: Parts) -> List<List<Measurement>> {
  @others_rows.map(rows => {
    var other = SimulatedKnitter(edit rng, fabric, @habits)
    other.knit(edit rng, rows)
    parts.measure(other.project, other.garment)
  })
}

fn to_float(grams: Grams) -> F64 { F64(grams.units) / 100.0 }

// What a forecast allows for the rest of one color, as multiples of what that will truly take.
data Outcome { expected: F64, high: F64 }

// The forecast for one more knitter, who has done `rows`. It's none if there's no estimate.
fn Group.forecast(self, edit rng: Rng, color: Str, rows: Int) -> Outcome? {
  fabric = @draw_fabric(edit rng)
  parts = Parts(fabric.pattern)
  others = @measure(edit rng, fabric, parts)
  var knitter = SimulatedKnitter(edit rng, fabric, @habits)
  knitter.knit(edit rng, rows)
  model = learn(parts, others, parts.measure_own(knitter.project, knitter.garment))
  colors = Forecast(knitter.project, knitter.garment, parts, model).colors
  surplus = try colors.first_where(it => it.color == color)?.surplus_grams
  (in_hand, need) = (knitter.true_grams_in_hand(color), knitter.true_grams_left_to_knit(color))
  Outcome {
    expected: (in_hand - to_float(surplus.expected)) / need,
    high: (in_hand - to_float(surplus.low)) / need,
  }
}

// The designer's amount for the size that one more knitter then picks.
fn Group.amount(self, edit rng: Rng, color: Str, habits: Habits) -> Outcome? {
  fabric = @draw_fabric(edit rng)
  parts = Parts(fabric.pattern)
  sizes = Requirements(fabric.pattern, parts, @measure(edit rng, fabric, parts)).sizes
  knitter = SimulatedKnitter(edit rng, fabric, habits)
  size = sizes.first_where(it => it.size == knitter.garment.name) else panic("every size is there")
  (grams, need) = (try size.grams[color], knitter.true_grams_left_to_knit(color))
  Outcome { expected: to_float(grams.expected) / need, high: to_float(grams.high) / need }
}

// With fewer, chance alone would often take a true 1% over 2%.
const group_count = 2_000

// `percent_short` is of those who would run out with just the high estimate.
data Score { percent_short: F64, mean_error: F64, mean_margin: F64 }

// Scores the first groups that have an estimate.
fn score(simulate_group: fn(edit Rng) -> Outcome?) -> Score {
  var rng = random.new(1), outcomes = List<Outcome>()
  while outcomes.size < group_count {
    if simulate_group(edit rng) is some(outcome) { outcomes.push(outcome) }
  }

  Score {
    percent_short: F64(100 * outcomes.count(it => it.high < 1.0)) / F64(group_count),
    mean_error: outcomes.sum(it => (it.expected - 1.0).abs()) / F64(group_count),
    mean_margin: outcomes.sum(it => it.high - 1.0) / F64(group_count),
  }
}

fn score_tidy(color: Str, rows: Int, others_rows: [Int]) -> Score {
  score(
    rng => Group { others_rows }.forecast(edit rng, color, rows) else panic("there's a forecast")
  )
}

const strung_out: List<Int> = [20, 60, 100, 140, 150, 150]

// The aim is 1%, and the rest allows for chance.
test "at most 2% run out with the high estimate, however far they and the others have come" {
  groups: List<List<Int>> = [[20], [150], [20, 20, 20, 20, 20], strung_out]
  scored = score_tidy(each("grey", "white"), each(0, 20, 50, 130), groups[each(0..4)])
  expect scored.percent_short <= 2.0
}

test "the same goes for someone who knits alone" {
  expect score_tidy(each("grey", "white"), each(20, 50, 130), []).percent_short <= 2.0
}

test "a third of the way in, the estimates are close enough to act on" {
  scored = score_tidy("grey", 50, strung_out)
  expect scored.mean_error < 0.03 and scored.mean_margin < 0.15
}

test "pooling more than halves the error for a color that a knitter hasn't begun" {
  alone = score_tidy("white", 50, [])
  expect score_tidy("white", 50, strung_out).mean_error < alone.mean_error / 2.0
}

// A color that's studied apart from the rest loses what they show of its knitter's tightness.
test "an ordinary stranded color isn't taken for another kind of yarn" {
  expect score_tidy("white", 50, [150]).mean_error < 0.072
}

const untidy: List<Habits> = [
  Habits { uses_small_balls: true },
  Habits { weighs_at_random: true },
  Habits { joins_late: true },
  Habits { weighs_after_unraveling: true },
  Habits {
    uses_small_balls: true,
    weighs_at_random: true,
    joins_late: true,
    weighs_after_unraveling: true,
  },
]

test "at most 2% of untidy knitters run out with the high estimate" {
  groups: List<List<Int>> = [[], [150], strung_out]
  group = Group { others_rows: groups[each(0..3)], habits: untidy[each(0..5)] }
  (color, rows) = (each("grey", "white"), each(20, 50, 130))
  expect score(rng => group.forecast(edit rng, color, rows)).percent_short <= 2.0
}

test "at most 2% of new knitters run out with a designer's high amount" {
  groups: List<List<Int>> = [[20], [150], [20, 20, 20, 20, 20], strung_out, List.filled(12, 150)]
  group = Group { others_rows: groups[each(0..5)], habits: each(Habits {}, untidy[4]) }
  color = each("grey", "white")
  expect score(rng => group.amount(edit rng, color, Habits {})).percent_short <= 2.0
}

// A loose knitter here uses a fifth more than a typical one, as about one in fifteen does.
test "once a dozen have finished, the high amount does for 95% of loose knitters" {
  (group, color) = (Group { others_rows: List.filled(12, 150) }, each("grey", "white"))
  loose = score(rng => group.amount(edit rng, color, Habits { yarn_factor: 1.2 }))
  expect loose.percent_short <= 5.0 and loose.mean_margin < 0.2
}

// These groups may all be partway through the yoke, so that nobody has weighed its last rows.
test "at most 2% run out where the colors' shares of a row change within a section" {
  groups: List<List<Int>> = [[], [130, 130, 130], strung_out]
  group = Group {
    others_rows: groups[each(0..3)],
    yoke: each(Yoke.all),
    carried_cost: each(0.0, 0.3, 0.5),
  }

  (color, rows) = each(("grey", 50), ("grey", 130), ("grey", 140), ("white", 130))
  expect score(rng => group.forecast(edit rng, color, rows)).percent_short <= 2.0
}

test "the same goes for untidy knitters, and for a designer's high amount" {
  group = Group { others_rows: strung_out, habits: untidy[4], yoke: each(Yoke.all) }
  color = each("grey", "white")
  expect score(rng => group.forecast(edit rng, color, 135)).percent_short <= 2.0
  expect score(rng => group.amount(edit rng, color, Habits {})).percent_short <= 2.0
}

test "at most 2% run out of a motif's color, however far it's carried in their size" {
  groups: List<List<Int>> = [[20], [150], [150, 150, 150], strung_out]
  group = Group { others_rows: groups[each(0..4)], yoke: :motif, carried_cost: each(0.0, 0.3, 0.5) }
  expect score(rng => group.forecast(edit rng, "white", 50)).percent_short <= 2.0
  expect score(rng => group.amount(edit rng, "white", Habits {})).percent_short <= 2.0
}

test "once a dozen have finished, the estimate for a stranded motif is close in every size" {
  group = Group { others_rows: List.filled(12, 150), yoke: :motif, carried_cost: each(0.3, 0.5) }
  scored = score(rng => group.forecast(edit rng, "white", 50))
  expect scored.mean_error < 0.08 and scored.mean_margin < 0.35
}

test "late in such a yoke, the estimate is still close" {
  group = Group { others_rows: strung_out, yoke: :fading, carried_cost: each(0.0, 0.3, 0.5) }
  late = score(rng => group.forecast(edit rng, "grey", 140))
  expect late.mean_error < 0.12 and late.mean_margin < 0.35
}

// The last row takes about a gram, which is as little as the scale shows.
test "at most 2% run out among those who weigh just before the last rows" {
  habits = Habits { weighs_before_asking: true, uses_small_balls: each(false, true) }
  group = Group { others_rows: strung_out, habits }
  expect score(rng => group.forecast(edit rng, "grey", 149)).percent_short <= 2.0
}

test "at most 2% run out among those who have just unraveled, and can't use that yarn" {
  habits = Habits { discards_before_asking: true, weighs_at_random: each(false, true) }
  group = Group { others_rows: strung_out, habits, yoke: each(none, Yoke.motif) }
  (color, rows) = each(("grey", 49), ("grey", 139), ("white", 139))
  expect score(rng => group.forecast(edit rng, color, rows)).percent_short <= 2.0
}

// README.md gives this as the place where the 2% stops holding, so change it along with this test.
test "the high estimate allows for later rows that are 3% heavier, but not 10%" {
  rows = each(20, 50, 130)
  for (later_factor, is_covered) in [(1.03, true), (1.1, false)] {
    group = Group { others_rows: strung_out, habits: Habits { later_factor } }
    short = score(rng => group.forecast(edit rng, "grey", rows)).percent_short
    expect if is_covered { short <= 2.0 } else { 5.0 < short < 45.0 }
  }
}

test "at most 2% run out with other yarns, and balls up to 4% either side of their label" {
  groups: List<List<Int>> = [[], [150], strung_out]
  habits = Habits { ..each(Habits {}, untidy[4]), lot: each(Lot.mixed, Lot.matched) }
  group = Group { others_rows: groups[each(0..3)], habits, has_labels: true }
  (color, rows) = (each("grey", "white"), each(20, 50, 130))
  expect score(rng => group.forecast(edit rng, color, rows)).percent_short <= 2.0
}

test "the same goes for half or twice the pattern's grams per meter, from first row to last" {
  habits = Habits { yarn_weight: each(0.5, 2.0), lot: :matched, weighs_before_asking: true }
  group = Group { others_rows: strung_out, habits, has_labels: true }
  (color, rows) = each(("grey", 0), ("grey", 50), ("grey", 130), ("grey", 149), ("white", 130))
  expect score(rng => group.forecast(edit rng, color, rows)).percent_short <= 2.0
}

test "from a pool of other yarns, the estimates are still close, and the high amount does" {
  group = Group { others_rows: strung_out, habits: Habits { lot: :mixed }, has_labels: true }
  scored = score(rng => group.forecast(edit rng, "grey", 50))
  expect scored.mean_error < 0.03 and scored.mean_margin < 0.15
  for color in ["grey", "white"] {
    amounts = score(rng => group.amount(edit rng, color, Habits { yarn_weight: 1.0 }))
    expect amounts.percent_short <= 2.0 and amounts.mean_error < 0.12
  }
}

// README.md gives this limit too.
test "if every ball is 4% light, at most 3% run out" {
  groups: List<List<Int>> = [[], [150], strung_out]
  group = Group {
    others_rows: groups[each(0..3)],
    habits: Habits { lot: :light },
    has_labels: true,
  }

  rows = each(20, 50, 130)
  expect score(rng => group.forecast(edit rng, "grey", rows)).percent_short <= 3.0
}
