import ./samples { run, sweater }

const hem = 0
const body = 1

// Weighings of 1,000 stitches each.
fn weighed(part: Int, weights: [F64]) -> List<Measurement> {
  weights.map(grams => Measurement { work: [Share { part, stitches: 1_000 }], grams })
}

// 1,000 stitches typically take 8 g in the hem and 10 g in the body.
fn group() -> List<List<Measurement>> {
  [0.9, 0.95, 1.0, 1.0, 1.05, 1.11].map(factor => {
    weighed(hem, List.filled(4, 8.0 * factor)) + weighed(body, List.filled(4, 10.0 * factor))
  })
}

fn learned(others: List<List<Measurement>>, own: [Measurement]) -> Model {
  learn(Parts(sweater()), others, OwnMeasurements { counting: own })
    else panic("there are measurements")
}

fn Model.for_10_000(self, part: Int) -> Range { @estimate([Share { part, stitches: 10_000 }]) }

test "nothing is learned from no measurements, or from uncounted ones" {
  expect learn(Parts(sweater()), [[], []], OwnMeasurements {
    uncounted: weighed(body, List.filled(each(0, 1), 10.0)),
  }) is none
}

test "each section gets its own rate" {
  model = learned(group(), [])
  expect 79.0 < model.for_10_000(hem).expected < 81.0
  expect 99.0 < model.for_10_000(body).expected < 101.0
}

test "a stretch that spans two sections is split by what's known of each" {
  work: List<Share> = [Share { part: hem, stitches: 2_000 }, Share { part: body, stitches: 2_000 }]
  project = weighed(hem, [8.0, 8.0]) + [Measurement { work, grams: 40.0 }]
  expect 115.0 < learned(List.filled(10, project), []).for_10_000(body).expected < 125.0
}

test "a loose or tight hem carries over to the body" {
  loose = learned(group(), weighed(hem, List.filled(4, 9.6)))
  expect loose.yarn_factor() is some(more)
    and more > 1.1
    and 110.0 < loose.for_10_000(body).expected < 120.0
  tight = learned(group(), weighed(hem, List.filled(4, 6.8)))
  expect tight.yarn_factor() is some(less)
    and less < 0.92
    and 85.0 < tight.for_10_000(body).expected < 92.0
}

test "a section isn't taken for light because only a tight knitter has reached it" {
  var others = List.filled(8, weighed(hem, List.filled(4, 8.0)))
  others.push(weighed(hem, List.filled(4, 6.8)) + weighed(body, List.filled(4, 8.5)))
  estimate = learned(others, []).for_10_000(body)
  expect estimate.expected > 90.0 and estimate.high > 100.0
}

test "a knitter's own weighings narrow the estimate" {
  expect learned(group(), []).for_10_000(body).high > 125.0
  expect learned(group(), weighed(body, List.filled(6, 10.0))).for_10_000(body).high < 112.0
}

test "someone else's mistyped weighing barely matters" {
  mistaken: List<List<Measurement>> = [weighed(body, [each(3.0, 100.0)])]
  expect 97.0 < learned(mistaken + group(), []).for_10_000(body).expected < 103.0
}

test "one light weighing doesn't bring the high estimate below the typical need" {
  expect learned(group(), weighed(body, [each(3.0, 5.0)])).for_10_000(body).high > 100.0
}

test "the high estimate keeps up with a knitter's own pace, however unlikely that is" {
  grams = each(15.0, 30.0, 100.0)
  model = learned(group(), weighed(body, List.filled(each(1, 5), grams)))
  expect model.for_10_000(body).high > grams * 10.0 and model.for_10_000(hem).high > grams * 8.0
}

test "a heavy section isn't averaged away because a row of another is left" {
  own = weighed(hem, List.filled(20, 8.0)) + weighed(body, [15.0])
  rest: List<Share> = [Share { part: hem, stitches: 200 }, Share { part: body, stitches: 10_000 }]
  expect learned(group(), own).estimate(rest).high > 1.6 + 150.0
}

test "what a carried strand takes is learned, even if it's nothing" {
  (yoke, extra) = (2, 0.4)
  heavy_grams = each(10.0, 15.0, 20.0)
  heavy: List<Share> = [Share { part: yoke, stitches: 1_000, strand_extra: extra }]
  project =
    weighed(yoke, [10.0, 10.0]) + List.filled(2, Measurement { work: heavy, grams: heavy_grams })
  model = learned(List.filled(10, project), [])
  expect (model.estimate(heavy).expected / heavy_grams - 1.0).abs() < 0.03
  expect 97.0 < model.for_10_000(yoke).expected < 103.0
}

type SamplePart = Int where 0 <= it <= 3
type Stitches = Int where 1 <= it <= 1_000_000_000_000
type WholeGrams = Int where 3 <= it <= 1_000_000

// One stitch in the widest row is the most that a pattern can give.
type StrandExtra = Int where -11 <= it <= 11

test "estimates are in order, whatever was weighed" (
  weighings: List<(SamplePart, Stitches, WholeGrams, StrandExtra)>,
) {
  measurements = weighings.map(((part, stitches, grams, extra)) => {
    Measurement { work: [Share { part, stitches, strand_extra: F64(extra) }], grams: F64(grams) }
  })

  half = measurements.size / 2
  model = learned([copy measurements[..half], weighed(hem, [8.0])], measurements[half..])
  estimate = model.for_10_000(body)
  expect 0.0 < estimate.low < estimate.expected < estimate.high < F64.infinity()
}

// How many times the group's yarn a knitter takes, in tenths.
type Pace = Int where 5 <= it <= 30
type Count = Int where 0 <= it <= 20

// With a white hem, the parts are white, grey, grey and white. The group has weighed them all.
fn learned_with_white_hem(own: [Measurement], uncounted: [Measurement] = []) -> Model {
  var pattern = sweater()
  for edit garment in pattern.sizes { garment.sections[0].rows = [run(20, 0, 200)] }
  others = [0.9, 1.0, 1.0, 1.1].map(factor => {
    [0, 1, 2, 3].flat_map(part => weighed(part, List.filled(4, 10.0 * factor)))
  })

  learn(Parts(pattern), others, OwnMeasurements { counting: own, uncounted })
    else panic("there are measurements")
}

// Each part has the knitter's pace, how often they've weighed it, and hundreds of stitches left.
test "the high estimate covers the rest of each weighed part, at the knitter's pace in it" (
  parts: [(Pace, Count, Count); 4],
) {
  var own = List<Measurement>(), rest = List<Share>(), need = 0.0
  for part, (pace, weighings, hundreds) in parts {
    own.append(weighed(part, List.filled(weighings, F64(pace))))
    if weighings > 0 and hundreds > 0 {
      rest.push(Share { part, stitches: 100 * hundreds })
      need += F64(pace * hundreds) / 10.0
    }
  }

  expect learned_with_white_hem(own).estimate(rest).high >= need
}

type Hundreds = Int where 1 <= it <= 200
type Later = List<Count> where 1 <= it.size <= 3

// The first weighing runs from the body into the yoke. The later ones are of the yoke, and each may
// take in a stray 3% of the body.
test "so it does wherever the weighings fell" (
  paces: (Pace, Pace),
  first: (Hundreds, Hundreds),
  later: Later,
  has_strays: Bool,
) {
  yoke = 2
  spans = [first] + later.map(count => (if has_strays { 1 } else { 0 }, 33 + count))
  own = spans.map(((in_body, in_yoke)) => {
    work: List<Share> = [
      Share { part: body, stitches: 100 * in_body },
      Share { part: yoke, stitches: 100 * in_yoke },
    ]
    grams = F64(paces.0 * in_body + paces.1 * in_yoke) / 10.0
    Measurement { work: work.filter(share => share.stitches > 0), grams }
  })

  expect learned_with_white_hem(own).for_10_000(yoke).high >= 10.0 * F64(paces.1)
}

test "a heavier yarn for one color is allowed for in the sections that are still to come" (
  pace: Pace,
  grey_weighings: Count,
  white_weighings: Count,
) {
  own = weighed(hem, List.filled(white_weighings + 1, F64(pace)))
    + weighed(body, List.filled(grey_weighings, 10.0))
  white_yoke = 3
  expect learned_with_white_hem(own).for_10_000(white_yoke).high >= 10.0 * F64(pace)
}

fn weighed_each(weighings: [(SamplePart, Pace)]) -> List<Measurement> {
  weighings.flat_map(((part, pace)) => weighed(part, [F64(pace)]))
}

test "an uncounted measurement only ever raises the high estimate, to its own pace in its color" (
  counting: List<(SamplePart, Pace)>,
  uncounted: List<(SamplePart, Pace)>,
  last: (SamplePart, Pace),
  part: SamplePart,
) {
  own = weighed_each(counting)
  before = learned_with_white_hem(own, weighed_each(uncounted)).for_10_000(part)
  model = learned_with_white_hem(own, weighed_each(uncounted) + weighed_each([last]))
  after = model.for_10_000(part)
  expect after.low == before.low and after.expected == before.expected
  expect after.high >= before.high - 1e-9
  if model.parts[part].color == model.parts[last.0].color {
    // Another section has its own rate, so the pace there is in proportion.
    typical = [part, last.0].map(it => model.typical_grams_of(Share { part: it, stitches: 1 }))
    expect after.high >= 10.0 * F64(last.1) * typical[0] / typical[1]
  }
}

test "a heavy uncounted measurement bears on other colors as it would if it counted" {
  heavy = weighed(body, [15.0])
  expect learned_with_white_hem([], heavy + weighed(body, [5.0])).for_10_000(hem).high >= 150.0
  expect learned_with_white_hem(weighed(body, List.filled(20, 10.0)), heavy).for_10_000(hem).high
    < 130.0
}
