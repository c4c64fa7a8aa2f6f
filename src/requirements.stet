// What a designer learns: the yarn for every size, and the grams per stitch that it comes from.
// It's all in the pattern's own yarn.
import json { Json }
import ./amounts { Amounts, round_outward }
import ./label { Label }
import ./model { Model, learn }
import ./pattern { Garment, Pattern }
import ./work { Measurement, OwnMeasurements, Parts, Share }

// `projects` counts those that have measured something.
pub data Requirements { projects: Int, sizes: List<SizeNeeds>, rates: List<PartRate> }
pub Requirements is Json { writes_null = true }

// These are by color, for a knitter of unknown tightness. `meters` and `balls` are worked out from
// `grams`, and rounded up.
pub data SizeNeeds {
  size: Text,
  grams: Map<Text, Amounts?>,
  meters: Map<Text, WholeAmounts?>,
  balls: Map<Text, WholeAmounts?>,
}

pub data WholeAmounts { low: Int, expected: Int, high: Int }

pub type Rate = Decimal(6)

// With no measurements, a part's rate is only inferred from the other parts.
pub data PartRate { section: Text, color: Text, grams_per_stitch: Rate?, measurements: Int }

pub fn Requirements.new(
  pattern: Pattern,
  parts: Parts,
  take pool: List<List<Measurement>>,
) -> Requirements {
  (projects, counts) = (pool.count(project => not project.is_empty()), count_by_part(parts, pool))
  model = learn(parts, pool, OwnMeasurements {})
  Requirements {
    projects,
    sizes: pattern.sizes.map(garment => estimate_size(pattern, garment, parts, model)),
    rates: List.filled_by(parts.list.size, part => PartRate {
      section: parts.list[part].section,
      color: parts.list[part].color,
      grams_per_stitch: estimate_rate(pattern, parts, part, model),
      measurements: counts[part],
    }),
  }
}

fn estimate_size(pattern: Pattern, garment: Garment, parts: Parts, model: Model?) -> SizeNeeds {
  var needs = SizeNeeds { size: garment.name, grams: Map(), meters: Map(), balls: Map() }
  for color in pattern.colors {
    label = pattern.label_of(color)
    stitches = garment.sections.map(section => section.stitches_of(color))
    work = parts.work(garment, color, label, stitches)
    grams = if model is some(learned) { round_outward(learned.estimate(work)) } else { none }
    needs.grams[color] = grams
    needs.meters[color] = in_meters(grams, label)
    needs.balls[color] = in_balls(grams, label)
  }

  needs
}

fn in_meters(amounts: Amounts?, label: Label?) -> WholeAmounts? {
  (grams, ball) = (try amounts, try label)
  WholeAmounts {
    low: try ball.meters_for(grams.low),
    expected: try ball.meters_for(grams.expected),
    high: try ball.meters_for(grams.high),
  }
}

fn in_balls(amounts: Amounts?, label: Label?) -> WholeAmounts? {
  (grams, ball) = (try amounts, try label)
  WholeAmounts {
    low: ball.balls_for(grams.low),
    expected: ball.balls_for(grams.expected),
    high: ball.balls_for(grams.high),
  }
}

fn estimate_rate(pattern: Pattern, parts: Parts, part: Int, model: Model?) -> Rate? {
  grams_per_meter = parts.grams_per_meter(pattern.label_of(parts.list[part].color))
  stitch = Share { part, stitches: 1, grams_per_meter }
  Rate.from_float((try model).estimate([stitch]).expected, :half_even)
}

fn count_by_part(parts: Parts, pool: [List<Measurement>]) -> List<Int> {
  var counts = List.filled(parts.list.size, 0)
  for project in pool {
    for measurement in project {
      for share in measurement.work { counts[share.part] += 1 }
    }
  }

  counts
}
