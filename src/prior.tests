import ./samples { sweater }
import ./work { Share }

// One project for each weight of 1,000 stitches of hem.
fn guess_from(weights: [F64]) -> FirstGuess {
  parts = Parts(sweater())
  pool = weights.map(grams => {
    parts.by_color([Measurement { work: [Share { part: 0, stitches: 1_000 }], grams }])
  })

  FirstGuess.of(parts, pool) else panic("there are measurements")
}

test "one wild project doesn't move the first guess" {
  guess = guess_from([9.0, 10.0, 10.0, 11.0, 1_000.0])
  expect guess.log_rates[0].exp().to_fixed(4) == "0.0100" and guess.tightness_spread < 0.15
}

test "a group of unlike knitters has a wider spread of tightness" {
  expect guess_from([10.0]).tightness_spread.to_fixed(2) == "0.12"
  expect guess_from([9.9, 10.0, 10.0, 10.0, 10.1]).tightness_spread < 0.1
  expect guess_from([6.0, 8.0, 10.0, 13.0, 16.0]).tightness_spread > 0.25
}

test "each unknown is listed at its index" {
  unknowns = Unknowns { part_count: each(0, 1, 4) }
  list = unknowns.list()
  expect list[unknowns.strands()] == :strands and list[unknowns.tightness()] == :tightness
  expect list.size == unknowns.tightness() + 1
  for part in 0..unknowns.part_count {
    expect list[unknowns.rate(part)] == :rate(part) and list[unknowns.quirk(part)] == :quirk(part)
  }
}
