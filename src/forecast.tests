const need = Amounts { low: 90, expected: 100, high: 110 }

test "there's enough only when the high estimate fits" {
  expect ColorForecast("grey", 1, 110, need).verdict == :enough
  expect ColorForecast("grey", 1, 109.99, need).verdict == :uncertain
  expect ColorForecast("grey", 1, 100, need).verdict == :uncertain
  expect ColorForecast("grey", 1, 99.99, need).verdict == :short
  expect ColorForecast("grey", 1, 10_000, none).verdict == :unknown
  expect ColorForecast("grey", 0, 0, need).verdict == :finished
}

test "the least surplus comes from the highest need" {
  expect ColorForecast("grey", 1, 105, need).surplus_grams
    == Amounts { low: -5, expected: 5, high: 15 }
}

test "rounding never shaves the high estimate" {
  expect round_outward(Range { low: 1.009, expected: 2.004, high: 3.001 })
    == Amounts { low: 1, expected: 2, high: 3.01 }
  expect round_outward(Range { low: 1.0, expected: 2.0, high: each(1e30, 0.0 / 0.0) }) is none
}

// Every stitch takes exactly a gram.
fn need_for(remaining: [Remaining]) -> Amounts? {
  estimate_need(remaining, stitches => {
    grams = F64(stitches.sum())
    Range { low: grams, expected: grams, high: grams }
  })
}

test "knitting since the weighing still needs its yarn, and unraveled yarn isn't relied on" {
  (knitted, unraveled) =
    (Remaining { now: 10, when_weighed: 30 }, Remaining { now: 5, when_weighed: 1 })
  expect need_for([knitted]) == Amounts { low: 30, expected: 30, high: 30 }
  expect need_for([knitted, unraveled]) == Amounts { low: 31, expected: 31, high: 35 }
}
