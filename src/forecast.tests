const need = Amounts { low: 90, expected: 100, high: 110 }

test "there's enough only when the high estimate fits" {
  expect ColorForecast("grey", 1, 110, need).verdict == :enough
  expect ColorForecast("grey", 1, 109.99, need).verdict == :uncertain
  expect ColorForecast("grey", 1, 100, need).verdict == :uncertain
  expect ColorForecast("grey", 1, 99.99, need).verdict == :short
  expect ColorForecast("grey", 1, 10_000, none).verdict == :unknown
  expect ColorForecast("grey", 0, 0, need).verdict == :finished
}

test "the least surplus comes from the highest need" {
  expect ColorForecast("grey", 1, 105, need).surplus_grams
    == Amounts { low: -5, expected: 5, high: 15 }
}

test "the balls to buy are the fewest that make the need fit" {
  label = Label { grams: 25, meters: 100 }
  cases: List<(Grams, Int, Int)> = [(0, 4, 5), (84.99, 1, 2), (85, 1, 1), (100, 0, 1), (900, 0, 0)]
  for (left, expected, high) in cases {
    expect ColorForecast("grey", 1, left, need, label).balls_to_buy == BallsToBuy { expected, high }
  }
}

test "a finished color has 0 balls to buy whatever its estimate, or null without a label" {
  (label, needed) = (Label { grams: 25, meters: 100 }, each(none, need))
  expect ColorForecast("grey", 0, 0, needed, label).balls_to_buy
    == BallsToBuy { expected: 0, high: 0 }
  expect ColorForecast("grey", 0, 0, needed).balls_to_buy is none
}

test "only the high estimate does without unraveled yarn" {
  if_reused = Range { low: 30.0, expected: 31.0, high: 32.0 }
  expect allow_for_lost_yarn(if_reused, Range { low: 34.0, expected: 35.0, high: 36.0 })
    == Amounts { low: 30, expected: 31, high: 36 }
}
