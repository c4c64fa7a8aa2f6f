import ./grams { Grams }

test "meters and balls are rounded up, even the low ones" {
  (grams, label) =
    (Amounts { low: 50.01, expected: 100, high: 149.99 }, Label { grams: 50, meters: 70 })
  expect in_meters(grams, label) == WholeAmounts { low: 71, expected: 140, high: 210 }
  expect in_balls(grams, label) == WholeAmounts { low: 2, expected: 2, high: 3 }
}

test "meters that are too many to state are left out" {
  grams = Amounts { low: 0, expected: 1, high: Grams.units(Int.max_value()) }
  expect in_meters(grams, Label { grams: 1, meters: 100_000 }) is none
}
