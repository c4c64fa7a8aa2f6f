test "rounding never shaves the high estimate" {
  expect round_outward(Range { low: 1.009, expected: 2.004, high: 3.001 })
    == Amounts { low: 1, expected: 2, high: 3.01 }
  expect round_outward(Range { low: 1.0, expected: 2.0, high: each(1e30, 0.0 / 0.0) }) is none
}
