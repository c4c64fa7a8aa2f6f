// Knitting in another yarn than the pattern's, through the routes. The pattern has a body of 100
// rows of 200 stitches and a sleeve of 100 rows of 100, in a grey that's labeled 50 g and 100 m.
import server/scenarios { Reply }
import ./label { Label }
import ./samples { usva_json, with_labels }
import ./scenes { alone, four_loose_finishers, in_a_pool, number_at, with_server }

fn is_within_half_percent(reply: Reply, path: Str, due: F64) -> Bool {
  (number_at(reply, path) / due - 1.0).abs() < 0.005
}

test "a substitute is forecast by its length" with scenarios {
  with_server(() => {
    aino = in_a_pool(four_loose_finishers)
    _ = aino.set_unopened("grey", 9)
    expect aino.needs_about(330.0) and aino.verdict() == "enough"
    _ = aino.set_label("grey", 50, 70)
    expect aino.needs_about(471.0) and aino.verdict() == "short"
    expect aino.forecast().int_at("colors.0.balls_to_buy.expected") == 1
    _ = aino.set_label("grey", 100, 400)
    expect aino.needs_about(165.0) and aino.forecast().json_at("colors.0.left_grams") == "900.00"
    expect aino.to_buy() == `{"expected":0,"high":0}`
  })
}

test "a substitute's weighings give the designer amounts in the pattern's yarn" with scenarios {
  has_pool = each(false, true)
  with_server(() => {
    aino = if has_pool { in_a_pool(four_loose_finishers) } else { alone() }
    _ = aino.set_label("grey", 50, 50)
    _ = aino.add_ball("grey", "a", 200)
    aino.weigh_at(20, 112)
    expect aino.needs_about(572.0) and aino.forecast().json_at("yarn_factor") == "1.00"
    expect is_within_half_percent(aino.amounts(), "sizes.0.grams.grey.expected", 330.0)
    expect is_within_half_percent(aino.amounts(), "sizes.0.meters.grey.expected", 660.0)
    expect aino.amounts().int_at("sizes.0.balls.grey.expected") == 7
    expect is_within_half_percent(aino.amounts(), "rates.0.grams_per_stitch", 0.011)
    if has_pool { return }

    // The latest label applies to what was weighed before it.
    _ = aino.set_label("grey", 50, 100)
    expect aino.used() == "88.00" and aino.needs_about(572.0)
    expect is_within_half_percent(aino.amounts(), "sizes.0.grams.grey.expected", 660.0)
    expect is_within_half_percent(aino.amounts(), "sizes.0.meters.grey.expected", 1_320.0)
    expect aino.amounts().int_at("sizes.0.balls.grey.expected") == 14
  })
}

test "a stitch takes the same length in another color" with scenarios {
  two_colors =
    usva_json.replace(`["grey"]`, `["grey","white"]`).replace(`"grey":100`, `"white":100`)
  labels = `{"grey":{"grams":50,"meters":100},"white":{"grams":50,"meters":200}}`
  with_server(() => {
    aino = alone(with_labels(two_colors, labels))
    _ = aino.add_ball("grey", "a", 100)
    aino.weigh_at(20, 60)
    expect is_within_half_percent(aino.forecast(), "colors.1.needed_grams.expected", 50.0)
    expect is_within_half_percent(aino.amounts(), "sizes.0.grams.white.expected", 50.0)
    expect is_within_half_percent(aino.amounts(), "sizes.0.meters.white.expected", 200.0)
    expect is_within_half_percent(aino.amounts(), "rates.1.grams_per_stitch", 0.005)
  })
}

test "in a pattern without labels, nothing is converted" with scenarios {
  pattern = each(usva_json, with_labels(usva_json, `{}`))
  with_server(() => {
    aino = in_a_pool(four_loose_finishers, pattern)
    expect aino.to_buy() == "null"
    _ = aino.set_label("grey", 50, 70)
    _ = aino.set_unopened("grey", 5)
    expect aino.needs_about(330.0) and aino.forecast().int_at("colors.0.balls_to_buy.expected") == 2

    _ = aino.open_ball("grey", "a", 50)
    aino.weigh_at(10, 20)
    before = aino.amounts()
    _ = aino.set_label("grey", 50, 400)
    expect aino.amounts().body == before.body
    for unit in ["meters", "balls"] { expect before.json_at("sizes.0.{unit}") == `{"grey":null}` }
  })
}

test "in any yarn, the scale is allowed for in grams as weighed" (label: Label) with scenarios {
  with_server(() => {
    aino = alone()
    _ = aino.add_ball("grey", "a", 50)
    aino.weigh_at(1, 47.01)
    _ = aino.set_label("grey", label.grams, label.meters)
    expect aino.verdict() == "unknown"
    _ = aino.undo_weighing()
    aino.weigh_at(1, 47)
    high = aino.need("high")
    _ = aino.set_label("grey", 50, 100)
    expect (aino.need("high") - high).abs() < 0.011

    // The last row takes next to nothing, so its margin is nearly all for the scale.
    _ = aino.set_label("grey", label.grams, label.meters)
    _ = aino.undo_weighing()
    _ = aino.reach("sleeve", 99)
    aino.weigh_at(100, 20)
    expect 1.39 < aino.need("high") - aino.need("expected") < 1.42
  })
}

test "in any yarn, the high estimate keeps up with the knitter's pace, even once it's unraveled" (
  label: Label,
  is_unraveled: Bool,
) with scenarios {
  with_server(() => {
    aino = in_a_pool(four_loose_finishers)
    _ = aino.add_ball("grey", "a", 100)
    aino.weigh_at(20, 40)
    if is_unraveled {
      _ = aino.unravel("body", 20)
      aino.weigh_at(0, 100)
    }

    _ = aino.set_label("grey", label.grams, label.meters)
    expect aino.need("high") >= if is_unraveled { 450.0 } else { 390.0 }
  })
}
