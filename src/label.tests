// Yarn as it's sold, through the routes. The pattern has a body of 100 rows of 200 stitches and a
// sleeve of 100 rows of 100, in a grey that's labeled 50 g and 100 m.
import tasks
import server/scenarios { Reply, stored_rows }
import ./samples { usva_json, with_labels }
import ./scenes {
  Knitter, alone, four_loose_finishers, in_a_pool, is_within_a_gram, number_at, refusal, sign_up,
  start_project, with_server, yarn_in,
}

// Buys five balls, and knits ten rows from the first.
fn ten_rows_in() -> Knitter {
  aino = alone()
  expect yarn_in(aino.set_unopened("grey", 5)) == "5 unopened, 250.00 left, 0.00 used"
  expect aino.verdict() == "unknown" and aino.to_buy() == "null"
  expect yarn_in(aino.open_ball("grey", "a", 52)) == "4 unopened, 252.00 left, 0.00 used"
  aino.knit_to("body", 10)
  expect yarn_in(aino.weigh("grey", [("a", 32)])) == "4 unopened, 232.00 left, 20.00 used"
  aino
}

test "unopened balls count in the verdict, without being weighed" with scenarios {
  with_server(() => {
    aino = ten_rows_in()
    expect aino.needs_about(280.0) and is_within_a_gram(aino.need("high"), 355.0)
    expect aino.verdict() == "short" and aino.to_buy() == `{"expected":1,"high":3}`
    _ = aino.set_unopened("grey", 6)
    expect aino.verdict() == "uncertain"
    _ = aino.set_unopened("grey", 7)
    expect aino.verdict() == "enough"
  })
}

test "undoing a weighing or removing a ball leaves the count alone" with scenarios {
  with_server(() => {
    aino = ten_rows_in()
    expect yarn_in(aino.open_ball("grey", "b", 48)) == "3 unopened, 230.00 left, 20.00 used"
    expect yarn_in(aino.undo_weighing()) == "3 unopened, 250.00 left, 0.00 used"
    expect yarn_in(aino.client.delete("{aino.path}/balls?color=grey&name=b"))
      == "3 unopened, 202.00 left, 0.00 used"
  })
}

test "unopened balls weigh what the latest label says" with scenarios {
  with_server(() => {
    aino = ten_rows_in()
    expect aino.project().json_at("yarn.0.label") == `{"grams":50.00,"meters":100}`
    relabeled = aino.set_label("grey", 28.35, 70)
    expect relabeled.json_at("yarn.0.label") == `{"grams":28.35,"meters":70}`
    expect yarn_in(relabeled) == "4 unopened, 145.40 left, 20.00 used"
  })
}

test "without a label, there are no unopened balls" with scenarios {
  with_server(() => {
    aino = alone(usva_json)
    for count in [0, 5] {
      expect refusal(aino.set_unopened("grey", count)) == "409 no_label"
    }

    expect refusal(aino.open_ball("grey", "a", 50)) == "409 none_unopened"
    _ = aino.set_label("grey", 50, 70)
    expect yarn_in(aino.set_unopened("grey", 5)) == "5 unopened, 250.00 left, 0.00 used"
  })
}

test "a ball is opened once, and a refusal opens none" with scenarios {
  with_server(() => {
    aino = alone()
    _ = aino.set_unopened("grey", 2)
    retrying = Knitter { ..aino, client: aino.client.with_header("idempotency-key", "once") }
    reply = simulate(() => retrying.open_ball("grey", "a", 50))
    if reply.end is :status(200) { expect aino.project().int_at("yarn.0.unopened") == 1 }

    expect retrying.open_ball("grey", "a", 50).status() == 200
    expect refusal(aino.open_ball("grey", "a", 50)) == "409 ball_exists"
    expect aino.project().int_at("yarn.0.unopened") == 1
    expect aino.open_ball("grey", "b", 49).int_at("yarn.0.unopened") == 0
    expect refusal(aino.open_ball("grey", "c", 50)) == "409 none_unopened"
    expect aino.project().json_at("yarn.0.balls") == `{"a":50.00,"b":49.00}`
  })
}

test "a ball that's one too many stays unopened" with scenarios {
  with_server(() => {
    aino = alone()
    _ = aino.set_unopened("grey", 1_000)
    for i in 0..100 { expect aino.open_ball("grey", "{i}", 50).status() == 200 }

    expect refusal(aino.open_ball("grey", "last", 50)) == "409 too_many_balls"
    expect aino.project().int_at("yarn.0.unopened") == 900
  })
}

test "when three requests open the last two balls together, one is refused" with scenarios {
  with_server(() => {
    aino = alone()
    _ = aino.set_unopened("grey", 2)
    statuses = simulate(only: [], () => {
      tasks.map_index(3, i => aino.open_ball("grey", "{i}", 51).status())
    })

    expect statuses.sorted() == [200, 200, 409]
    expect yarn_in(aino.project()) == "0 unopened, 102.00 left, 0.00 used"
  })
}

test "a count or a label that's out of range is refused, and changes nothing" with scenarios {
  with_server(() => {
    aino = ten_rows_in()
    before = stored_rows()
    for count in [-1, 1_001] { expect aino.set_unopened("grey", count).status() == 400 }
    for meters in [0, 100_001] { expect aino.set_label("grey", 50, meters).status() == 400 }
    for grams in [Grams(0.99), 10_000.01] {
      expect aino.set_label("grey", grams, 9).status() == 400
    }

    for fields in [`"grams":50,"meters":1.5`, `"grams":50.001,"meters":9`, `"grams":50`] {
      expect aino.client.post("{aino.path}/label", "\{\"color\":\"grey\",{fields}}").status() == 400
    }

    expect refusal(aino.set_label("red", 50, 100)) == "400 unknown_color"
    expect refusal(aino.set_unopened("red", 1)) == "400 unknown_color"
    expect stored_rows() == before

    expect aino.set_label("grey", 1, 100_000).status() == 200
    expect aino.set_label("grey", 10_000, 1).status() == 200
    expect yarn_in(aino.set_unopened("grey", 1_000))
      == "1000 unopened, 10000032.00 left, 20.00 used"
  })
}

test "unopened balls don't hide a late joiner" with scenarios {
  with_server(() => {
    aino = alone()
    _ = aino.set_unopened("grey", 3)
    _ = aino.reach("body", 50)
    _ = aino.add_ball("grey", "a", 30)
    aino.knit_to("body", 60)
    expect yarn_in(aino.weigh("grey", [("a", 10)])) == "3 unopened, 160.00 left, 20.00 used"
    expect aino.verdict() == "unknown"
  })
}

test "unopened balls don't add to what a weighing may gain" with scenarios {
  with_server(() => {
    aino = ten_rows_in()
    expect refusal(aino.weigh("grey", [("a", 32.01)])) == "409 heavier_than_before"
    _ = aino.unravel("body", 1)
    expect refusal(aino.weigh("grey", [("a", 39.01)])) == "409 heavier_than_before"
    _ = aino.unravel("body", 9)
    expect refusal(aino.weigh("grey", [("a", 52.01)])) == "409 heavier_than_before"
    expect yarn_in(aino.weigh("grey", [("a", 52)])) == "4 unopened, 252.00 left, 0.00 used"
  })
}

fn is_within_half_percent(reply: Reply, path: Str, due: F64) -> Bool {
  (number_at(reply, path) / due - 1.0).abs() < 0.005
}

test "a substitute is forecast by its length" with scenarios {
  with_server(() => {
    aino = in_a_pool(four_loose_finishers)
    _ = aino.set_unopened("grey", 9)
    expect aino.needs_about(330.0) and aino.verdict() == "enough"
    _ = aino.set_label("grey", 50, 70)
    expect aino.needs_about(471.0) and aino.verdict() == "short"
    expect aino.forecast().int_at("colors.0.balls_to_buy.expected") == 1
    _ = aino.set_label("grey", 100, 400)
    expect aino.needs_about(165.0) and aino.forecast().json_at("colors.0.left_grams") == "900.00"
    expect aino.to_buy() == `{"expected":0,"high":0}`
  })
}

test "a substitute's weighings give the designer amounts in the pattern's yarn" with scenarios {
  has_pool = each(false, true)
  with_server(() => {
    aino = if has_pool { in_a_pool(four_loose_finishers) } else { alone() }
    _ = aino.set_label("grey", 50, 50)
    _ = aino.add_ball("grey", "a", 200)
    aino.weigh_at(20, 112)
    expect aino.needs_about(572.0) and aino.forecast().json_at("yarn_factor") == "1.00"
    expect is_within_half_percent(aino.amounts(), "sizes.0.grams.grey.expected", 330.0)
    expect is_within_half_percent(aino.amounts(), "sizes.0.meters.grey.expected", 660.0)
    expect aino.amounts().int_at("sizes.0.balls.grey.expected") == 7
    expect is_within_half_percent(aino.amounts(), "rates.0.grams_per_stitch", 0.011)
    if has_pool { return }

    // The latest label applies to what was weighed before it.
    _ = aino.set_label("grey", 50, 100)
    expect aino.used() == "88.00" and aino.needs_about(572.0)
    expect is_within_half_percent(aino.amounts(), "sizes.0.grams.grey.expected", 660.0)
    expect is_within_half_percent(aino.amounts(), "sizes.0.meters.grey.expected", 1_320.0)
    expect aino.amounts().int_at("sizes.0.balls.grey.expected") == 14
  })
}

test "a stitch takes the same length in another color" with scenarios {
  two_colors =
    usva_json.replace(`["grey"]`, `["grey","white"]`).replace(`"grey":100`, `"white":100`)
  labels = `{"grey":{"grams":50,"meters":100},"white":{"grams":50,"meters":200}}`
  with_server(() => {
    aino = alone(with_labels(two_colors, labels))
    _ = aino.add_ball("grey", "a", 100)
    aino.weigh_at(20, 60)
    expect is_within_half_percent(aino.forecast(), "colors.1.needed_grams.expected", 50.0)
    expect is_within_half_percent(aino.amounts(), "sizes.0.grams.white.expected", 50.0)
    expect is_within_half_percent(aino.amounts(), "sizes.0.meters.white.expected", 200.0)
    expect is_within_half_percent(aino.amounts(), "rates.1.grams_per_stitch", 0.005)
  })
}

test "in a pattern without labels, nothing is converted" with scenarios {
  pattern = each(usva_json, with_labels(usva_json, `{}`))
  with_server(() => {
    aino = in_a_pool(four_loose_finishers, pattern)
    expect aino.to_buy() == "null"
    _ = aino.set_label("grey", 50, 70)
    _ = aino.set_unopened("grey", 5)
    expect aino.needs_about(330.0) and aino.forecast().int_at("colors.0.balls_to_buy.expected") == 2

    _ = aino.open_ball("grey", "a", 50)
    aino.weigh_at(10, 20)
    before = aino.amounts()
    _ = aino.set_label("grey", 50, 400)
    expect aino.amounts().body == before.body
    for unit in ["meters", "balls"] { expect before.json_at("sizes.0.{unit}") == `{"grey":null}` }
  })
}

test "in any yarn, the scale is allowed for in grams as weighed" (label: Label) with scenarios {
  with_server(() => {
    aino = alone()
    _ = aino.add_ball("grey", "a", 50)
    aino.weigh_at(1, 47.01)
    _ = aino.set_label("grey", label.grams, label.meters)
    expect aino.verdict() == "unknown"
    _ = aino.undo_weighing()
    aino.weigh_at(1, 47)
    high = aino.need("high")
    _ = aino.set_label("grey", 50, 100)
    expect (aino.need("high") - high).abs() < 0.011

    // The last row takes next to nothing, so its margin is nearly all for the scale.
    _ = aino.set_label("grey", label.grams, label.meters)
    _ = aino.undo_weighing()
    _ = aino.reach("sleeve", 99)
    aino.weigh_at(100, 20)
    expect 1.39 < aino.need("high") - aino.need("expected") < 1.42
  })
}

test "in any yarn, the high estimate keeps up with the knitter's pace, even once it's unraveled" (
  label: Label,
  is_unraveled: Bool,
) with scenarios {
  with_server(() => {
    aino = in_a_pool(four_loose_finishers)
    _ = aino.add_ball("grey", "a", 100)
    aino.weigh_at(20, 40)
    if is_unraveled {
      _ = aino.unravel("body", 20)
      aino.weigh_at(0, 100)
    }

    _ = aino.set_label("grey", label.grams, label.meters)
    expect aino.need("high") >= if is_unraveled { 450.0 } else { 390.0 }
  })
}

type SoldGrams = LabelGrams where 20 <= it <= 200
type SoldMeters = LabelMeters where 20 <= it <= 1_000
type Few = Int where 0 <= it <= 10

test "buying the high number makes it enough, fewer doesn't, and nobody's need changes" (
  grams: SoldGrams,
  meters: SoldMeters,
  unopened: Few,
  unraveled: Few,
) with scenarios {
  with_server(() => {
    aino = in_a_pool(four_loose_finishers)
    other = start_project(sign_up("tuuli"), aino.pattern_id())
    _ = aino.set_label("grey", grams, meters)
    _ = aino.set_unopened("grey", unopened)
    _ = aino.add_ball("grey", "a", 50)
    aino.weigh_at(20, 6)
    _ = aino.unravel("body", unraveled)

    (own, others, amounts) = (aino.forecast(), other.forecast(), aino.amounts())
    high = own.int_at("colors.0.balls_to_buy.high")
    for bought in 0..=high + 1 {
      expect aino.set_unopened("grey", unopened + bought).json_at("yarn.0.used_grams") == "44.00"
      now = aino.forecast()
      expect (now.text_at("verdict") == "enough") == (bought >= high)
      expect now.json_at("colors.0.needed_grams") == own.json_at("colors.0.needed_grams")
    }

    expect other.forecast().body == others.body and aino.amounts().body == amounts.body
  })
}
