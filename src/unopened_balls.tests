// Counting, opening and buying balls, through the routes. The pattern has a body of 100 rows of 200
// stitches and a sleeve of 100 rows of 100, in a grey that's labeled 50 g and 100 m.
import tasks
import server/scenarios { stored_rows }
import ./grams { Grams }
import ./label { LabelGrams, LabelMeters }
import ./samples { usva_json }
import ./scenes {
  Knitter, alone, four_loose_finishers, in_a_pool, is_within_a_gram, refusal, sign_up,
  start_project, with_server, yarn_in,
}

// Buys five balls, and knits ten rows from the first.
fn ten_rows_in() -> Knitter {
  aino = alone()
  expect yarn_in(aino.set_unopened("grey", 5)) == "5 unopened, 250.00 left, 0.00 used"
  expect aino.verdict() == "unknown" and aino.to_buy() == "null"
  expect yarn_in(aino.open_ball("grey", "a", 52)) == "4 unopened, 252.00 left, 0.00 used"
  aino.knit_to("body", 10)
  expect yarn_in(aino.weigh("grey", [("a", 32)])) == "4 unopened, 232.00 left, 20.00 used"
  aino
}

test "unopened balls count in the verdict, without being weighed" with scenarios {
  with_server(() => {
    aino = ten_rows_in()
    expect aino.needs_about(280.0) and is_within_a_gram(aino.need("high"), 355.0)
    expect aino.verdict() == "short" and aino.to_buy() == `{"expected":1,"high":3}`
    _ = aino.set_unopened("grey", 6)
    expect aino.verdict() == "uncertain"
    _ = aino.set_unopened("grey", 7)
    expect aino.verdict() == "enough"
  })
}

test "undoing a weighing or removing a ball leaves the count alone" with scenarios {
  with_server(() => {
    aino = ten_rows_in()
    expect yarn_in(aino.open_ball("grey", "b", 48)) == "3 unopened, 230.00 left, 20.00 used"
    expect yarn_in(aino.undo_weighing()) == "3 unopened, 250.00 left, 0.00 used"
    expect yarn_in(aino.client.delete("{aino.path}/balls?color=grey&name=b"))
      == "3 unopened, 202.00 left, 0.00 used"
  })
}

test "unopened balls weigh what the latest label says" with scenarios {
  with_server(() => {
    aino = ten_rows_in()
    expect aino.project().json_at("yarn.0.label") == `{"grams":50.00,"meters":100}`
    relabeled = aino.set_label("grey", 28.35, 70)
    expect relabeled.json_at("yarn.0.label") == `{"grams":28.35,"meters":70}`
    expect yarn_in(relabeled) == "4 unopened, 145.40 left, 20.00 used"
  })
}

test "without a label, there are no unopened balls" with scenarios {
  with_server(() => {
    aino = alone(usva_json)
    for count in [0, 5] {
      expect refusal(aino.set_unopened("grey", count)) == "409 no_label"
    }

    expect refusal(aino.open_ball("grey", "a", 50)) == "409 none_unopened"
    _ = aino.set_label("grey", 50, 70)
    expect yarn_in(aino.set_unopened("grey", 5)) == "5 unopened, 250.00 left, 0.00 used"
  })
}

test "a ball is opened once, and a refusal opens none" with scenarios {
  with_server(() => {
    aino = alone()
    _ = aino.set_unopened("grey", 2)
    retrying = Knitter { ..aino, client: aino.client.with_header("idempotency-key", "once") }
    reply = simulate(() => retrying.open_ball("grey", "a", 50))
    if reply.end is :status(200) { expect aino.project().int_at("yarn.0.unopened") == 1 }

    expect retrying.open_ball("grey", "a", 50).status() == 200
    expect refusal(aino.open_ball("grey", "a", 50)) == "409 ball_exists"
    expect aino.project().int_at("yarn.0.unopened") == 1
    expect aino.open_ball("grey", "b", 49).int_at("yarn.0.unopened") == 0
    expect refusal(aino.open_ball("grey", "c", 50)) == "409 none_unopened"
    expect aino.project().json_at("yarn.0.balls") == `{"a":50.00,"b":49.00}`
  })
}

test "with none unopened, that's the refusal even if the name is taken" with scenarios {
  with_server(() => {
    aino = alone()
    aino.add(50)
    expect refusal(aino.open_ball("grey", "a", 50)) == "409 none_unopened"
  })
}

test "a ball that's one too many stays unopened" with scenarios {
  with_server(() => {
    aino = alone()
    _ = aino.set_unopened("grey", 1_000)
    for i in 0..100 { expect aino.open_ball("grey", "{i}", 50).status() == 200 }

    expect refusal(aino.open_ball("grey", "last", 50)) == "409 too_many_balls"
    expect aino.project().int_at("yarn.0.unopened") == 900
  })
}

test "when three requests open the last two balls together, one is refused" with scenarios {
  with_server(() => {
    aino = alone()
    _ = aino.set_unopened("grey", 2)
    statuses = simulate(only: [], () => {
      tasks.map_index(3, i => aino.open_ball("grey", "{i}", 51).status())
    })

    expect statuses.sorted() == [200, 200, 409]
    expect yarn_in(aino.project()) == "0 unopened, 102.00 left, 0.00 used"
  })
}

test "a count or a label that's out of range is refused, and changes nothing" with scenarios {
  with_server(() => {
    aino = ten_rows_in()
    before = stored_rows()
    for count in [-1, 1_001] { expect aino.set_unopened("grey", count).status() == 400 }
    for meters in [0, 100_001] { expect aino.set_label("grey", 50, meters).status() == 400 }
    for grams in [Grams(0.99), 10_000.01] {
      expect aino.set_label("grey", grams, 9).status() == 400
    }

    for fields in [`"grams":50,"meters":1.5`, `"grams":50.001,"meters":9`, `"grams":50`] {
      expect aino.client.post("{aino.path}/label", "\{\"color\":\"grey\",{fields}}").status() == 400
    }

    expect refusal(aino.set_label("red", 50, 100)) == "400 unknown_color"
    expect refusal(aino.set_unopened("red", 1)) == "400 unknown_color"
    expect stored_rows() == before

    expect aino.set_label("grey", 1, 100_000).status() == 200
    expect aino.set_label("grey", 10_000, 1).status() == 200
    expect yarn_in(aino.set_unopened("grey", 1_000))
      == "1000 unopened, 10000032.00 left, 20.00 used"
  })
}

test "unopened balls don't add to what a weighing may gain" with scenarios {
  with_server(() => {
    aino = ten_rows_in()
    expect refusal(aino.weigh("grey", [("a", 32.01)])) == "409 heavier_than_before"
    _ = aino.unravel("body", 1)
    expect refusal(aino.weigh("grey", [("a", 39.01)])) == "409 heavier_than_before"
    _ = aino.unravel("body", 9)
    expect refusal(aino.weigh("grey", [("a", 52.01)])) == "409 heavier_than_before"
    expect yarn_in(aino.weigh("grey", [("a", 52)])) == "4 unopened, 252.00 left, 0.00 used"
  })
}

type SoldGrams = LabelGrams where 20 <= it <= 200
type SoldMeters = LabelMeters where 20 <= it <= 1_000
type Few = Int where 0 <= it <= 10

test "buying the high number makes it enough, fewer doesn't, and nobody's need changes" (
  grams: SoldGrams,
  meters: SoldMeters,
  unopened: Few,
  unraveled: Few,
) with scenarios {
  with_server(() => {
    aino = in_a_pool(four_loose_finishers)
    other = start_project(sign_up("tuuli"), aino.pattern_id())
    _ = aino.set_label("grey", grams, meters)
    _ = aino.set_unopened("grey", unopened)
    _ = aino.add_ball("grey", "a", 50)
    aino.weigh_at(20, 6)
    _ = aino.unravel("body", unraveled)

    (own, others, amounts) = (aino.forecast(), other.forecast(), aino.amounts())
    high = own.int_at("colors.0.balls_to_buy.high")
    for bought in 0..=high + 1 {
      expect aino.set_unopened("grey", unopened + bought).json_at("yarn.0.used_grams") == "44.00"
      now = aino.forecast()
      expect (now.text_at("verdict") == "enough") == (bought >= high)
      expect now.json_at("colors.0.needed_grams") == own.json_at("colors.0.needed_grams")
    }

    expect other.forecast().body == others.body and aino.amounts().body == amounts.body
  })
}

test "the balls to buy are the true number, even if no count can be that high" with scenarios {
  with_server(() => {
    aino = alone()
    _ = aino.set_label("grey", 1, 2)
    aino.add(100)
    aino.weigh_at(10, 0)
    expect aino.verdict() == "short" and aino.needs_about(1_400.0)
    expect 1_399 <= aino.forecast().int_at("colors.0.balls_to_buy.expected") <= 1_401
    expect aino.set_unopened("grey", 1_400).status() == 400
  })
}
