// Which balls a weighing has to list, and how much it may gain, through the routes. The pattern has
// a body of 100 rows of 200 stitches and a sleeve of 100 rows of 100.
import server/scenarios
import ./samples { usva_json }
import ./scenes { alone, refusal, with_server, yarn_in }

test "a ball that was added at 0 g has to be weighed, so correcting it doesn't use it up"
    with scenarios {
  with_server(() => {
    aino = alone()
    _ = aino.add_ball("grey", "a", 100)
    _ = aino.add_ball("grey", "b", 0)
    before = aino.reach("body", 10)
    expect refusal(aino.weigh("grey", [("a", 80)])) == "409 missing_ball"
    expect aino.project().body == before.body

    _ = aino.correct_ball("grey", "b", 50)
    weighed = aino.weigh("grey", [("a", 80), ("b", 50)])
    expect yarn_in(weighed) == "0 unopened, 130.00 left, 20.00 used" and aino.needs_about(280.0)
  })
}

test "an empty ball can be left out only while a weighing that listed it stands" with scenarios {
  with_server(() => {
    aino = alone()
    _ = aino.add_ball("grey", "a", 100)
    _ = aino.add_ball("grey", "b", 0)
    aino.knit_to("body", 10)
    aino.weigh_balls([("a", 80), ("b", 0)])
    aino.weigh_at(20, 60)
    for _ in 0..2 { _ = aino.undo_weighing() }

    expect refusal(aino.weigh("grey", [("a", 60)])) == "409 missing_ball"
  })
}

test "after one row is unraveled, a new ball doesn't pass for its yarn" with scenarios {
  with_server(() => {
    aino = alone(usva_json)
    aino.add(50)
    aino.weigh_at(24, 2)
    aino.take_back("body", 1)
    for grams in [Grams(50), 9.01] {
      expect refusal(aino.weigh("grey", [("a", grams)])) == "409 heavier_than_before"
      expect aino.used() == "48.00"
    }

    aino.weigh_ball(9)
    expect aino.used() == "41.00"
  })
}

test "without a pace, 3 g can come back, and the rest can be added as a new ball" with scenarios {
  with_server(() => {
    aino = alone(usva_json)
    aino.add(100)
    aino.weigh_ball(80)
    aino.weigh_at(10, 80)
    aino.take_back("body", 5)
    expect refusal(aino.weigh("grey", [("a", 83.01)])) == "409 heavier_than_before"
    aino.weigh_ball(83)
    expect aino.add_ball("grey", "b", 7).json_at("yarn.0.left_grams") == "90.00"
    expect aino.used() == "17.00"
  })
}

test "only the color's total counts, so yarn may move between balls" with scenarios {
  with_server(() => {
    aino = alone()
    for ball in ["a", "b"] { _ = aino.add_ball("grey", ball, 50) }

    aino.knit_to("body", 10)
    aino.weigh_balls([("a", 30), ("b", 50)])
    aino.knit_to("body", 20)
    expect yarn_in(aino.weigh("grey", [("a", 55), ("b", 5)]))
      == "0 unopened, 60.00 left, 40.00 used"
    expect aino.needs_about(260.0)
    expect refusal(aino.weigh("grey", [("a", 0), ("b", 60.01)])) == "409 heavier_than_before"
  })
}
