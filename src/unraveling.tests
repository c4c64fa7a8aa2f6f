// What unraveling does to a forecast and to the pool, through the routes. The knitter has one ball,
// for a body of 100 rows of 200 stitches and a sleeve of 100 rows of 100.
import server/scenarios { power_loss, start }
import ./grams { Grams }
import ./samples { usva_json }
import ./scenes { Knitter, alone, four_by_eero, in_a_pool, sign_up, start_project, with_server }

test "a weighing at a mistyped row stops counting once the row is put right" with scenarios {
  with_server(() => {
    aino = alone(usva_json)
    aino.add(290)
    aino.weigh_at(80, 230)
    aino.take_back("body", 50)
    expect aino.verdict() == "unknown"
    aino.weigh_ball(230)
    expect aino.verdict() == "unknown"

    aino.weigh_at(40, 210)
    expect aino.verdict() == "short" and aino.needs_about(220.0)
  })
}

test "someone who starts over looser is forecast at their new gauge" with scenarios {
  has_pool = each(false, true)
  with_server(() => {
    aino = if has_pool { in_a_pool(four_by_eero, usva_json) } else { alone(usva_json) }
    aino.add(375)
    for row in 20..=60 by 20 { aino.weigh_at(row, Grams(375 - 2 * row)) }
    aino.take_back("body", 60)
    aino.weigh_ball(375)
    aino.weigh_at(20, 323)
    expect aino.need("high") >= 338.0
    if not has_pool { expect aino.verdict() == "short" and aino.needs_about(338.0) }
  })
}

test "past a fifth, a stretch leaves the forecast at once, and the pool at the next weighing"
    with scenarios {
  with_server(() => {
    aino = alone(usva_json)
    aino.add(330)
    aino.weigh_at(50, 230)
    aino.take_back("body", 10)
    aino.weigh_ball(250)
    expect aino.needs_about(220.0)

    before = aino.amounts()
    aino.take_back("body", 1)
    expect aino.verdict() == "unknown"
    expect aino.amounts().body == before.body and before.int_at("rates.0.measurements") == 1

    aino.weigh_ball(252)
    expect aino.amounts().int_at("rates.0.measurements") == 0
  })
}

test "knitting the rows again doesn't bring a stretch back" with scenarios {
  with_server(() => {
    aino = alone(usva_json)
    aino.add(330)
    aino.weigh_at(50, 230)
    aino.take_back("body", 11)
    aino.knit_to("body", 50)
    power_loss()
    start([])
    expect aino.verdict() == "unknown"
    aino.weigh_ball(230)
    expect aino.verdict() == "unknown" and aino.amounts().int_at("projects") == 0

    // Undoing the weighing takes the pool back to what it knew, but not the knitter's forecast.
    _ = aino.undo_weighing()
    expect aino.verdict() == "unknown" and aino.amounts().int_at("projects") == 1
  })
}

test "a row that's unraveled again and again is only one of a stretch's rows" with scenarios {
  with_server(() => {
    aino = alone(usva_json)
    aino.add(330)
    aino.weigh_at(50, 230)
    for _ in 0..3 {
      aino.take_back("body", 10)
      aino.knit_to("body", 50)
    }

    expect aino.needs_about(200.0)
  })
}

test "an unraveled stretch leaves its knitter's other forecasts at once, and nobody else's"
    with scenarios {
  with_server(() => {
    aino = alone(usva_json)
    aino.add(290)
    aino.weigh_at(80, 230)
    second = start_project(aino.client, aino.pattern_id())
    second.add(290)
    eero = start_project(sign_up("eero"), aino.pattern_id())
    before = eero.forecast()

    aino.take_back("body", 50)
    expect second.verdict() == "unknown"
    expect eero.forecast().body == before.body
    aino.weigh_ball(230)
    expect eero.verdict() == "unknown"
  })
}

test "the high estimate keeps up with a heavy stretch that no longer counts" with scenarios {
  with_server(() => {
    aino = in_a_pool(four_by_eero, usva_json)
    aino.add(440)
    aino.weigh_at(20, 380)
    aino.take_back("body", 5)
    aino.weigh_ball(395)
    expect aino.need("high") >= 405.0 and aino.verdict() == "uncertain"
  })
}

test "rows that were unraveled before a stretch began aren't held against it" with scenarios {
  with_server(() => {
    aino = alone(usva_json)
    aino.add(330)
    aino.knit_to("body", 30)
    aino.take_back("body", 30)
    aino.weigh_ball(330)
    aino.weigh_at(10, 310)
    aino.weigh_at(20, 290)
    expect aino.amounts().int_at("rates.0.measurements") == 2 and aino.needs_about(260.0)
  })
}

type Rows = Int where 3 <= it <= 30

// The grams that a row of the body takes. In the pool it's 2.
type RowGrams = Int where 1 <= it <= 4

// Knits from a ball of 900 g, and weighs it after each of `steps`.
fn Knitter.knit_evenly(self, steps: [Rows], row_grams: Int) {
  var row = 0
  for rows in steps {
    row += rows
    @weigh_at(row, Grams(900 - row * row_grams))
  }
}

test "a false start leaves the expected need as it would have been, and never lowers the high one" (
  false_start: [Rows; 3],
  grams_before: RowGrams,
  steps: [Rows; 2],
  grams_after: RowGrams,
  has_pool: Bool,
) with scenarios {
  with_server(() => {
    steady = if has_pool { in_a_pool(four_by_eero, usva_json) } else { alone(usva_json) }
    aino = start_project(steady.client, steady.pattern_id())
    steady.add(900)
    steady.knit_evenly(steps, grams_after)
    (expected, high) = (steady.need("expected"), steady.need("high"))
    _ = steady.client.delete(steady.path)

    aino.add(900)
    aino.knit_evenly(false_start, grams_before)
    aino.take_back("body", false_start.sum())
    aino.weigh_ball(900)
    aino.knit_evenly(steps, grams_after)
    expect aino.need("expected") == expected and aino.need("high") >= high
    expect aino.need("high") >= F64((150 - steps.sum()) * max(grams_before, grams_after))
  })
}
