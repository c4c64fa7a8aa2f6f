// Knitters who begin to report partway through their garment, through the routes.
import server/scenarios { power_loss, start }
import ./grams { Grams }
import ./samples { usva_json }
import ./scenes {
  Knitter, alone, in_a_pool, is_within_a_gram, new_knitter, three_finishers, with_server, yarn_in,
}

test "someone who joins halfway isn't thought to have knitted from thin air" with scenarios {
  with_server(() => {
    aino = new_knitter("aino")
    _ = aino.reach("body", 50)
    _ = aino.add_ball("grey", "a", 100)
    _ = aino.reach("body", 55)
    _ = aino.weigh("grey", [("a", 89)])
    expect aino.forecast().text_at("colors.0.verdict") == "unknown"

    _ = aino.reach("body", 60)
    _ = aino.weigh("grey", [("a", 78)])
    expect aino.forecast().text_at("colors.0.verdict") == "short"
  })
}

test "nor is someone who joins halfway, and adds their balls before posting their rows"
    with scenarios {
  with_server(() => {
    aino = new_knitter("aino")
    _ = aino.add_ball("grey", "a", 100)
    _ = aino.reach("body", 50)
    _ = aino.weigh("grey", [("a", 100)])
    _ = aino.reach("body", 55)
    _ = aino.weigh("grey", [("a", 89)])
    expect aino.forecast().text_at("colors.0.verdict") == "short"
  })
}

test "nor when the scale shows a gram less than it did as the ball was added" with scenarios {
  with_server(() => {
    aino = new_knitter("aino")
    _ = aino.add_ball("grey", "a", 100)
    _ = aino.reach("body", 50)
    _ = aino.weigh("grey", [("a", 99)])
    _ = aino.reach("body", 55)
    _ = aino.weigh("grey", [("a", 88)])
    expect aino.forecast().text_at("colors.0.verdict") == "short"
  })
}

test "unopened balls don't hide a late joiner" with scenarios {
  with_server(() => {
    aino = alone()
    _ = aino.set_unopened("grey", 3)
    _ = aino.reach("body", 50)
    _ = aino.add_ball("grey", "a", 30)
    aino.knit_to("body", 60)
    expect yarn_in(aino.weigh("grey", [("a", 10)])) == "3 unopened, 160.00 left, 20.00 used"
    expect aino.verdict() == "unknown"
  })
}

// A late joiner may make their first reports in any order, and repeat them.
type Step = post_rows | add_ball | weigh

// How much lighter the scale reads than when the ball was added.
type Drift = Int where 0 <= it <= 2

// Reports 50 rows of the body, and a ball of 100 g. Returns what the scale shows for that.
fn Knitter.join(self, steps: [Step], drift: Drift) -> Grams {
  on_scale = Grams.units((100 - drift) * 100)
  var rows = 0, has_ball = false
  for step in steps {
    match step {
      :post_rows => {
        rows = min(rows + 25, 50)
        expect @reach("body", rows).status() == 200
      }
      :add_ball => {
        if not has_ball { expect @add_ball("grey", "a", 100).status() == 200 }
        has_ball = true
      }
      :weigh => {
        balls: List<(Text, Grams)> = if has_ball { [("a", on_scale)] } else { [] }
        expect @weigh("grey", balls).status() == 200
      }
    }
  }

  expect @reach("body", 50).status() == 200

  // If the ball came first, only a weighing can show that the rows took nothing from it.
  last = if has_ball { @weigh("grey", [("a", on_scale)]) } else { @add_ball("grey", "a", 100) }
  expect last.status() == 200
  on_scale
}

test "however a knitter joins, only what they knit afterward is learned from" (
  steps: List<Step>,
  drift: Drift,
) with scenarios {
  with_server(() => {
    aino = new_knitter("aino")
    on_scale = aino.join(steps, drift)
    for i in 1..=2 {
      _ = aino.reach("body", 50 + 5 * i)
      _ = aino.weigh("grey", [("a", on_scale - Grams.units(1_100 * i))])
    }

    amounts = aino.client.get("/patterns/{aino.project().text_at("pattern_id")}/amounts")
    expect amounts.json_at("rates.1.grams_per_stitch") == "0.010000"
  })
}

test "a late joiner's unraveled yarn can come back, at the pace since they joined" with scenarios {
  with_server(() => {
    aino = alone(usva_json)
    aino.knit_to("body", 50)
    aino.add(200)
    aino.weigh_ball(200)
    aino.weigh_at(60, 180)
    aino.take_back("body", 5)
    aino.weigh_ball(190)
    expect aino.used() == "10.00"
  })
}

// The tests below are of unraveled yarn that's added as a new ball, as a late joiner's may have to
// be. Everyone takes 0.01 g a stitch.
fn joined_at_row_60(grams: Grams) -> Knitter {
  aino = in_a_pool(three_finishers)
  _ = aino.reach("body", 60)
  _ = aino.add_ball("grey", "a", grams)
  expect aino.weigh("grey", [("a", grams)]).status() == 200
  aino
}

fn Knitter.is_told(self, verdict: Str, high: F64) -> Bool {
  @verdict() == verdict and is_within_a_gram(@need("high"), high)
}

test "a late joiner's unraveled yarn isn't counted twice" with scenarios {
  is_ball_first = each(false, true)
  with_server(() => {
    aino = joined_at_row_60(150)
    if is_ball_first { _ = aino.add_ball("grey", "b", 100) }
    _ = aino.unravel("body", 50)
    if not is_ball_first { _ = aino.add_ball("grey", "b", 100) }
    for row in [10, 60, 100] {
      _ = aino.reach("body", row)
      expect aino.is_told("uncertain", high: 380.0)
    }

    power_loss()
    start([])
    expect aino.is_told("uncertain", high: 380.0)

    _ = aino.weigh("grey", [("a", 70), ("b", 0)])
    expect aino.verdict() == "short" and aino.needs_about(100.0) and aino.need("high") < 140.0
    _ = aino.undo_weighing()
    expect aino.is_told("uncertain", high: 380.0)
  })
}

test "without a new ball, or with one that was opened, rows that are knitted again cost nothing"
    with scenarios {
  with_server(() => {
    aino = joined_at_row_60(250)
    _ = aino.unravel("body", 50)
    _ = aino.reach("body", 60)
    expect aino.is_told("enough", high: 244.0)
    _ = aino.set_unopened("grey", 2)
    expect aino.open_ball("grey", "b", 50).status() == 200
    expect aino.is_told("enough", high: 244.0)
  })
}

test "each section's stitches are covered as often as they're unraveled, while the ball is there"
    with scenarios {
  with_server(() => {
    aino = joined_at_row_60(150)
    _ = aino.reach("sleeve", 20)
    _ = aino.add_ball("grey", "b", 100)
    for _ in 0..2 {
      _ = aino.unravel("body", 20)
      _ = aino.unravel("sleeve", 10)
      _ = aino.reach("body", 60)
      _ = aino.reach("sleeve", 20)
    }

    expect aino.is_told("uncertain", high: 380.0)
    _ = aino.client.delete("{aino.path}/balls?color=grey&name=b")
    expect aino.is_told("short", high: 244.0)
  })
}
