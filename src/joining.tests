// Someone who joins partway may make their first reports in any order, and repeat them.
import server/scenarios
import ./scenes { Knitter, new_knitter, with_server }
import ./stash { Grams }

type Step = post_rows | add_ball | weigh

// How much lighter the scale reads than when the ball was added.
type Drift = Int where 0 <= it <= 2

// Reports 50 rows of the body, and a ball of 100 g. Returns what the scale shows for that.
fn Knitter.join(self, steps: [Step], drift: Drift) -> Grams {
  on_scale = Grams.units((100 - drift) * 100)
  var rows = 0, has_ball = false
  for step in steps {
    match step {
      :post_rows => {
        rows = min(rows + 25, 50)
        expect @reach("body", rows).status() == 200
      }
      :add_ball => {
        if not has_ball { expect @add_ball("grey", "a", 100).status() == 200 }
        has_ball = true
      }
      :weigh => {
        balls: List<(Text, Grams)> = if has_ball { [("a", on_scale)] } else { [] }
        expect @weigh("grey", balls).status() == 200
      }
    }
  }

  expect @reach("body", 50).status() == 200

  // If the ball came first, only a weighing can show that the rows took nothing from it.
  last = if has_ball { @weigh("grey", [("a", on_scale)]) } else { @add_ball("grey", "a", 100) }
  expect last.status() == 200
  on_scale
}

test "however a knitter joins, only what they knit afterward is learned from" (
  steps: List<Step>,
  drift: Drift,
) with scenarios {
  with_server(() => {
    aino = new_knitter("aino")
    on_scale = aino.join(steps, drift)
    for i in 1..=2 {
      _ = aino.reach("body", 50 + 5 * i)
      _ = aino.weigh("grey", [("a", on_scale - Grams.units(1_100 * i))])
    }

    amounts = aino.client.get("/patterns/{aino.project().text_at("pattern_id")}/amounts")
    expect amounts.json_at("rates.1.grams_per_stitch") == "0.010000"
  })
}
