// Unraveled yarn that's added as a new ball. The pattern has a body of 100 rows of 200 stitches and
// a sleeve of 100 rows of 100, and everyone takes 0.01 g a stitch.
import server/scenarios { power_loss, start }
import ./scenes { Knitter, in_a_pool, is_within_a_gram, three_finishers, with_server }
import ./stash { Grams }

fn joined_at_row_60(grams: Grams) -> Knitter {
  aino = in_a_pool(three_finishers)
  _ = aino.reach("body", 60)
  _ = aino.add_ball("grey", "a", grams)
  expect aino.weigh("grey", [("a", grams)]).status() == 200
  aino
}

fn Knitter.is_told(self, verdict: Str, high: F64) -> Bool {
  @verdict() == verdict and is_within_a_gram(@need("high"), high)
}

test "a late joiner's unraveled yarn isn't counted twice" with scenarios {
  is_ball_first = each(false, true)
  with_server(() => {
    aino = joined_at_row_60(150)
    if is_ball_first { _ = aino.add_ball("grey", "b", 100) }
    _ = aino.unravel("body", 50)
    if not is_ball_first { _ = aino.add_ball("grey", "b", 100) }
    for row in [10, 60, 100] {
      _ = aino.reach("body", row)
      expect aino.is_told("uncertain", high: 380.0)
    }

    power_loss()
    start([])
    expect aino.is_told("uncertain", high: 380.0)

    _ = aino.weigh("grey", [("a", 70), ("b", 0)])
    expect aino.verdict() == "short" and aino.needs_about(100.0) and aino.need("high") < 140.0
    _ = aino.undo_weighing()
    expect aino.is_told("uncertain", high: 380.0)
  })
}

test "without a new ball, or with one that was opened, rows that are knitted again cost nothing"
    with scenarios {
  with_server(() => {
    aino = joined_at_row_60(250)
    _ = aino.unravel("body", 50)
    _ = aino.reach("body", 60)
    expect aino.is_told("enough", high: 244.0)
    _ = aino.set_unopened("grey", 2)
    expect aino.open_ball("grey", "b", 50).status() == 200
    expect aino.is_told("enough", high: 244.0)
  })
}

test "each section's stitches are covered as often as they're unraveled, while the ball is there"
    with scenarios {
  with_server(() => {
    aino = joined_at_row_60(150)
    _ = aino.reach("sleeve", 20)
    _ = aino.add_ball("grey", "b", 100)
    for _ in 0..2 {
      _ = aino.unravel("body", 20)
      _ = aino.unravel("sleeve", 10)
      _ = aino.reach("body", 60)
      _ = aino.reach("sleeve", 20)
    }

    expect aino.is_told("uncertain", high: 380.0)
    _ = aino.client.delete("{aino.path}/balls?color=grey&name=b")
    expect aino.is_told("short", high: 244.0)
  })
}
