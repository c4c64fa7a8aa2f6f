// The high estimate keeps up with a knitter's own weighings. The pattern has a body of 100 rows of
// 200 stitches and a sleeve of 100 rows of 100, and the knitter has one ball.
import server/scenarios
import ./grams { Grams }
import ./scenes { Knitter, alone, in_a_pool, is_within_a_gram, three_finishers, with_server }

// Unravels the last rows up to `row`, and knits them again.
fn Knitter.redo(self, section: Str, rows: Int, row: Int) {
  @take_back(section, rows)
  @knit_to(section, row)
}

test "a heavy weighing raises the high estimate, even if it isn't learned from" with scenarios {
  is_ball_late = each(false, true)
  with_server(() => {
    aino = in_a_pool(three_finishers)
    if is_ball_late { aino.knit_to("body", 1) }
    aino.add(420)
    aino.knit_to("body", 40)
    if not is_ball_late { aino.redo("body", 5, 40) }
    aino.weigh_ball(300)
    expect aino.verdict() == "uncertain" and aino.needs_about(220.0) and aino.need("high") >= 330.0
    expect is_within_a_gram(aino.designers_amount(), 300.0)

    _ = aino.undo_weighing()
    aino.weigh_ball(340)
    expect aino.verdict() == "enough"
  })
}

type Rows = Int where 1 <= it <= 20

// How many times the pool's yarn some knitting takes, in tenths.
type Pace = Int where 5 <= it <= 30
type Percent = Int where 0 <= it <= 100

// The knitting between two weighings. `redone` is the share of its rows that's knitted twice.
data Spell { is_sleeve: Bool, rows: Rows, redone: Percent }
type Spells = List<Spell> where 1 <= it.size <= 4

test "the high estimate covers the rest at my pace, however much of it was learned from" (
  spells: Spells,
  pace: Pace,
  is_ball_late: Bool,
) with scenarios {
  with_server(() => {
    aino = in_a_pool(three_finishers)
    if is_ball_late {
      aino.knit_to(if spells[0].is_sleeve { "sleeve" } else { "body" }, 1)
    }

    aino.add(1_000)
    var body = 0, sleeve = 0
    for spell in spells {
      edit row = if spell.is_sleeve { sleeve } else { body }
      section = if spell.is_sleeve { "sleeve" } else { "body" }
      row += spell.rows
      aino.knit_to(section, row)
      aino.redo(section, spell.rows * spell.redone / 100, row)

      hundredths = 10 * pace * (2 * body + sleeve)
      aino.weigh_ball(Grams.units(100_000 - hundredths))
      expect aino.need("high") >= F64(3_000 * pace - hundredths) / 100.0
    }
  })
}

test "a pace is gone by only if I unraveled no more than the new stitches" with scenarios {
  redone = each(20, 21)
  with_server(() => {
    aino = in_a_pool(three_finishers)
    aino.add(900)
    aino.knit_to("body", 20)
    aino.redo("body", 10, 20)
    aino.redo("body", redone - 10, 20)
    aino.weigh_ball(820)
    expect aino.needs_about(260.0) and (aino.need("high") >= 520.0) == (redone == 20)
  })
}

test "a pace that isn't learned from gives no estimate by itself" with scenarios {
  with_server(() => {
    aino = alone()
    aino.add(900)
    aino.knit_to("body", 40)
    aino.redo("body", 5, 40)
    aino.weigh_ball(780)
    expect aino.verdict() == "unknown"
  })
}

test "a gram that the scale added to the first row isn't held against the rest" with scenarios {
  with_server(() => {
    aino = in_a_pool(three_finishers)
    aino.add(400)
    aino.knit_to("sleeve", 1)
    aino.weigh_ball(398)
    aino.knit_to("sleeve", 50)
    aino.weigh_ball(350)
    expect aino.verdict() == "enough"
  })
}

test "a weighing one row into the sleeve doesn't hold the high estimate down there" with scenarios {
  with_server(() => {
    aino = in_a_pool(three_finishers)
    aino.add(370)
    aino.knit_to("body", 100)
    for (row, grams) in [(1, Grams(168)), (11, 148), (21, 128), (31, 108)] {
      aino.knit_to("sleeve", row)
      aino.weigh_ball(grams)
    }

    expect aino.need("high") >= 138.0 and aino.verdict() != "enough"
    expect aino.forecast().int_at("colors.0.balls_to_buy.high") >= 1
  })
}

test "nor does it after just one weighing of a sleeve that's a little heavy" with scenarios {
  with_server(() => {
    aino = in_a_pool(three_finishers)
    aino.add(340)
    aino.knit_to("body", 100)
    for (row, grams) in [(1, Grams(138.5)), (31, 93.5)] {
      aino.knit_to("sleeve", row)
      aino.weigh_ball(grams)
    }

    expect aino.need("high") >= 103.5
  })
}
