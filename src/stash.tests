// Weighs the yarn of a garment that has one section.
fn Stash.weigh_at(edit self, stitches: Int, readings: [(Text, BallGrams)]) {
  @weigh(Map.of_pairs(readings), [stitches])
}

// Ball "a" is down from 50 g to 5 g.
fn nearly_empty() -> Stash {
  var stash = Stash()
  stash.add_ball("a", 50, has_begun: false)
  stash.weigh_at(4_500, [("a", 5)])
  stash
}

test "use carries on from one ball to the next" {
  var stash = nearly_empty()
  stash.add_ball("b", 50.5, has_begun: true)
  expect stash.used() == 45 and stash.left() == 55.5
  stash.weigh_at(6_000, [("a", 0), ("b", 40.5)])
  expect stash.used() == 60 and stash.left() == 40.5
  stash.weigh_at(7_000, [("b", 30.5)])
  expect stash.used() == 70
}

test "a new ball has to be added before it's weighed" {
  var stash = nearly_empty()
  expect stash.weigh_at(6_000, [("a", 40)]) fails :heavier_than_before
  expect stash.weigh_at(6_000, [("a", 0), ("b", 40)]) fails :unknown_ball
  expect stash.add_ball("a", 50, has_begun: true) fails :ball_exists
}

test "a ball can't be left out until it has been weighed as empty" {
  var stash = nearly_empty()
  stash.add_ball("b", 50, has_begun: true)
  expect stash.weigh_at(6_000, [("b", 40)]) fails :missing_ball
}

test "unraveled yarn can come back, but no more than there ever was" {
  var stash = nearly_empty()
  expect stash.weigh_at(1_000, [("a", 50.01)]) fails :heavier_than_before
  stash.weigh_at(1_000, [("a", 40)])
  expect stash.used() == 10
}

test "unraveled yarn can be wound into a ball that was added empty" {
  var stash = nearly_empty()
  stash.add_ball("unraveled", 0, has_begun: true)
  stash.weigh_at(1_000, [("a", 5), ("unraveled", 35)])
  expect stash.used() == 10 and stash.left() == 40
}

test "a mistyped weighing can be undone, and then its ball removed" {
  var stash = nearly_empty()
  expect stash.remove_ball("a") fails :ball_in_use
  stash.undo_weighing()
  expect stash.used() == 0 and stash.left() == 50
  expect stash.undo_weighing() fails :no_weighing
  stash.remove_ball("a")
  expect stash.left() == 0
}

fn Stash.used_by_weighing(self) -> List<Grams> { @weighings.map(it => Grams(it.used)) }

test "a correction changes the use at each weighing since its ball was added" {
  var stash = nearly_empty()
  stash.add_ball("b", 100, has_begun: true)
  stash.weigh_at(6_000, [("a", 0), ("b", 40)])
  stash.weigh_at(7_000, [("b", 30)])
  stash.correct_ball("b", 50)
  expect stash.used_by_weighing() == [45, 60, 70] and stash.left() == 30
  stash.correct_ball("a", 52)
  expect stash.used_by_weighing() == [47, 62, 72] and stash.left() == 30
  expect stash.correct_ball("c", 50) fails :unknown_ball
}

test "a correction can't make use negative, even at a weighing that's not the latest" {
  var stash = nearly_empty()
  expect stash.correct_ball("a", 4.99) fails :lighter_than_weighed
  stash.weigh_at(5_000, [("a", 0)])
  expect stash.correct_ball("a", 4.99) fails :lighter_than_weighed
  stash.correct_ball("a", 5)
  expect stash.used_by_weighing() == [0, 5]
}

test "a correction can't make a new ball look like negative use" {
  var stash = nearly_empty()
  stash.add_ball("b", 100, has_begun: true)
  stash.weigh_at(6_000, [("a", 0), ("b", 90)])
  expect stash.correct_ball("b", 84.99) fails :lighter_than_weighed
  stash.correct_ball("b", 85)
  expect stash.used_by_weighing() == [45, 45]
}

test "unraveled yarn that was added as a new ball can be corrected to 0 g" {
  var stash = nearly_empty()
  stash.add_ball("unraveled", 35, has_begun: true)
  stash.weigh_at(1_000, [("a", 5), ("unraveled", 35)])
  stash.correct_ball("unraveled", 0)
  expect stash.used_by_weighing() == [45, 10]
}

// At 500 g, a gain of 15 g passed for 100 unraveled stitches. They allow it from a pace of 0.06 g.
test "a correction holds a later gain to the corrected pace" {
  var stash = Stash()
  stash.add_ball("a", 500, has_begun: false)
  stash.weigh_at(1_000, [("a", 30)])
  stash.weigh_at(900, [("a", 45)])
  expect stash.correct_ball("a", 89.99) fails :lighter_than_weighed
  stash.correct_ball("a", 90)
  expect stash.used_by_weighing() == [60, 45]
}

test "a gain that only an earlier build allowed stands, but can't grow" {
  var stash = Stash {
    balls: Map.of_pairs([
      ("a", Ball { starting_grams: 50, readings: [5, 5] }),
      ("b", Ball { starting_grams: 10, readings: [40] }),
    ]),
    weighings: [Weighing { used: 45, stitches: [4_500] }, Weighing { used: 15, stitches: [4_400] }],
    began_late: false,
  }

  expect stash.correct_ball("b", 9.99) fails :lighter_than_weighed
  expect stash.correct_ball("a", 34.99) fails :lighter_than_weighed
  stash.correct_ball("a", 48)
  stash.correct_ball("b", 11)
  expect stash.used_by_weighing() == [43, 14]
}

test "a ball that was added at 0 g and listed as 0 was weighed as empty" {
  var stash = nearly_empty()
  stash.add_ball("b", 0, has_begun: true)
  expect stash.weigh_at(5_000, [("a", 0)]) fails :missing_ball
  stash.weigh_at(5_000, [("a", 0), ("b", 0)])
  stash.correct_ball("b", 50)
  expect stash.used() == 100 and stash.left() == 0
  stash.undo_weighing()
  expect stash.used() == 45 and stash.left() == 55
}

test "a stash that an earlier build saved keeps every field" {
  balls: Map<Text, Ball> = Map.of_pairs([("a", Ball { starting_grams: 50, readings: [40] })])
  label = Label { grams: 50, meters: 100 }
  saved = StashV1 {
    balls,
    weighings: [
      WeighingV1 {
        used: 10,
        stitches: [900],
        unraveled: 30,
        furthest: [920],
        fewest: [890],
        unraveled_by_section: [20],
      },
    ],
    began_late: true,
    early_weighings: 1,
    unraveled: 130,
    furthest: [950],
    fewest: [850],
    label,
    unopened: 3,
    unraveled_by_section: [120],
  }

  then = Unraveling { total: 30, by_section: [20], furthest: [920], fewest: [890] }
  expect saved.upgraded() == Stash {
    balls,
    weighings: [Weighing { used: 10, stitches: [900], unraveling: then }],
    began_late: true,
    early_weighings: 1,
    unraveling: Unraveling { total: 130, by_section: [120], furthest: [950], fewest: [850] },
    label,
    unopened: 3,
  }
}

test "unraveling that only an earlier build was told of goes to the section that lost most" {
  var stash = StashV1 {
    balls: Map.of_pairs([("a", Ball { starting_grams: 50, readings: [50] })]),
    weighings: [WeighingV1 { used: 0, stitches: [0, 9_000, 3_000], unraveled: 100 }],
    began_late: true,
    unraveled: 2_100,
    furthest: [0, 9_000, 3_000],
    fewest: [0, 9_000, 1_000],
  }.upgraded()

  expect stash.unraveled_since_weighing() == [0, 0, 2_000]
  stash.note_unraveling([0, 9_000, 3_000], [0, 8_500, 3_000])
  expect stash.unraveled_since_weighing() == [0, 500, 2_000]
}

type BallName = a | b | c
type Few = Int where 0 <= it <= 3

type Step =
  | add(BallName, Few)
  | correct(BallName, Few)
  | remove(BallName)
  | weigh(BallName, Few, Few)
  | undo

fn Stash.try_step(edit self, step: Step) {
  match step {
    :add(ball, grams) => @add_ball(ball.name, Grams.units(grams), has_begun: true)
    :correct(ball, grams) => @correct_ball(ball.name, Grams.units(grams))
    :remove(ball) => @remove_ball(ball.name)
    :weigh(ball, grams, stitches) => {
      var readings = Map.of(@balls.entry_list(), entry => (entry.key, entry.value.grams()))
      readings[ball.name] = Grams.units(grams)
      @weigh(readings, [stitches])
    }
    :undo => @undo_weighing()
  }
}

test "the totals always agree with the balls" (steps: List<Step>) {
  var stash = nearly_empty()
  for step in steps {
    before = copy stash
    stash.try_step(step) catch _ { expect stash == before }
    balls = stash.balls.values()
    expect stash.left() == balls.sum(ball => ball.grams())
    expect stash.used() == balls.sum(ball => ball.starting_grams - ball.grams())
  }
}

type Rows = Int where 1 <= it <= 20

// A row has 100 stitches, and takes this many grams.
type RowGrams = Int where 1 <= it <= 5

// The knitter weighs after each of `stretches`, unravels, and may knit a sleeve without weighing.
test "what unraveled rows took can come back, and much more than that can't" (
  stretches: [(Rows, RowGrams); 3],
  unraveled: Rows,
  sleeve_stitches: u16,
) {
  var stash = Stash(), rows = List<Int>()
  stash.add_ball("a", 1_000, has_begun: false)
  stash.weigh(Map.of_pairs([("a", 500)]), [0, 0])  // So there's room for any gain.
  for (count, grams) in stretches {
    rows.grow_by(count, grams)
    stash.weigh(Map.of_pairs([("a", Grams(500 - rows.sum()))]), [100 * rows.size, 0])
  }

  heaviest = rows.max() else panic("there's a row")
  gone = rows.split_off(max(rows.size - unraveled, 0))
  (left, stitches) = (stash.left(), [100 * rows.size, Int(sleeve_stitches)])
  most = left + Grams(3 + 2 * gone.size * heaviest)
  expect stash.weigh(Map.of_pairs([("a", most + 0.01)]), stitches) fails :heavier_than_before
  for grams in [left + Grams(gone.sum()), most] {
    stash.weigh(Map.of_pairs([("a", grams)]), stitches)
    stash.undo_weighing()
  }
}
