// Weighs the yarn of a garment that has one section.
fn Stash.weigh_at(edit self, stitches: Int, readings: [(Text, BallGrams)]) {
  @weigh(Map.of_pairs(readings), [stitches])
}

// Ball "a" is down from 50 g to 5 g.
fn nearly_empty() -> Stash {
  var stash = Stash()
  stash.add_ball("a", 50, has_begun: false)
  stash.weigh_at(4_500, [("a", 5)])
  stash
}

test "use carries on from one ball to the next" {
  var stash = nearly_empty()
  stash.add_ball("b", 50.5, has_begun: true)
  expect stash.used() == 45 and stash.left() == 55.5
  stash.weigh_at(6_000, [("a", 0), ("b", 40.5)])
  expect stash.used() == 60 and stash.left() == 40.5
  stash.weigh_at(7_000, [("b", 30.5)])
  expect stash.used() == 70
}

test "a new ball has to be added before it's weighed" {
  var stash = nearly_empty()
  expect stash.weigh_at(6_000, [("a", 40)]) fails :heavier_than_before
  expect stash.weigh_at(6_000, [("a", 0), ("b", 40)]) fails :unknown_ball
  expect stash.add_ball("a", 50, has_begun: true) fails :ball_exists
}

test "a ball can't be left out until it has been weighed as empty" {
  var stash = nearly_empty()
  stash.add_ball("b", 50, has_begun: true)
  expect stash.weigh_at(6_000, [("b", 40)]) fails :missing_ball
}

test "unraveled yarn can come back, but no more than there ever was" {
  var stash = nearly_empty()
  expect stash.weigh_at(1_000, [("a", 50.01)]) fails :heavier_than_before
  stash.weigh_at(1_000, [("a", 40)])
  expect stash.used() == 10
}

test "unraveled yarn can be wound into a ball that was added empty" {
  var stash = nearly_empty()
  stash.add_ball("unraveled", 0, has_begun: true)
  stash.weigh_at(1_000, [("a", 5), ("unraveled", 35)])
  expect stash.used() == 10 and stash.left() == 40
}

test "a mistyped weighing can be undone, and then its ball removed" {
  var stash = nearly_empty()
  expect stash.remove_ball("a") fails :ball_in_use
  stash.undo_weighing()
  expect stash.used() == 0 and stash.left() == 50
  expect stash.undo_weighing() fails :no_weighing
  stash.remove_ball("a")
  expect stash.left() == 0
}

type BallName = a | b | c
type Few = Int where 0 <= it <= 3
type Step = add(BallName, Few) | remove(BallName) | weigh(BallName, Few, Few) | undo

fn Stash.try_step(edit self, step: Step) {
  match step {
    :add(ball, grams) => @add_ball(ball.name, Grams.units(grams), has_begun: true)
    :remove(ball) => @remove_ball(ball.name)
    :weigh(ball, grams, stitches) => {
      var readings = Map.of(@balls.entry_list(), entry => (entry.key, entry.value.grams()))
      readings[ball.name] = Grams.units(grams)
      @weigh(readings, [stitches])
    }
    :undo => @undo_weighing()
  }
}

test "the totals always agree with the balls" (steps: List<Step>) {
  var stash = nearly_empty()
  for step in steps {
    before = copy stash
    stash.try_step(step) catch _ { expect stash == before }
    balls = stash.balls.values()
    expect stash.left() == balls.sum(ball => ball.grams())
    expect stash.used() == balls.sum(ball => ball.starting_grams - ball.grams())
  }
}

type Rows = Int where 1 <= it <= 20

// A row has 100 stitches, and takes this many grams.
type RowGrams = Int where 1 <= it <= 5

// The knitter weighs after each of `stretches`, unravels, and may knit a sleeve without weighing.
test "what unraveled rows took can come back, and much more than that can't" (
  stretches: [(Rows, RowGrams); 3],
  unraveled: Rows,
  sleeve_stitches: u16,
) {
  var stash = Stash(), rows = List<Int>()
  stash.add_ball("a", 1_000, has_begun: false)
  stash.weigh(Map.of_pairs([("a", 500)]), [0, 0])  // So there's room for any gain.
  for (count, grams) in stretches {
    rows.grow_by(count, grams)
    stash.weigh(Map.of_pairs([("a", Grams(500 - rows.sum()))]), [100 * rows.size, 0])
  }

  heaviest = rows.max() else panic("there's a row")
  gone = rows.split_off(max(rows.size - unraveled, 0))
  (left, stitches) = (stash.left(), [100 * rows.size, Int(sleeve_stitches)])
  most = left + Grams(3 + 2 * gone.size * heaviest)
  expect stash.weigh(Map.of_pairs([("a", most + 0.01)]), stitches) fails :heavier_than_before
  for grams in [left + Grams(gone.sum()), most] {
    stash.weigh(Map.of_pairs([("a", grams)]), stitches)
    stash.undo_weighing()
  }
}
