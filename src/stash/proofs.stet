// None of this runs. The three functions state rules about several calls in a row, which a claim on
// one method can't. The lemmas after them help the prover, here and in the rest of the stash.
part of stash

// Undoing a weighing puts everything back as it was.
pub fn undo_restores(stash: Stash, readings: Map<Text, BallGrams>, stitches: [Int]) -> Bool {
  claim succeeds and result

  var changed = copy stash
  changed.weigh(readings, stitches) catch _ { return true }
  changed.undo_weighing()
  changed == stash
}

// A ball that's added and then corrected is just like one that was typed right.
pub fn correcting_at_once_leaves_no_trace(
  stash: Stash,
  name: Str,
  typed: BallGrams,
  grams: BallGrams,
  has_begun: Bool,
) -> Bool {
  claim succeeds and result

  var right = copy stash, corrected = copy stash
  right.add_ball(name, grams, has_begun) catch _ { return true }
  corrected.add_ball(name, typed, has_begun)
  corrected.correct_ball(name, grams)
  corrected == right
}

// A correction can be put off past a weighing that's accepted either way.
pub fn correcting_later_is_the_same(
  stash: Stash,
  name: Str,
  grams: BallGrams,
  readings: Map<Text, BallGrams>,
  stitches: [Int],
) -> Bool {
  claim succeeds and result

  var sooner = copy stash, later = copy stash
  sooner.correct_ball(name, grams) catch _ { return true }
  spec corrected = sooner.weighings
  sooner.weigh(readings, stitches) catch _ { return true }
  later.weigh(readings, stitches) catch _ { return true }
  prove later.balls.has(name)
  spec ball = later.balls[name]
  prove ball.starting_grams == stash.balls[name].starting_grams
  prove ball.readings.size == stash.balls[name].readings.size + 1
  prove sooner.used() == later.used() + grams - ball.starting_grams
  prove every at, weighing in sooner.weighings {
    weighing.used == used_if(later.weighings, at, ball, grams)
      and weighing == Weighing { ..later.weighings[at], used: weighing.used }
  }

  prove sooner.weighings[..corrected.size] == corrected
  prove is_explained(sooner.weighings, corrected.size)
  proof one_more_is_as_sound(corrected, stash.weighings, sooner.weighings, later.weighings)
  prove if recalculated(later.weighings, ball, grams) returns value { value == sooner.weighings }
  later.correct_ball(name, grams)
  later == sooner
}

proof fn one_more_is_as_sound(
  now: [Weighing],
  before: [Weighing],
  more: [Weighing],
  more_before: [Weighing],
) {
  require is_as_sound(now, before), more.size == now.size + 1, more_before.size == more.size
  require more[..now.size] == now, more_before[..now.size] == before
  require is_explained(more, now.size)
  claim is_as_sound(more, more_before)
}

// With the same stitches, more use between weighings leaves less to explain, and allows more.
proof fn heavier_explains_more(light: [Weighing], heavy: [Weighing], at: Int) {
  require 0 <= at < light.size, heavy.size == light.size
  claim if is_explained(light, at) and every i in 0..=at {
    heavy[i].stitches == light[i].stitches and gained(heavy, i) <= gained(light, i)
  } {
    is_explained(heavy, at)
  }
}

// Readings that all name balls have the same total when they're looked up ball by ball.
proof fn sum_ball_by_ball(balls: Map<Text, Ball>, readings: Map<Text, BallGrams>) {
  require every name, _ in readings { balls.has(name) }
  claim balls.entry_list().sum(ball => (readings.get(ball.key) else 0).units)
    == readings.entry_list().sum(reading => reading.value.units)

  sum_by_rows_or_columns(
    balls.entry_list(),
    readings.entry_list(),
    (ball, reading) => if ball.key == reading.key { reading.value.units } else { 0 },
    ball => (readings.get(ball.key) else 0).units,
    reading => reading.value.units,
  )
}
