// A project's yarn of one color: its balls, and what they weighed as the work went on.
//
// Use is what the balls weighed when they were added, less what they weigh now. A new ball adds the
// same to both, so it can't look like negative use.
import server/store

pub type Grams = Decimal(2)
pub type BallGrams = Grams where 0 <= it <= 10_000
pub type UsedGrams = Grams where it >= 0

// A ball has one reading for each weighing since it was added.
pub data Ball { starting_grams: BallGrams, readings: List<BallGrams> }

pub fn Ball.grams(self) -> BallGrams { @readings.last() else @starting_grams }

// The yarn used since casting on, and the stitches of this color then standing in each section.
pub data Weighing { used: UsedGrams, stitches: List<Int> }

// Whether some section now has fewer stitches than it had at this weighing.
pub fn Weighing.is_unraveled_in(self, stitches_now: [Int]) -> Bool {
  require stitches_now.size == @stitches.size
  claim result == any i in 0..@stitches.size { stitches_now[i] < @stitches[i] }

  for i, stitches in @stitches {
    if stitches_now[i] < stitches { return true }
  }

  false
}

pub type Stash {
  // By the names that the knitter gives them.
  pub readonly balls: Map<Text, Ball>,
  pub readonly weighings: List<Weighing>,
  // The first ball was added with stitches already standing, whose yarn may not be in `used`.
  pub readonly began_late: Bool,
}

pub Stash is store.Row

pub type StashError =
  | ball_exists
  | unknown_ball
  | ball_in_use
  | missing_ball
  | heavier_than_before
  | no_weighing

pub fn Stash.new() -> Stash { Stash { balls: Map(), weighings: [], began_late: false } }

fn Stash.supplied(self) -> Grams { @balls.values().sum(ball => ball.starting_grams) }

// What had been used at the latest weighing.
pub fn Stash.used(self) -> Grams {
  claim result >= 0

  @weighings.last()?.used else 0
}

// What was left at the latest weighing, with any balls that have been added since.
pub fn Stash.left(self) -> Grams { @supplied() - @used() }

// `grams` is what the ball weighed before any of it was knitted. `has_begun` is whether any
// stitches of this color are standing.
pub fn Stash.add_ball(edit self, name: Str, grams: BallGrams, has_begun: Bool) {
  claim succeeds == not (old @balls).has(name)
  claim @used() == (old self).used() and @weighings == old @weighings
  claim if succeeds { @left() == (old self).left() + grams }

  if @balls.has(name) { fail StashError.ball_exists }
  if @balls.is_empty() { @began_late = has_begun }
  @balls[name] = Ball { starting_grams: grams, readings: [] }
}

// Takes away a ball that has always weighed the same, and so has no part in what was used.
pub fn Stash.remove_ball(edit self, name: Str) {
  claim @weighings == old @weighings

  ball = @balls.get(name) else fail StashError.unknown_ball
  if ball.readings.any(grams => grams != ball.starting_grams) { fail StashError.ball_in_use }
  @balls.retain((other, _) => other != name)
}

// Records what each ball weighs while `stitches` are standing. Only balls that are known to be
// empty may be left out, or one that was finished and forgotten would still count as yarn in hand.
pub fn Stash.weigh(edit self, readings: Map<Text, BallGrams>, stitches: [Int]) {
  claim if succeeds { @left() == readings.values().sum() } else { identical(self, old self) }

  // Use goes down only if rows have been unraveled.
  claim @used() >= (old self).used()
    or ((old @weighings).last() is some(previous) and previous.is_unraveled_in(stitches))

  if readings.any((name, _) => not @balls.has(name)) { fail StashError.unknown_ball }
  if @balls.any((name, ball) => ball.grams() > 0 and not readings.has(name)) {
    fail StashError.missing_ball
  }

  left: Grams = readings.values().sum()
  may_gain = @weighings.last() is some(latest) and latest.is_unraveled_in(stitches)
  most = if may_gain { @supplied() } else { @left() }
  if left > most { fail StashError.heavier_than_before }

  @weighings.push(Weighing { used: @supplied() - left, stitches })
  for name, edit ball in @balls { ball.readings.push(readings.get(name) else 0) }
}

// Forgets the latest weighing, so that a mistyped one can be put right.
pub fn Stash.undo_weighing(edit self) {
  _ = @weighings.pop() else fail StashError.no_weighing
  for _, edit ball in @balls { _ = ball.readings.pop() }
}
