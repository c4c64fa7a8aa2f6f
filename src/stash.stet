// A project's yarn of one color: its balls, and what they weighed as the work went on.
//
// Use is what the balls weighed when they were added, less what they weigh now. A new ball adds the
// same to both, so it can't look like negative use. Unopened balls are only counted, and have no
// part in use or in weighings.
part stash/corrections, stash/old_layout, stash/proofs

import server/store
import ./by_section { covers, stays_within }
import ./grams { Grams }
import ./label { Label }
import ./unraveling { Unraveling }
import ./weighing { UsedGrams, Weighing, is_returnable, may_gain }

pub type BallGrams = Grams where 0 <= it <= 10_000
pub type BallCount = Int where 0 <= it <= 1_000

// A ball has one reading for each weighing since it was added. `was_opened` is whether it came from
// the unopened ones.
pub data Ball { starting_grams: BallGrams, readings: List<BallGrams>, was_opened: Bool = false }

pub fn Ball.grams(self) -> BallGrams { @readings.last() else @starting_grams }

// Only a weighing shows that, since a starting weight of 0 g may be a slip.
fn Ball.is_known_empty(self) -> Bool { @readings.last() is some(grams) and grams == 0 }

// What had gone from the ball before the latest `skipped` weighings.
spec fn Ball.used_before(self, skipped: Int) -> Grams {
  if 0 <= skipped < @readings.size {
    @starting_grams - @readings[@readings.size - 1 - skipped]
  } else {
    0
  }
}

spec fn used_before(balls: Map<Text, Ball>, skipped: Int) -> Grams {
  balls.values().sum(ball => ball.used_before(skipped))
}

spec fn supplied_by(balls: Map<Text, Ball>) -> Grams {
  balls.values().sum(ball => ball.starting_grams)
}

pub type Stash {
  // By the names that the knitter gives them.
  pub readonly balls: Map<Text, Ball>,
  pub readonly weighings: List<Weighing>,
  // The first ball was added with stitches already standing, whose yarn may not be in `used`.
  pub readonly began_late: Bool,
  // How many of the weighings were made before that ball was added.
  pub readonly early_weighings: Size = 0,
  pub readonly unraveling: Unraveling = Unraveling {},
  // The pattern's, until the knitter gives their own.
  pub readonly label: Label? = none,
  // These aren't among `balls`.
  pub readonly unopened: BallCount = 0,
}
  claim @unopened == 0 or @label is not none
  claim @early_weighings <= @weighings.size
  claim every _, ball in @balls { ball.readings.size <= @weighings.size }
  // Every weighing agrees with the balls, since undoing can make any of them the latest.
  claim every skipped in 0..@weighings.size {
    @weighings[@weighings.size - 1 - skipped].used == used_before(@balls, skipped)
  }

pub Stash is store.Row {
  version = 2
  fn upgrade(take old: StashV1) -> Stash { old.upgraded() }
}

pub type StashError =
  | ball_exists
  | unknown_ball
  | ball_in_use
  | missing_ball
  | heavier_than_before
  | lighter_than_weighed
  | no_weighing
  | no_label
  | none_unopened

pub fn Stash.new(label: Label? = none) -> Stash {
  Stash { balls: Map(), weighings: [], began_late: false, label }
}

fn Stash.supplied(self) -> Grams { @balls.values().sum(ball => ball.starting_grams) }

// What had been used at the latest weighing.
pub fn Stash.used(self) -> Grams {
  claim result >= 0
  claim result == @balls.values().sum(ball => ball.starting_grams - ball.grams())

  @weighings.last()?.used else 0
}

// What was left at the latest weighing, with any balls that have been added since.
pub fn Stash.left(self) -> Grams {
  claim result == @balls.values().sum(ball => ball.grams())

  @supplied() - @used()
}

// The same with the unopened balls, which is what the knitter has to finish with.
pub fn Stash.left_with_unopened(self) -> Grams {
  claim result.units == @hundredths_in_hand()

  if @label is some(label) { @left() + label.grams * @unopened } else { @left() }
}

// What the opened balls weigh, plus what the label says that the others do.
pub spec fn Stash.hundredths_in_hand(self) -> Int {
  @balls.values().sum(ball => ball.grams()).units + @unopened * (@label?.grams.units else 0)
}

pub fn Stash.set_label(edit self, label: Label) {
  claim identical(self, Stash { ..old self, label })
  claim @used() == (old self).used()

  @label = label
}

pub fn Stash.set_unopened(edit self, count: BallCount) {
  claim succeeds == (old @label is not none)
  claim @is_recount_of(old self) and @unopened == if succeeds { count } else { old @unopened }
  claim @used() == (old self).used()

  if @label is none { fail StashError.no_label }
  @unopened = count
}

// Whether the two differ in nothing but how many balls are unopened.
pub spec fn Stash.is_recount_of(self, other: Stash) -> Bool {
  identical(self, Stash { ..other, unopened: @unopened })
}

// Adds a ball that was among the unopened ones. `grams` is what the scale shows, whatever the label
// says.
pub fn Stash.open_ball(edit self, name: Str, grams: BallGrams, has_begun: Bool) {
  claim succeeds == (old @unopened > 0 and not (old @balls).has(name))
  claim @used() == (old self).used() and @weighings == old @weighings and @label == old @label
  claim if succeeds {
    @unopened == old @unopened - 1 and @left() == (old self).left() + grams
  } else {
    identical(self, old self)
  }

  if @unopened == 0 { fail StashError.none_unopened }
  @add_ball(name, grams, has_begun)
  @balls[name].was_opened = true
  @unopened -= 1
}

// `grams` is what the ball weighed before any of it was knitted. `has_begun` is whether any
// stitches of this color are standing.
pub fn Stash.add_ball(edit self, name: Str, grams: BallGrams, has_begun: Bool) {
  claim succeeds == not (old @balls).has(name)
  claim @used() == (old self).used() and @weighings == old @weighings
  claim if succeeds { @left() == (old self).left() + grams } else { identical(self, old self) }
  claim @unopened == old @unopened and @label == old @label

  if @balls.has(name) { fail StashError.ball_exists }
  if @balls.is_empty() {
    @began_late = has_begun
    @early_weighings = @weighings.size
  }

  @balls[name] = Ball { starting_grams: grams, readings: [] }
}

// Takes away a ball that has always weighed the same, and so has no part in what was used.
pub fn Stash.remove_ball(edit self, name: Str) {
  claim succeeds
    == ((old @balls).get(name) is some(ball) and ball.readings.all(it => it == ball.starting_grams))
  claim @used() == (old self).used() and @weighings == old @weighings
  claim @unopened == old @unopened and @label == old @label
  claim every other: Text {
    other == name or @balls.get(other) == (old @balls).get(other)
  }

  claim if succeeds {
    not @balls.has(name) and @left() == (old self).left() - (old @balls)[name].starting_grams
  } else {
    identical(self, old self)
  }

  ball = @balls.get(name) else fail StashError.unknown_ball
  if ball.readings.any(grams => grams != ball.starting_grams) { fail StashError.ball_in_use }
  @balls.retain((other, _) => other != name)
}

// Notes that rows have been unraveled, given each section's standing stitches before and after.
pub fn Stash.note_unraveling(edit self, before: [Int], after: [Int]) {
  claim identical(self, Stash { ..old self, unraveling: @unraveling })
  claim @unraveling.fewest == old @unraveling.fewest
  claim @unraveling.by_section.size == before.size
  claim every i, count in @unraveling.by_section {
    count == ((old @unraveling.by_section).get(i) else 0) + before[i] - after[i]
  }

  claim covers(@unraveling.furthest, old @unraveling.furthest)
  claim covers(@unraveling.furthest, before)

  @unraveling.note(before, after)
}

// Whether a ball that has come since the latest weighing could be unraveled yarn, which would then
// be counted twice. It can't be told from one that was bought.
pub fn Stash.may_count_yarn_twice(self) -> Bool {
  not @weighings.is_empty()
    and @balls.any((_, ball) => ball.readings.is_empty() and not ball.was_opened)
}

// The stitches that have been unraveled in each section since the latest weighing.
pub fn Stash.unraveled_since_weighing(self) -> List<Int> {
  latest = @weighings.last() else return []
  @unraveling.since(latest.unraveling, latest.stitches.size)
}

// Notes the stitches that stand before more rows are knitted, since those could hide that weighed
// rows have been unraveled.
pub fn Stash.note_knitting(edit self, standing: [Int]) {
  claim identical(self, Stash { ..old self, unraveling: @unraveling })
  claim @unraveling == Unraveling { ..old @unraveling, fewest: @unraveling.fewest }
  claim stays_within(@unraveling.fewest, old @unraveling.fewest) and @remembers(standing)

  if @weighings.any(it => it.is_unraveled_in(standing)) {
    @unraveling.note_knitting_again(standing)
  }
}

// Whether `fewest` shows that no more than these stitches stood, if any weighing had more.
pub spec fn Stash.remembers(self, standing: [Int]) -> Bool {
  stays_within(@unraveling.fewest, standing)
    or every weighing in @weighings { covers(standing, weighing.stitches) }
}

// Records what each ball weighs while `stitches` are standing. Only balls that are known to be
// empty may be left out, or one that was finished and forgotten would still count as yarn in hand.
pub fn Stash.weigh(edit self, readings: Map<Text, BallGrams>, stitches: [Int]) {
  claim if succeeds { @left() == readings.values().sum() } else { identical(self, old self) }
  claim if succeeds {
    @weighings
      == old @weighings + [Weighing { used: @used(), stitches, unraveling: old @unraveling }]
  }

  claim every name, ball in @balls { fails or ball.grams() == (readings.get(name) else 0) }
  claim @unopened == old @unopened and @label == old @label
  claim @unraveling.total == old @unraveling.total
  claim @unraveling.by_section == old @unraveling.by_section

  // No ball gets a reading that nobody gave it, unless that repeats its last one.
  claim every name, ball in old @balls {
    fails or readings.has(name) or ball.readings.last() == @balls[name].readings.last()
  }

  // A weighing is accepted if it lists the right balls, and shows no more yarn than before or only
  // what may have come back.
  claim if (every name, _ in readings { (old @balls).has(name) })
      and (every name, ball in old @balls {
        readings.has(name) or (ball.grams() == 0 and not ball.readings.is_empty())
      })
      and (readings.values().sum() <= (old self).left()
        or (readings.values().sum() <= (old self).supplied()
          and is_returnable(
            old @weighings,
            readings.values().sum() - (old self).left(),
            stitches,
          ))) {
    succeeds
  }

  // Use goes down only if rows have been unraveled, and only by what they could have given back.
  claim @used() >= (old self).used()
    or is_returnable(old @weighings, (old self).used() - @used(), stitches)

  if readings.any((name, _) => not @balls.has(name)) { fail StashError.unknown_ball }
  if @balls.any((name, ball) => not ball.is_known_empty() and not readings.has(name)) {
    fail StashError.missing_ball
  }

  left: Grams = readings.values().sum()
  gain = left - @left()
  if left > @supplied() or (gain > 0 and not may_gain(@weighings, gain, stitches)) {
    fail StashError.heavier_than_before
  }

  used = @supplied() - left
  @weighings.push(Weighing { used, stitches, unraveling: @unraveling })
  @unraveling.start_afresh()
  record_readings(edit @balls, readings)
}

fn record_readings(edit balls: Map<Text, Ball>, readings: Map<Text, BallGrams>) {
  proved require every name, _ in readings { balls.has(name) }
  claim balls.size == (old balls).size
  claim every at, entry in balls.entry_list() {
    was = (old balls).entry_list()[at]
    entry.key == was.key
      and entry.value.starting_grams == was.value.starting_grams
      and entry.value.was_opened == was.value.was_opened
      and entry.value.readings == was.value.readings + [readings.get(was.key) else 0]
  }

  claim supplied_by(balls) == supplied_by(old balls)
  claim used_before(balls, 0) == supplied_by(balls) - readings.values().sum()
  claim every skipped: Size {
    used_before(balls, skipped + 1) == used_before(old balls, skipped)
  }

  proof sum_ball_by_ball(balls, readings)
  for name, edit ball in balls { ball.readings.push(readings.get(name) else 0) }
}

// Forgets the latest weighing, so that a mistyped one can be put right.
pub fn Stash.undo_weighing(edit self) {
  claim succeeds == not (old @weighings).is_empty()
  claim if succeeds {
    @weighings == (old @weighings)[..(old @weighings).size - 1]
  } else {
    identical(self, old self)
  }

  claim @supplied() == (old self).supplied()
  claim @unopened == old @unopened and @label == old @label

  // No unraveling is forgotten, whether it came before the weighing or after.
  claim covers(@unraveling.furthest, old @unraveling.furthest)
    and stays_within(@unraveling.fewest, old @unraveling.fewest)
  claim if (old @weighings).last() is some(latest) {
    covers(@unraveling.furthest, latest.unraveling.furthest)
      and stays_within(@unraveling.fewest, latest.unraveling.fewest)
  }

  undone = @weighings.pop() else fail StashError.no_weighing
  @unraveling.merge(undone.unraveling)
  @early_weighings = min(@early_weighings, @weighings.size)
  for _, edit ball in @balls { _ = ball.readings.pop() }
}
