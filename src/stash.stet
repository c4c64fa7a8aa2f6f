// A project's yarn of one color: its balls, and what they weighed as the work went on.
//
// Use is what the balls weighed when they were added, less what they weigh now. A new ball adds the
// same to both, so it can't look like negative use. Unopened balls are only counted, and have no
// part in use or in weighings.
import server/store
import ./by_section { count_beyond, covers, fewer_of, further_of, stays_within, stitches_beyond }
import ./grams { Grams }
import ./label { Label }

pub type BallGrams = Grams where 0 <= it <= 10_000
pub type UsedGrams = Grams where it >= 0
pub type BallCount = Int where 0 <= it <= 1_000

// A weighing after unraveling may gain this much for the scale, and this many times what the
// unraveled stitches would weigh. Any more is likelier to be a new ball.
const scale_allowance: Grams = 3
const pace_allowance = 2

// A ball has one reading for each weighing since it was added. `was_opened` is whether it came from
// the unopened ones.
pub data Ball { starting_grams: BallGrams, readings: List<BallGrams>, was_opened: Bool = false }

pub fn Ball.grams(self) -> BallGrams { @readings.last() else @starting_grams }

// Only a weighing shows that, since a starting weight of 0 g may be a slip.
fn Ball.is_known_empty(self) -> Bool { @readings.last() is some(grams) and grams == 0 }

// What had gone from the ball before the latest `skipped` weighings.
spec fn Ball.used_before(self, skipped: Int) -> Grams {
  if 0 <= skipped < @readings.size {
    @starting_grams - @readings[@readings.size - 1 - skipped]
  } else {
    0
  }
}

spec fn used_before(balls: Map<Text, Ball>, skipped: Int) -> Grams {
  balls.values().sum(ball => ball.used_before(skipped))
}

spec fn supplied_by(balls: Map<Text, Ball>) -> Grams {
  balls.values().sum(ball => ball.starting_grams)
}

// The yarn used since casting on, and the stitches of this color then standing in each section.
// The other fields are as the stash had them.
pub data Weighing {
  used: UsedGrams,
  stitches: List<Int>,
  unraveled: Int = 0,
  furthest: List<Int> = [],
  fewest: List<Int> = [],
  unraveled_by_section: List<Int> = [],
}

// Whether some section now has fewer stitches than it had at this weighing.
pub fn Weighing.is_unraveled_in(self, stitches_now: [Int]) -> Bool {
  require stitches_now.size == @stitches.size
  claim result == any i in 0..@stitches.size { stitches_now[i] < @stitches[i] }

  for i, stitches in @stitches {
    if stitches_now[i] < stitches { return true }
  }

  false
}

pub type Stash {
  // By the names that the knitter gives them.
  pub readonly balls: Map<Text, Ball>,
  pub readonly weighings: List<Weighing>,
  // The first ball was added with stitches already standing, whose yarn may not be in `used`.
  pub readonly began_late: Bool,
  // How many of the weighings were made before that ball was added.
  pub readonly early_weighings: Size = 0,
  // The stitches that have been unraveled since casting on, even if they've been knitted again.
  pub readonly unraveled: Int = 0,
  // The most stitches that stood in each section as rows were unraveled, since the latest weighing.
  // It's empty if none were.
  pub readonly furthest: List<Int> = [],
  // The fewest that stood in each section as weighed rows were knitted again, since the latest
  // weighing. It's empty if none were.
  pub readonly fewest: List<Int> = [],
  // The pattern's, until the knitter gives their own.
  pub readonly label: Label? = none,
  // These aren't among `balls`.
  pub readonly unopened: BallCount = 0,
  // Where the `unraveled` stitches were. It leaves out those that an earlier build was told of.
  pub readonly unraveled_by_section: List<Int> = [],
}
  claim @unopened == 0 or @label is not none
  claim @early_weighings <= @weighings.size
  claim every _, ball in @balls { ball.readings.size <= @weighings.size }
  // Every weighing agrees with the balls, since undoing can make any of them the latest.
  claim every skipped in 0..@weighings.size {
    @weighings[@weighings.size - 1 - skipped].used == used_before(@balls, skipped)
  }

pub Stash is store.Row

pub type StashError =
  | ball_exists
  | unknown_ball
  | ball_in_use
  | missing_ball
  | heavier_than_before
  | lighter_than_weighed
  | no_weighing
  | no_label
  | none_unopened

pub fn Stash.new(label: Label? = none) -> Stash {
  Stash { balls: Map(), weighings: [], began_late: false, label }
}

fn Stash.supplied(self) -> Grams { @balls.values().sum(ball => ball.starting_grams) }

// What had been used at the latest weighing.
pub fn Stash.used(self) -> Grams {
  claim result >= 0
  claim result == @balls.values().sum(ball => ball.starting_grams - ball.grams())

  @weighings.last()?.used else 0
}

// What was left at the latest weighing, with any balls that have been added since.
pub fn Stash.left(self) -> Grams {
  claim result == @balls.values().sum(ball => ball.grams())

  @supplied() - @used()
}

// The same with the unopened balls, which is what the knitter has to finish with.
pub fn Stash.left_with_unopened(self) -> Grams {
  claim result.units == @hundredths_in_hand()

  if @label is some(label) { @left() + label.grams * @unopened } else { @left() }
}

// What the opened balls weigh, plus what the label says that the others do.
pub spec fn Stash.hundredths_in_hand(self) -> Int {
  @balls.values().sum(ball => ball.grams()).units + @unopened * (@label?.grams.units else 0)
}

pub fn Stash.set_label(edit self, label: Label) {
  claim identical(self, Stash { ..old self, label })
  claim @used() == (old self).used()

  @label = label
}

pub fn Stash.set_unopened(edit self, count: BallCount) {
  claim succeeds == (old @label is not none)
  claim @is_recount_of(old self) and @unopened == if succeeds { count } else { old @unopened }
  claim @used() == (old self).used()

  if @label is none { fail StashError.no_label }
  @unopened = count
}

// Whether the two differ in nothing but how many balls are unopened.
pub spec fn Stash.is_recount_of(self, other: Stash) -> Bool {
  identical(self, Stash { ..other, unopened: @unopened })
}

// Adds a ball that was among the unopened ones. `grams` is what the scale shows, whatever the label
// says.
pub fn Stash.open_ball(edit self, name: Str, grams: BallGrams, has_begun: Bool) {
  claim succeeds == (old @unopened > 0 and not (old @balls).has(name))
  claim @used() == (old self).used() and @weighings == old @weighings and @label == old @label
  claim if succeeds {
    @unopened == old @unopened - 1 and @left() == (old self).left() + grams
  } else {
    identical(self, old self)
  }

  if @unopened == 0 { fail StashError.none_unopened }
  @add_ball(name, grams, has_begun)
  @balls[name].was_opened = true
  @unopened -= 1
}

// `grams` is what the ball weighed before any of it was knitted. `has_begun` is whether any
// stitches of this color are standing.
pub fn Stash.add_ball(edit self, name: Str, grams: BallGrams, has_begun: Bool) {
  claim succeeds == not (old @balls).has(name)
  claim @used() == (old self).used() and @weighings == old @weighings
  claim if succeeds { @left() == (old self).left() + grams } else { identical(self, old self) }
  claim @unopened == old @unopened and @label == old @label

  if @balls.has(name) { fail StashError.ball_exists }
  if @balls.is_empty() {
    @began_late = has_begun
    @early_weighings = @weighings.size
  }

  @balls[name] = Ball { starting_grams: grams, readings: [] }
}

// Takes away a ball that has always weighed the same, and so has no part in what was used.
pub fn Stash.remove_ball(edit self, name: Str) {
  claim succeeds
    == ((old @balls).get(name) is some(ball) and ball.readings.all(it => it == ball.starting_grams))
  claim @used() == (old self).used() and @weighings == old @weighings
  claim @unopened == old @unopened and @label == old @label
  claim every other: Text {
    other == name or @balls.get(other) == (old @balls).get(other)
  }

  claim if succeeds {
    not @balls.has(name) and @left() == (old self).left() - (old @balls)[name].starting_grams
  } else {
    identical(self, old self)
  }

  ball = @balls.get(name) else fail StashError.unknown_ball
  if ball.readings.any(grams => grams != ball.starting_grams) { fail StashError.ball_in_use }
  @balls.retain((other, _) => other != name)
}

// Puts right what a ball weighed when it was added. Its readings stay, so the difference goes into
// the use at each weighing since. It's refused if one of those would have been.
pub fn Stash.correct_ball(edit self, name: Str, grams: BallGrams) {
  claim succeeds
    == ((old @balls).get(name) is some(ball)
      and recalculated(old @weighings, ball, grams) is some(weighings)
      and is_as_sound(weighings, old @weighings))
  claim if succeeds { @balls.get(name)?.starting_grams == grams } else { identical(self, old self) }

  // Nothing else changes but the use at each weighing, which has to agree with the balls.
  claim identical(self, Stash { ..old self, balls: @balls, weighings: @weighings })
  claim @balls.keys() == (old @balls).keys()
  claim every other, ball in @balls {
    was = (old @balls)[other]
    ball == Ball { ..was, starting_grams: ball.starting_grams }
      and (other == name or ball.starting_grams == was.starting_grams)
  }

  claim @weighings.size == (old @weighings).size
  claim every at, weighing in @weighings {
    weighing == Weighing { ..(old @weighings)[at], used: weighing.used }
  }

  // No ball comes to look like negative use.
  claim is_as_sound(@weighings, old @weighings)

  // Only lowering a ball that has been weighed can be refused.
  claim if (old @balls).get(name) is some(ball) {
    succeeds or (grams < ball.starting_grams and not ball.readings.is_empty())
  }

  ball = @balls.get(name) else fail StashError.unknown_ball
  corrected = recalculated(@weighings, ball, grams) else fail StashError.lighter_than_weighed

  // A later weighing gains what it did, but a lighter pace allows it less.
  for at in 0..corrected.size {
    if not gains_too_much(corrected, at) { continue }
    proof heavier_explains_more(@weighings, corrected, at)

    // Earlier builds allowed any gain after unraveling. Such a one stands, unless it would grow.
    if not gains_too_much(@weighings, at) or gain_at(corrected, at) > gain_at(@weighings, at) {
      fail StashError.lighter_than_weighed
    }
  }

  @weighings = corrected
  @balls[name].starting_grams = grams
}

// The weighings with the use that they'd have if the ball had started at `grams`, or none if some
// would be negative.
fn recalculated(weighings: [Weighing], ball: Ball, grams: BallGrams) -> List<Weighing>? {
  require ball.readings.size <= weighings.size
  claim (result is none) == any at in 0..weighings.size { used_if(weighings, at, ball, grams) < 0 }
  claim if result is some(changed) {
    changed.size == weighings.size and every at, weighing in changed {
      weighing.used == used_if(weighings, at, ball, grams)
        and weighing == Weighing { ..weighings[at], used: weighing.used }
    }
  }

  var changed = copy weighings
  for edit weighing in changed[weighings.size - ball.readings.size..] {
    used = weighing.used + grams - ball.starting_grams
    if used < 0 { return none }
    weighing.used = used
  }

  changed
}

spec fn used_if(weighings: [Weighing], at: Int, ball: Ball, grams: Grams) -> Grams {
  was_added = at + ball.readings.size >= weighings.size
  if was_added { weighings[at].used + grams - ball.starting_grams } else { weighings[at].used }
}

// How much more yarn a weighing showed than there was before it.
fn gain_at(weighings: [Weighing], at: Int) -> Grams {
  claim result == gained(weighings, at)

  (weighings.get(at - 1)?.used else 0) - weighings[at].used
}

fn gains_too_much(weighings: [Weighing], at: Int) -> Bool {
  claim result == not is_explained(weighings, at)

  gain = gain_at(weighings, at)
  gain > 0 and not may_gain(weighings[..at], gain, weighings[at].stitches)
}

spec fn gained(weighings: [Weighing], at: Int) -> Grams {
  if at == 0 { -weighings[0].used } else { weighings[at - 1].used - weighings[at].used }
}

// Whether a weighing shows no more yarn than before, or only what may have come back.
spec fn is_explained(weighings: [Weighing], at: Int) -> Bool {
  gained(weighings, at) <= 0
    or is_returnable(weighings[..at], gained(weighings, at), weighings[at].stitches)
}

// Whether no weighing has come to show yarn from nowhere, or more of it than before.
spec fn is_as_sound(now: [Weighing], before: [Weighing]) -> Bool {
  now.size == before.size and every at in 0..now.size {
    is_explained(now, at)
      or (not is_explained(before, at) and gained(now, at) <= gained(before, at))
  }
}

// With the same stitches, more use between weighings leaves less to explain, and allows more.
proof fn heavier_explains_more(light: [Weighing], heavy: [Weighing], at: Int) {
  require 0 <= at < light.size, heavy.size == light.size
  claim if is_explained(light, at) and every i in 0..=at {
    heavy[i].stitches == light[i].stitches and gained(heavy, i) <= gained(light, i)
  } {
    is_explained(heavy, at)
  }
}

// Notes that rows have been unraveled, given each section's standing stitches before and after.
pub fn Stash.note_unraveling(edit self, before: [Int], after: [Int]) {
  claim identical(self, Stash {
    ..old self,
    unraveled: @unraveled,
    unraveled_by_section: @unraveled_by_section,
    furthest: @furthest,
  })

  claim @unraveled_by_section.size == before.size
  claim every i, count in @unraveled_by_section {
    count == ((old @unraveled_by_section).get(i) else 0) + before[i] - after[i]
  }

  claim covers(@furthest, old @furthest) and covers(@furthest, before)

  @unraveled += before.sum() - after.sum()
  @unraveled_by_section =
    List.filled_by(before.size, i => (@unraveled_by_section.get(i) else 0) + before[i] - after[i])
  @furthest = further_of(@furthest, before)
}

// Whether a ball that has come since the latest weighing could be unraveled yarn, which would then
// be counted twice. It can't be told from one that was bought.
pub fn Stash.may_count_yarn_twice(self) -> Bool {
  not @weighings.is_empty()
    and @balls.any((_, ball) => ball.readings.is_empty() and not ball.was_opened)
}

// The stitches that have been unraveled in each section since the latest weighing.
pub fn Stash.unraveled_since_weighing(self) -> List<Int> {
  latest = @weighings.last() else return []
  var counts = List.filled_by(latest.stitches.size, i => {
    (@unraveled_by_section.get(i) else 0) - (latest.unraveled_by_section.get(i) else 0)
  })

  // Earlier builds kept only the total, so that goes to the section that's known to have lost most.
  unplaced = @unraveled - latest.unraveled - counts.sum()
  losses = List.filled_by(@furthest.size, i => {
    (max(@furthest[i] - (@fewest.get(i) else 0), 0), @furthest[i])
  })

  if losses.find_max_by(it => it) is some(section) { counts[section] += unplaced }
  counts
}

// Notes the stitches that stand before more rows are knitted, since those could hide that weighed
// rows have been unraveled.
pub fn Stash.note_knitting(edit self, standing: [Int]) {
  require @weighings.all(it => it.stitches.size == standing.size)
  claim identical(self, Stash { ..old self, fewest: @fewest })
  claim stays_within(@fewest, old @fewest) and @remembers(standing)

  if @weighings.any(it => it.is_unraveled_in(standing)) { @fewest = fewer_of(@fewest, standing) }
}

// Whether `fewest` shows that no more than these stitches stood, if any weighing had more.
pub spec fn Stash.remembers(self, standing: [Int]) -> Bool {
  stays_within(@fewest, standing)
    or every weighing in @weighings { covers(standing, weighing.stitches) }
}

// Records what each ball weighs while `stitches` are standing. Only balls that are known to be
// empty may be left out, or one that was finished and forgotten would still count as yarn in hand.
pub fn Stash.weigh(edit self, readings: Map<Text, BallGrams>, stitches: [Int]) {
  claim if succeeds { @left() == readings.values().sum() } else { identical(self, old self) }
  claim if succeeds {
    @weighings
      == old @weighings + [
        Weighing {
          used: @used(),
          stitches,
          unraveled: @unraveled,
          furthest: old @furthest,
          fewest: old @fewest,
          unraveled_by_section: @unraveled_by_section,
        },
      ]
  }

  claim every name, ball in @balls { fails or ball.grams() == (readings.get(name) else 0) }
  claim @unopened == old @unopened and @label == old @label

  // No ball gets a reading that nobody gave it, unless that repeats its last one.
  claim every name, ball in old @balls {
    fails or readings.has(name) or ball.readings.last() == @balls[name].readings.last()
  }

  // A weighing is accepted if it lists the right balls, and shows no more yarn than before or only
  // what may have come back.
  claim if (every name, _ in readings { (old @balls).has(name) })
      and (every name, ball in old @balls {
        readings.has(name) or (ball.grams() == 0 and not ball.readings.is_empty())
      })
      and (readings.values().sum() <= (old self).left()
        or (readings.values().sum() <= (old self).supplied()
          and is_returnable(
            old @weighings,
            readings.values().sum() - (old self).left(),
            stitches,
          ))) {
    succeeds
  }

  // Use goes down only if rows have been unraveled, and only by what they could have given back.
  claim @used() >= (old self).used()
    or is_returnable(old @weighings, (old self).used() - @used(), stitches)

  if readings.any((name, _) => not @balls.has(name)) { fail StashError.unknown_ball }
  if @balls.any((name, ball) => not ball.is_known_empty() and not readings.has(name)) {
    fail StashError.missing_ball
  }

  left: Grams = readings.values().sum()
  gain = left - @left()
  if left > @supplied() or (gain > 0 and not may_gain(@weighings, gain, stitches)) {
    fail StashError.heavier_than_before
  }

  used = @supplied() - left
  @weighings.push(Weighing {
    used,
    stitches,
    unraveled: @unraveled,
    furthest: @furthest,
    fewest: @fewest,
    unraveled_by_section: @unraveled_by_section,
  })

  @furthest = []
  @fewest = []
  record_readings(edit @balls, readings)
}

fn may_gain(weighings: [Weighing], gain: Grams, stitches: [Int]) -> Bool {
  claim result == is_returnable(weighings, gain, stitches)

  latest = weighings.last() else return false
  gone = count_beyond(latest.stitches, stitches)
  if gone == 0 { return false }
  excess = gain - scale_allowance
  if excess <= 0 { return true }

  // The heaviest pace is enough if any is. It's multiplied out, so that nothing is rounded.
  cast_on = Weighing { used: 0, stitches: [] }
  for at, weighing in weighings {
    previous = weighings.get(at - 1) else cast_on
    grams = weighing.used - previous.used
    knitted = count_beyond(weighing.stitches, previous.stitches)
    if knitted > 0 and i128(excess.units) * knitted <= pace_allowance * i128(gone) * grams.units {
      return true
    }
  }

  false
}

// Whether some stitches have gone since the latest weighing, and `gain` is at most 3 g plus twice
// what they'd weigh at the pace that led up to one of the weighings.
spec fn is_returnable(weighings: [Weighing], gain: Grams, stitches: [Int]) -> Bool {
  latest = weighings.last() else return false
  gone = stitches_beyond(latest.stitches, stitches)
  gone > 0
    and (gain <= 3 or any at in 0..weighings.size {
      grams = weighings[at].used.units - if at == 0 { 0 } else { weighings[at - 1].used.units }
      knitted = stitches_beyond(
        weighings[at].stitches,
        if at == 0 { [] } else { weighings[at - 1].stitches },
      )
      knitted > 0 and (gain.units - 300) * knitted <= 2 * gone * grams
    })
}

fn record_readings(edit balls: Map<Text, Ball>, readings: Map<Text, BallGrams>) {
  proved require every name, _ in readings { balls.has(name) }
  claim balls.size == (old balls).size
  claim every at, entry in balls.entry_list() {
    was = (old balls).entry_list()[at]
    entry.key == was.key
      and entry.value.starting_grams == was.value.starting_grams
      and entry.value.was_opened == was.value.was_opened
      and entry.value.readings == was.value.readings + [readings.get(was.key) else 0]
  }

  claim supplied_by(balls) == supplied_by(old balls)
  claim used_before(balls, 0) == supplied_by(balls) - readings.values().sum()
  claim every skipped: Size {
    used_before(balls, skipped + 1) == used_before(old balls, skipped)
  }

  proof sum_ball_by_ball(balls, readings)
  for name, edit ball in balls { ball.readings.push(readings.get(name) else 0) }
}

// Readings that all name balls have the same total when they're looked up ball by ball.
proof fn sum_ball_by_ball(balls: Map<Text, Ball>, readings: Map<Text, BallGrams>) {
  require every name, _ in readings { balls.has(name) }
  claim balls.entry_list().sum(ball => (readings.get(ball.key) else 0).units)
    == readings.entry_list().sum(reading => reading.value.units)

  sum_by_rows_or_columns(
    balls.entry_list(),
    readings.entry_list(),
    (ball, reading) => if ball.key == reading.key { reading.value.units } else { 0 },
    ball => (readings.get(ball.key) else 0).units,
    reading => reading.value.units,
  )
}

// Forgets the latest weighing, so that a mistyped one can be put right.
pub fn Stash.undo_weighing(edit self) {
  claim succeeds == not (old @weighings).is_empty()
  claim if succeeds {
    @weighings == (old @weighings)[..(old @weighings).size - 1]
  } else {
    identical(self, old self)
  }

  claim @supplied() == (old self).supplied()
  claim @unopened == old @unopened and @label == old @label

  // No unraveling is forgotten, whether it came before the weighing or after.
  claim covers(@furthest, old @furthest) and stays_within(@fewest, old @fewest)
  claim if (old @weighings).last() is some(latest) {
    covers(@furthest, latest.furthest) and stays_within(@fewest, latest.fewest)
  }

  undone = @weighings.pop() else fail StashError.no_weighing
  @furthest = further_of(@furthest, undone.furthest)
  @fewest = fewer_of(@fewest, undone.fewest)
  @early_weighings = min(@early_weighings, @weighings.size)
  for _, edit ball in @balls { _ = ball.readings.pop() }
}

// Nothing calls this. It proves that undoing a weighing puts everything back as it was.
pub fn undo_restores(stash: Stash, readings: Map<Text, BallGrams>, stitches: [Int]) -> Bool {
  claim succeeds and result

  var changed = copy stash
  changed.weigh(readings, stitches) catch _ { return true }
  changed.undo_weighing()
  changed == stash
}

// Nothing calls this either. It proves that a ball that's added and then corrected is just like one
// that was typed right.
pub fn correcting_at_once_leaves_no_trace(
  stash: Stash,
  name: Str,
  typed: BallGrams,
  grams: BallGrams,
  has_begun: Bool,
) -> Bool {
  claim succeeds and result

  var right = copy stash, corrected = copy stash
  right.add_ball(name, grams, has_begun) catch _ { return true }
  corrected.add_ball(name, typed, has_begun)
  corrected.correct_ball(name, grams)
  corrected == right
}

// Nor this. It proves that a correction can be put off past a weighing that's accepted either way.
pub fn correcting_later_is_the_same(
  stash: Stash,
  name: Str,
  grams: BallGrams,
  readings: Map<Text, BallGrams>,
  stitches: [Int],
) -> Bool {
  claim succeeds and result

  var sooner = copy stash, later = copy stash
  sooner.correct_ball(name, grams) catch _ { return true }
  spec corrected = sooner.weighings
  sooner.weigh(readings, stitches) catch _ { return true }
  later.weigh(readings, stitches) catch _ { return true }
  prove later.balls.has(name)
  spec ball = later.balls[name]
  prove ball.starting_grams == stash.balls[name].starting_grams
  prove ball.readings.size == stash.balls[name].readings.size + 1
  prove sooner.used() == later.used() + grams - ball.starting_grams
  prove every at, weighing in sooner.weighings {
    weighing.used == used_if(later.weighings, at, ball, grams)
      and weighing == Weighing { ..later.weighings[at], used: weighing.used }
  }

  prove sooner.weighings[..corrected.size] == corrected
  prove is_explained(sooner.weighings, corrected.size)
  proof one_more_is_as_sound(corrected, stash.weighings, sooner.weighings, later.weighings)
  prove if recalculated(later.weighings, ball, grams) returns value { value == sooner.weighings }
  later.correct_ball(name, grams)
  later == sooner
}

proof fn one_more_is_as_sound(
  now: [Weighing],
  before: [Weighing],
  more: [Weighing],
  more_before: [Weighing],
) {
  require is_as_sound(now, before), more.size == now.size + 1, more_before.size == more.size
  require more[..now.size] == now, more_before[..now.size] == before
  require is_explained(more, now.size)
  claim is_as_sound(more, more_before)
}
