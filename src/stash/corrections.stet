// Correcting the weight that a ball was added at.
part of stash

// Puts right what a ball weighed when it was added. Its readings stay, so the difference goes into
// the use at each weighing since. It's refused if one of those would have been.
pub fn Stash.correct_ball(edit self, name: Str, grams: BallGrams) {
  claim succeeds
    == ((old @balls).get(name) is some(ball)
      and recalculated(old @weighings, ball, grams) is some(weighings)
      and is_as_sound(weighings, old @weighings))
  claim if succeeds { @balls.get(name)?.starting_grams == grams } else { identical(self, old self) }

  // Nothing else changes but the use at each weighing, which has to agree with the balls.
  claim identical(self, Stash { ..old self, balls: @balls, weighings: @weighings })
  claim @balls.keys() == (old @balls).keys()
  claim every other, ball in @balls {
    was = (old @balls)[other]
    ball == Ball { ..was, starting_grams: ball.starting_grams }
      and (other == name or ball.starting_grams == was.starting_grams)
  }

  claim @weighings.size == (old @weighings).size
  claim every at, weighing in @weighings {
    weighing == Weighing { ..(old @weighings)[at], used: weighing.used }
  }

  // No ball comes to look like negative use.
  claim is_as_sound(@weighings, old @weighings)

  // Only lowering a ball that has been weighed can be refused.
  claim if (old @balls).get(name) is some(ball) {
    succeeds or (grams < ball.starting_grams and not ball.readings.is_empty())
  }

  ball = @balls.get(name) else fail StashError.unknown_ball
  corrected = recalculated(@weighings, ball, grams) else fail StashError.lighter_than_weighed

  // A later weighing gains what it did, but a lighter pace allows it less.
  for at in 0..corrected.size {
    if not gains_too_much(corrected, at) { continue }
    proof heavier_explains_more(@weighings, corrected, at)

    // Earlier builds allowed any gain after unraveling. Such a one stands, unless it would grow.
    if not gains_too_much(@weighings, at) or gain_at(corrected, at) > gain_at(@weighings, at) {
      fail StashError.lighter_than_weighed
    }
  }

  @weighings = corrected
  @balls[name].starting_grams = grams
}

// The weighings with the use that they'd have if the ball had started at `grams`, or none if some
// would be negative.
fn recalculated(weighings: [Weighing], ball: Ball, grams: BallGrams) -> List<Weighing>? {
  require ball.readings.size <= weighings.size
  claim (result is none) == any at in 0..weighings.size { used_if(weighings, at, ball, grams) < 0 }
  claim if result is some(changed) {
    changed.size == weighings.size and every at, weighing in changed {
      weighing.used == used_if(weighings, at, ball, grams)
        and weighing == Weighing { ..weighings[at], used: weighing.used }
    }
  }

  var changed = copy weighings
  for edit weighing in changed[weighings.size - ball.readings.size..] {
    used = weighing.used + grams - ball.starting_grams
    if used < 0 { return none }
    weighing.used = used
  }

  changed
}

spec fn used_if(weighings: [Weighing], at: Int, ball: Ball, grams: Grams) -> Grams {
  was_added = at + ball.readings.size >= weighings.size
  if was_added { weighings[at].used + grams - ball.starting_grams } else { weighings[at].used }
}

// How much more yarn a weighing showed than there was before it.
fn gain_at(weighings: [Weighing], at: Int) -> Grams {
  claim result == gained(weighings, at)

  (weighings.get(at - 1)?.used else 0) - weighings[at].used
}

fn gains_too_much(weighings: [Weighing], at: Int) -> Bool {
  claim result == not is_explained(weighings, at)

  gain = gain_at(weighings, at)
  gain > 0 and not may_gain(weighings[..at], gain, weighings[at].stitches)
}

spec fn gained(weighings: [Weighing], at: Int) -> Grams {
  if at == 0 { -weighings[0].used } else { weighings[at - 1].used - weighings[at].used }
}

// Whether a weighing shows no more yarn than before, or only what may have come back.
spec fn is_explained(weighings: [Weighing], at: Int) -> Bool {
  gained(weighings, at) <= 0
    or is_returnable(weighings[..at], gained(weighings, at), weighings[at].stitches)
}

// Whether no weighing has come to show yarn from nowhere, or more of it than before.
spec fn is_as_sound(now: [Weighing], before: [Weighing]) -> Bool {
  now.size == before.size and every at in 0..now.size {
    is_explained(now, at)
      or (not is_explained(before, at) and gained(now, at) <= gained(before, at))
  }
}
