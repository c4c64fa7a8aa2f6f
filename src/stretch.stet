// Turns weighings into what can be learned from: so many stitches took so many grams.
//
// A span is the knitting of one color between two weighings. A stretch is a span that's fit to
// learn from. It's counting until over a fifth of it has been unraveled, and then it's retired. An
// unlearned span never was a stretch, but still shows its knitter's pace. Retired stretches and
// unlearned spans together are uncounted. Outside this module they're treated alike: they teach
// nothing, and can only raise their own knitter's high estimate.
import ./by_section { fewer_of }
import ./grams { Grams }
import ./stash { Stash }

// Less than this is lost in a kitchen scale's rounding.
const least_grams: Grams = 3

// Unraveled yarn may have been thrown away, so a stretch needs this many stitches for each one
// that was unraveled during it.
const stitches_per_unraveled = 10

// A stretch counts for as long as it has this many stitches for each one that has gone from it.
const stitches_per_gone = 5

// Weighings are numbered from 1, with 0 for casting on. `stitches` has each section's new ones, and
// `unraveled` is how many were taken back along the way.
pub data Span { from: Size, to: Size, grams: Grams, stitches: List<Int>, unraveled: Int }

fn span_between(stash: Stash, from: Size, to: Size) -> Span {
  end = stash.weighings[to - 1]
  start = stash.weighings.get(from - 1) else return Span {
    from,
    to,
    grams: end.used,
    stitches: end.stitches,
    unraveled: end.unraveling.total,
  }

  Span {
    from,
    to,
    grams: end.used - start.used,
    stitches: List.filled_by(end.stitches.size, i => end.stitches[i] - start.stitches[i]),
    unraveled: end.unraveling.total - start.unraveling.total,
  }
}

fn Span.has_shrunk(self) -> Bool { @stitches.any(count => count < 0) }

// The stretches that count for the pool, which knows of unraveling only as far as the latest
// weighing.
pub fn find_pooled_stretches(stash: Stash) -> List<Span> {
  claim result == find_stretches(stash).filter(it => not is_retired(it, stash, []))

  divide_stretches(stash, find_stretches(stash), since: []).counting
}

pub data OwnSpans { counting: List<Span>, uncounted: List<Span> }

// The spans as their own knitter has them. `since` has the fewest stitches that have stood in each
// section since the latest weighing.
pub fn find_own_spans(stash: Stash, since: [Int]) -> OwnSpans {
  claim result.counting == find_stretches(stash).filter(it => not is_retired(it, stash, since))
  claim result.uncounted
    == find_stretches(stash).filter(it => is_retired(it, stash, since))
      + find_unlearned(stash, find_stretches(stash))

  stretches = find_stretches(stash)
  unlearned = find_unlearned(stash, stretches)
  divided = divide_stretches(stash, stretches, since)
  OwnSpans { counting: divided.counting, uncounted: divided.retired + unlearned }
}

spec fn used_at(stash: Stash, number: Int) -> Grams {
  if stash.weighings.get(number - 1) is some(weighing) { weighing.used } else { 0 }
}

spec fn stitches_at(stash: Stash, number: Int, section: Int) -> Int {
  weighing = stash.weighings.get(number - 1) else return 0
  weighing.stitches.get(section) else 0
}

spec fn unraveled_at(stash: Stash, number: Int) -> Int {
  if stash.weighings.get(number - 1) is some(weighing) { weighing.unraveling.total } else { 0 }
}

spec fn section_count(stash: Stash) -> Int {
  if stash.weighings.first() is some(first) { first.stitches.size } else { 0 }
}

// Whether no section had fewer stitches at this weighing than at the one before.
spec fn is_intact_at(stash: Stash, number: Int) -> Bool {
  every i in 0..section_count(stash) {
    stitches_at(stash, number - 1, i) <= stitches_at(stash, number, i)
  }
}

// Where learning starts.
spec fn first_number(stash: Stash) -> Int {
  first_use = stash.weighings.find_where(it => it.used >= 3) else stash.weighings.size
  if not stash.began_late { return first_use }
  max(first_use, min(stash.early_weighings + 1, stash.weighings.size))
}

spec fn is_between_weighings(span: Span, stash: Stash) -> Bool {
  span.grams == used_at(stash, span.to) - used_at(stash, span.from)
    and span.stitches.size == section_count(stash)
    and every i, count in span.stitches {
      count == stitches_at(stash, span.to, i) - stitches_at(stash, span.from, i)
    }
}

spec fn is_true_of(stretch: Span, stash: Stash) -> Bool {
  first_number(stash) <= stretch.from < stretch.to <= stash.weighings.size
    and is_between_weighings(stretch, stash)
    and 10 * (unraveled_at(stash, stretch.to) - unraveled_at(stash, stretch.from))
      <= stretch.stitches.sum()
    and every number in stretch.from + 1..=stretch.to { is_intact_at(stash, number) }
}

// Where the first `count` stretches end.
spec fn end_of(stretches: [Span], count: Int, stash: Stash) -> Int {
  if stretches.get(count - 1) is some(last) { last.to } else { first_number(stash) }
}

spec fn is_too_little(stash: Stash, from: Int, to: Int) -> Bool {
  used_at(stash, to) - used_at(stash, from) < 3 or every i in 0..section_count(stash) {
    stitches_at(stash, to, i) <= stitches_at(stash, from, i)
  }
}

// Whether a section had shrunk at the later weighing, or more was unraveled between the two than a
// tenth of the new stitches.
spec fn is_spoiled(stash: Stash, from: Int, to: Int) -> Bool {
  knitted = range_list(0, section_count(stash))
    .sum(i => stitches_at(stash, to, i) - stitches_at(stash, from, i))
  not is_intact_at(stash, to)
    or 10 * (unraveled_at(stash, to) - unraveled_at(stash, from)) > knitted
}

// Whether each weighing after `from`, up to `to`, was only waiting to be learned from with the
// next.
spec fn is_waiting(stash: Stash, from: Int, to: Int) -> Bool {
  every number in from + 1..=to {
    is_too_little(stash, from, number) and not is_spoiled(stash, from, number)
  }
}

// Whether all the knitting between two weighings was spoiled by unraveling, each piece of it before
// there was enough to learn from.
spec fn is_all_spoiled(stash: Stash, from: Int, to: Int) -> Bool {
  decreases max(to - from, 0)

  from == to or any start in from..to {
    is_all_spoiled(stash, from, start)
      and is_waiting(stash, start, to - 1)
      and is_spoiled(stash, start, to)
  }
}

// A weighing that shows too little yarn or no new stitches is passed over, and its grams go into
// the next stretch. One that follows more than a little unraveling starts afresh, since there's no
// telling how much of that yarn came back.
fn find_stretches(stash: Stash) -> List<Span> {
  require stash.weighings.all(it => it.stitches.size == stash.weighings[0].stitches.size)

  // Nothing is ever learned from negative use.
  claim every stretch in result {
    stretch.grams > 0 and stretch.stitches.all(count => count >= 0)
  }

  // A stretch has just the grams and stitches between its weighings, and spans no weighing at
  // which a section had shrunk. At most a tenth as many stitches were unraveled during it.
  claim every stretch in result { is_true_of(stretch, stash) }

  // Stretches don't overlap, so no gram or stitch goes into two.
  claim every later in 0..result.size {
    every earlier in 0..later { result[earlier].to <= result[later].from }
  }

  // From where learning starts, they leave out only what unraveling spoiled, and an end that's too
  // little to learn from.
  claim every i, stretch in result {
    is_all_spoiled(stash, end_of(result, i, stash), stretch.from)
  }

  claim any start in 0..=stash.weighings.size {
    is_all_spoiled(stash, end_of(result, result.size, stash), start)
      and is_waiting(stash, start, stash.weighings.size)
  }

  // Stitches that seem to have taken next to no yarn were knitted before their balls were added.
  var from: Size = stash.weighings.find_where(it => it.used >= least_grams) else return []
  if stash.began_late {
    from = max(from, min(stash.early_weighings + 1, stash.weighings.size))
  }

  var stretches = List<Span>()
  for at in from..stash.weighings.size {
    invariant first_number(stash) <= from <= at
    invariant every stretch in stretches { is_true_of(stretch, stash) and stretch.to <= from }
    invariant every number in from + 1..=at { is_intact_at(stash, number) }
    invariant every i in 0..section_count(stash) {
      stitches_at(stash, from, i) <= stitches_at(stash, at, i)
    }

    invariant every i, stretch in stretches {
      is_all_spoiled(stash, end_of(stretches, i, stash), stretch.from)
    }

    invariant is_all_spoiled(stash, end_of(stretches, stretches.size, stash), from)
    invariant is_waiting(stash, from, at)

    to = at + 1
    latest = span_between(stash, at, to)
    has_shrunk = latest.has_shrunk()
    span = if from == at { latest } else { span_between(stash, from, to) }
    if has_shrunk or span.unraveled * stitches_per_unraveled > span.stitches.sum() {
      from = to
    } else if span.grams >= least_grams and span.stitches.any(count => count > 0) {
      stretches.push(span)
      from = to
    }
  }

  stretches
}

// Whether the knitting that led up to a weighing has a pace to go by: no section had shrunk, and no
// more was unraveled than the new stitches.
spec fn has_fair_pace(stash: Stash, number: Int) -> Bool {
  knitted = range_list(0, section_count(stash))
    .sum(i => stitches_at(stash, number, i) - stitches_at(stash, number - 1, i))
  is_intact_at(stash, number)
    and knitted > 0
    and unraveled_at(stash, number) - unraveled_at(stash, number - 1) <= knitted
}

// The knitting that's in none of `stretches`, but still shows its knitter's pace. Too little yarn
// has no pace of its own, so it's taken with the knitting before it. If that's too little too, it's
// gone by only until there's more. So these may overlap.
fn find_unlearned(stash: Stash, stretches: [Span]) -> List<Span> {
  require stash.weighings.all(it => it.stitches.size == stash.weighings[0].stitches.size)
  claim every span in result { is_between_weighings(span, stash) }

  // No weighing that shows 3 g at a fair pace goes unheeded.
  claim every number in 1..=stash.weighings.size {
    if has_fair_pace(stash, number) and used_at(stash, number) - used_at(stash, number - 1) >= 3 {
      (any stretch in stretches { stretch.from < number <= stretch.to })
        or any span in result { span.from == number - 1 and span.to == number }
    }
  }

  var unlearned = List<Span>(), from: Size = 0
  for at in 0..stash.weighings.size {
    to = at + 1
    latest = span_between(stash, at, to)
    if latest.has_shrunk() or latest.unraveled > latest.stitches.sum() {
      from = to
    } else if not stretches.any(stretch => stretch.from < to <= stretch.to) {
      span = if latest.grams >= least_grams { latest } else { span_between(stash, from, to) }
      is_enough = span.grams >= least_grams or (span.grams > 0 and to == stash.weighings.size)
      if is_enough and span.stitches.sum() > 0 { unlearned.push(span) }
    }
  }

  unlearned
}

// The fewest stitches that have stood in a section from a weighing on.
spec fn fewest_from(stash: Stash, since: [Int], number: Int, section: Int) -> Int {
  decreases max(stash.weighings.size - number, 0)

  weighed = stitches_at(stash, number, section)
  next = stash.weighings.get(number) else return min(weighed, since.get(section) else weighed)
  between = next.unraveling.fewest.get(section) else weighed
  min(weighed, min(between, fewest_from(stash, since, number + 1, section)))
}

spec fn are_fewest(fewest: [Int], stash: Stash, since: [Int], number: Int) -> Bool {
  fewest.size >= section_count(stash)
    and every i in 0..section_count(stash) { fewest[i] == fewest_from(stash, since, number, i) }
}

// How many of a stretch's stitches have been unraveled since it was measured.
spec fn stitches_gone(stretch: Span, stash: Stash, since: [Int]) -> Int {
  range_list(0, stretch.stitches.size).sum(i => {
    kept = max(fewest_from(stash, since, stretch.to, i), stitches_at(stash, stretch.from, i))
    stitches_at(stash, stretch.to, i) - kept
  })
}

spec fn is_retired(stretch: Span, stash: Stash, since: [Int]) -> Bool {
  5 * stitches_gone(stretch, stash, since) > stretch.stitches.sum()
}

data Stretches { counting: List<Span>, retired: List<Span> }

fn divide_stretches(stash: Stash, stretches: [Span], since: [Int]) -> Stretches {
  proved require stretches == find_stretches(stash)
  claim result.retired == stretches.filter(it => is_retired(it, stash, since))
  claim result.counting == stretches.filter(it => not is_retired(it, stash, since))

  fewest = find_fewest(stash, since)
  var divided = Stretches { counting: [], retired: [] }
  for at, stretch in stretches {
    invariant divided.retired == stretches[..at].filter(it => is_retired(it, stash, since))
    invariant divided.counting == stretches[..at].filter(it => not is_retired(it, stash, since))

    (weighed, kept) = (stash.weighings[stretch.to - 1].stitches, fewest[stretch.to - 1])
    gone =
      List.filled_by(stretch.stitches.size, i => min(stretch.stitches[i], weighed[i] - kept[i]))
    prove gone.sum() == stitches_gone(stretch, stash, since)
    if gone.sum() * stitches_per_gone > stretch.stitches.sum() {
      divided.retired.push(stretch)
    } else {
      divided.counting.push(stretch)
    }
  }

  divided
}

// For each weighing, the fewest stitches that have stood in each section from then on.
fn find_fewest(stash: Stash, since: [Int]) -> List<List<Int>> {
  require stash.weighings.all(it => it.stitches.size == stash.weighings[0].stitches.size)
  claim result.size == stash.weighings.size
  claim every at, fewest in result { are_fewest(fewest, stash, since, at + 1) }

  var fewest = List.filled(stash.weighings.size, List<Int>()), later = copy since
  for at, weighing in reverse stash.weighings {
    invariant at == 0 or every i in 0..section_count(stash) {
      weighed = stitches_at(stash, at, i)
      min(weighed, later.get(i) else weighed) == fewest_from(stash, since, at, i)
    }

    fewest[at] = fewer_of(weighing.stitches, later)
    later = fewer_of(fewest[at], weighing.unraveling.fewest)
  }

  fewest
}
