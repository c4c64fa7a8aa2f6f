// Which stitches a color's yarn has to cover. The yarn is known as of its latest weighing, so they
// count from there too.
import ./label { Label }
import ./pattern { Garment, Part }
import ./progress { Progress }
import ./stash { Stash }
import ./work { Parts, Share, Work }

// `stitches` are still to knit. The other two are the work that the yarn has to do for, if what has
// been unraveled since the weighing is knitted again, and if it's lost.
pub data Remaining { stitches: Int, if_reused: Work, if_lost: Work }

pub fn Remaining.new(
  parts: Parts,
  garment: Garment,
  progress: Progress,
  color: Str,
  stash: Stash,
) -> Remaining {
  claim result.stitches == garment.sections.sum(it => progress.stitches_not_standing(it, color))
  spec sections = find_sections_left(garment, progress, color, stash)
  claim identical(result.if_lost, work_if_lost(parts, garment, color, stash.label, sections))

  left = find_sections_left(garment, progress, color, stash)
  Remaining {
    stitches: left.sum(section => section.now),
    if_reused: work_if_reused(parts, garment, color, stash.label, left),
    if_lost: work_if_lost(parts, garment, color, stash.label, left),
  }
}

// A section's stitches of one color that are still to knit, and that were at its latest weighing.
// `unraveled` have been taken back since then, and their yarn isn't relied on. They end at
// `furthest`.
data SectionLeft { now: Int, when_weighed: Int, unraveled: Int, furthest: Int }

fn find_sections_left(
  garment: Garment,
  progress: Progress,
  color: Str,
  stash: Stash,
) -> List<SectionLeft> {
  claim result.size == garment.sections.size
  claim every i, section in garment.sections {
    weighed = stash.weighings.last()?.stitches.get(i) else 0
    result[i].now == progress.stitches_not_standing(section, color)
      and result[i].when_weighed + weighed
        == section.rows.sum(run => run.repeat * run.stitches_of(color))
  }

  claim result.sum(it => it.now)
    == garment.sections.sum(it => progress.stitches_not_standing(it, color))

  // Together they cover all that's left, and all that has been knitted from the weighed yarn.
  claim every i, left in result {
    weighed = stash.weighings.last()?.stitches.get(i) else 0
    knitted = max((stash.unraveling.furthest.get(i) else 0) - weighed, 0)
    left.unraveled >= 0 and left.when_weighed + left.unraveled >= left.now + knitted
  }

  // If unraveled yarn may have been added as a new ball, knitting it again doesn't make up for it.
  claim if stash.may_count_yarn_twice() {
    every i, left in result {
      left.unraveled >= (stash.unraveled_since_weighing().get(i) else 0)
    }
  }

  doubtful = if stash.may_count_yarn_twice() { stash.unraveled_since_weighing() } else { [] }
  List.filled_by(garment.sections.size, i => {
    section = garment.sections[i]
    (total, now) = (section.stitches_of(color), progress.stitches_left_in(section, color))
    weighed = if stash.weighings.last() is some(latest) { latest.stitches[i] } else { 0 }
    furthest = max(weighed, stash.unraveling.furthest.get(i) else 0)
    unraveled = max(max(furthest - (total - now), 0), doubtful.get(i) else 0)
    SectionLeft { now, when_weighed: total - weighed, unraveled, furthest }
  })
}

// What was weighed has to cover all that was then left to knit, including what has been knitted
// since.
fn work_if_reused(
  parts: Parts,
  garment: Garment,
  color: Str,
  label: Label?,
  left: [SectionLeft],
) -> Work {
  parts.work(garment, color, label, left.map(it => it.when_weighed))
}

// If no yarn comes back from rows that have been unraveled since, it has to cover those too.
fn work_if_lost(
  parts: Parts,
  garment: Garment,
  color: Str,
  label: Label?,
  left: [SectionLeft],
) -> Work {
  claim result.sum(share => share.stitches)
    == range_list(0, garment.sections.size).sum(i => left[i].when_weighed + left[i].unraveled)
  claim every i, section in garment.sections {
    part = Part { section: section.name, color }
    has_share(result, parts, part, left[i].when_weighed)
      and has_share(result, parts, part, left[i].unraveled)
  }

  claim every share in result {
    identical(share.grams_per_meter, parts.grams_per_meter(label))
  }

  unraveled =
    parts.work(garment, color, label, left.map(it => it.unraveled), left.map(it => it.furthest))
  work_if_reused(parts, garment, color, label, left) + unraveled
}

spec fn has_share(work: [Share], parts: Parts, part: Part, stitches: Int) -> Bool {
  stitches == 0 or any share in work {
    share.stitches == stitches and parts.list.get(share.part) == part
  }
}
