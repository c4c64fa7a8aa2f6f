// What's remembered of one color's unraveling, since the standing rows show no trace of it once
// they're knitted again. A stash keeps this record up to date, and each weighing has a copy of it
// as it then was.
import ./by_section { fewer_of, further_of }

// The first two fields count up from casting on, so two copies show how much was unraveled between
// them. The other two show which stitches those were. They start afresh at each weighing, and are
// empty until there's something to note.
pub data Unraveling {
  // Every stitch that has been unraveled. Too many between two weighings spoil them for learning.
  total: Int = 0,
  // Where they were, for when their yarn may have been added as a new ball. This leaves out those
  // that an earlier build was told of.
  by_section: List<Int> = [],
  // The most stitches that stood in each section as rows were unraveled. They took yarn, which may
  // not have come back.
  furthest: List<Int> = [],
  // The fewest that stood in each section as weighed rows were knitted again. They show how much
  // has gone from each stretch.
  fewest: List<Int> = [],
}

// `before` and `after` are each section's standing stitches.
pub fn Unraveling.note(edit self, before: [Int], after: [Int]) {
  @total += before.sum() - after.sum()
  @by_section = List.filled_by(before.size, i => (@by_section.get(i) else 0) + before[i] - after[i])
  @furthest = further_of(@furthest, before)
}

pub fn Unraveling.note_knitting_again(edit self, standing: [Int]) {
  @fewest = fewer_of(@fewest, standing)
}

pub fn Unraveling.start_afresh(edit self) {
  @furthest = []
  @fewest = []
}

// Takes in the copy from a weighing that has been undone, so that nothing is forgotten with it.
pub fn Unraveling.merge(edit self, undone: Unraveling) {
  @furthest = further_of(@furthest, undone.furthest)
  @fewest = fewer_of(@fewest, undone.fewest)
}

// The stitches that have been unraveled in each section since the weighing that has this copy.
pub fn Unraveling.since(self, latest: Unraveling, section_count: Size) -> List<Int> {
  var counts = List.filled_by(section_count, i => {
    (@by_section.get(i) else 0) - (latest.by_section.get(i) else 0)
  })

  @place_the_rest(edit counts, total: @total - latest.total)
  counts
}

// Earlier builds kept only the total. What `counts` lacks of that goes to the section that's known
// to have lost most.
fn Unraveling.place_the_rest(self, edit counts: [Int], total: Int) {
  losses = List.filled_by(@furthest.size, i => {
    (max(@furthest[i] - (@fewest.get(i) else 0), 0), @furthest[i])
  })

  unplaced = total - counts.sum()
  if losses.find_max_by(it => it) is some(section) { counts[section] += unplaced }
}
