// How far a knitter is in each section. Only the rows still standing are kept, and stitches are
// counted from them each time, so there's no running total that unraveling could spoil.
import server/store
import ./pattern { Garment, Run, Section }

// Sections may be knitted in any order. One that isn't in `rows` hasn't been begun.
pub type Progress { rows: Map<Text, Size> }
pub Progress is store.Row

pub type ProgressError = past_last_row | behind_progress | too_few_rows

pub fn Progress.new() -> Progress { Progress { rows: Map() } }

pub fn Progress.rows_in(self, section: Section) -> Size { @rows.get(section.name) else 0 }

// Records that `row` and all before it are finished. Going back takes `unravel`, so that a report
// that arrives late can't undo work.
pub fn Progress.reach(edit self, section: Section, row: Size) {
  claim succeeds == ((old self).rows_in(section) <= row <= section.rows.sum(run => run.repeat))
  claim if succeeds { @rows_in(section) == row } else { identical(self, old self) }
  claim every other: Section {
    other.name == section.name or @rows_in(other) == (old self).rows_in(other)
  }

  if row > section.row_count() { fail ProgressError.past_last_row }
  if row < @rows_in(section) { fail ProgressError.behind_progress }
  @rows[section.name] = row
}

// Takes back the last `count` rows of a section.
pub fn Progress.unravel(edit self, section: Section, count: Size) {
  claim succeeds == (count <= (old self).rows_in(section))
  claim if succeeds {
    @rows_in(section) == (old self).rows_in(section) - count
  } else {
    identical(self, old self)
  }

  claim every other: Section {
    other.name == section.name or @rows_in(other) == (old self).rows_in(other)
  }

  standing = @rows_in(section)
  if count > standing { fail ProgressError.too_few_rows }
  @rows[section.name] = standing - count
}

// The stitches of one color in a section's standing rows.
pub fn Progress.stitches_in(self, section: Section, color: Str) -> Int {
  claim result == row_by_row(section.rows, color, @rows_in(section))

  stitches_through(section.rows, color, @rows_in(section))
}

// The same for each of a garment's sections, in their order.
pub fn Progress.stitches_by_section(self, garment: Garment, color: Str) -> List<Int> {
  claim result.size == garment.sections.size
  claim every i, section in garment.sections {
    result[i] == row_by_row(section.rows, color, @rows_in(section))
  }

  garment.sections.map(section => @stitches_in(section, color))
}

// The stitches of one color in the rest of a section's rows.
pub fn Progress.stitches_left_in(self, section: Section, color: Str) -> Int {
  claim result == @stitches_not_standing(section, color)
  claim result >= 0

  proof all_rows(section.rows, color, @rows_in(section))
  proof all_rows(section.rows, color, section.rows.sum(run => run.repeat))
  section.stitches_of(color) - @stitches_in(section, color)
}

pub spec fn Progress.stitches_standing(self, section: Section, color: Str) -> Int {
  row_by_row(section.rows, color, @rows_in(section))
}

pub spec fn Progress.stitches_not_standing(self, section: Section, color: Str) -> Int {
  row_by_row(section.rows, color, section.rows.sum(run => run.repeat))
    - row_by_row(section.rows, color, @rows_in(section))
}

fn stitches_through(runs: [Run], color: Str, last_row: Size) -> Int {
  claim result == row_by_row(runs, color, last_row)

  var stitches = 0, rows_left: Size = last_row
  for at, run in runs {
    invariant stitches + row_by_row(runs[at..], color, rows_left)
      == row_by_row(runs, color, last_row)

    proof split_off_first_run(runs[at..], color, rows_left)
    rows = min(rows_left, run.repeat)
    stitches += rows * run.stitches_of(color)
    rows_left -= rows
  }

  stitches
}

// What progress means: the stitches of row 1, plus those of row 2, and so on to `last_row`.
spec fn row_by_row(runs: [Run], color: Str, last_row: Int) -> Int {
  claim if runs.is_empty() { result == 0 }

  if last_row <= 0 { return 0 }
  row_by_row(runs, color, last_row - 1) + stitches_in_row(runs, color, last_row)
}

spec fn stitches_in_row(runs: [Run], color: Str, row: Int) -> Int {
  first = runs.first() else return 0
  if row <= first.repeat { return first.stitches.get(color) else 0 }
  stitches_in_row(runs[1..], color, row - first.repeat)
}

proof fn split_off_first_run(runs: [Run], color: Str, last_row: Int) {
  require runs.size > 0, last_row >= 0
  claim row_by_row(runs, color, last_row)
    == min(last_row, runs[0].repeat) * runs[0].stitches_of(color)
      + row_by_row(runs[1..], color, max(last_row - runs[0].repeat, 0))

  if last_row > 0 { split_off_first_run(runs, color, last_row - 1) }
}

// Some of the rows have no more stitches than the whole section, and all of them have just those.
proof fn all_rows(runs: [Run], color: Str, last_row: Int) {
  require last_row >= 0
  claim 0
    <= row_by_row(runs, color, last_row)
    <= runs.sum(run => run.repeat * run.stitches_of(color))
  claim if last_row >= runs.sum(run => run.repeat) {
    row_by_row(runs, color, last_row) == runs.sum(run => run.repeat * run.stitches_of(color))
  }

  if runs.size > 0 {
    split_off_first_run(runs, color, last_row)
    all_rows(runs[1..], color, max(last_row - runs[0].repeat, 0))
  }
}
