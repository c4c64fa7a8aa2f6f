import ./samples { sweater }

test "rows that are unraveled and knitted again count once" {
  garment = sweater().sizes[0]
  yoke = garment.sections[2]
  var progress = Progress()
  progress.reach(yoke, 22)
  expect progress.stitches_by_section(garment, "grey") == [0, 0, 3_200]

  progress.unravel(yoke, 5)
  expect progress.stitches_in(yoke, "grey") == 2_550
    and progress.stitches_in(yoke, "white") == 1_700

  progress.reach(yoke, 22)
  expect progress.stitches_in(yoke, "grey") == 3_200
    and progress.stitches_in(yoke, "white") == 2_000
}

type Rows = Size where it <= 35
type Step = reach(Rows) | unravel(Rows)

test "progress agrees with a stack of knitted rows" (steps: List<Step>) {
  yoke = sweater().sizes[0].sections[2]
  var progress = Progress(), knitted = List<Int>()
  for step in steps {
    match step {
      :reach(row) if row > 30 => expect progress.reach(yoke, row) fails :past_last_row
      :reach(row) if row < knitted.size => expect progress.reach(yoke, row) fails :behind_progress
      :reach(row) => {
        progress.reach(yoke, row)
        while knitted.size < row {
          knitted.push(if knitted.size < 20 { 150 } else { 100 })
        }
      }
      :unravel(count) if count > knitted.size =>
        expect progress.unravel(yoke, count) fails :too_few_rows
      :unravel(count) => {
        progress.unravel(yoke, count)
        knitted.truncate(knitted.size - count)
      }
    }

    expect progress.stitches_in(yoke, "grey") == knitted.sum()
  }
}
