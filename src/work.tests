import ./grams { Grams }
import ./project { cast_on }
import ./samples { sweater }

test "colorwork is where colors share a row" {
  parts = Parts(sweater())
  expect parts.list.map(part => parts.is_colorwork(part)) == [false, false, true, true]
}

test "a weighing measures the rows that it covers" {
  pattern = sweater()
  var project = cast_on("kuura", pattern, "M") else panic("that's one of its sizes")
  project.change_stash("grey", grey => {
    grey.add_ball("a", 50, has_begun: false)
    grey.weigh(Map.of_pairs([("a", 14)]), [0, 0, 3_000])
    grey.weigh(Map.of_pairs([("a", 4)]), [0, 0, 4_000])
  })

  measurements = Parts(pattern).measure(project, project.garment_in(pattern))
  expect measurements.map(it => it.work[0].strand_extra.exp().to_fixed(2)) == ["1.04", "0.87"]
}

test "a weighing measures the parts of its own color" {
  pattern = sweater()
  var project = cast_on("kuura", pattern, "L") else panic("that's one of its sizes")
  project.change_stash("white", white => {
    white.add_ball("a", 50, has_begun: false)
    white.weigh(Map.of_pairs([("a", 37.5)]), [0, 0, 600])
  })

  expect Parts(pattern).measure(project, project.garment_in(pattern))
    == [Measurement { work: [Share { part: 3, stitches: 600 }], grams: 12.5 }]
}

type Rows = Size where it <= 40
type Step = knit(Rows) | unravel(Rows, Bool) | weigh | undo

// A row of the body takes 2.2 g. The Bool is whether its yarn is wound back onto the ball.
test "whatever is unraveled, no measurement is over a tenth heavier than its stitches" (
  steps: List<Step>,
) {
  pattern = sweater()
  (garment, body) = (pattern.sizes[0], pattern.sizes[0].sections[1])
  var project = cast_on("kuura", pattern, "M") else panic("that's one of its sizes")
  project.change_stash("grey", grey => grey.add_ball("a", 10_000, has_begun: false))
  var rows_taken = 0
  for step in steps {
    standing = project.progress.rows_in(body)
    match step {
      :knit(rows) => {
        project.reach(garment, body, min(standing + rows, 100))
        rows_taken += min(rows, 100 - standing)
      }
      :unravel(rows, is_wound_back) => {
        project.unravel(garment, body, min(rows, standing))
        if is_wound_back { rows_taken -= min(rows, standing) }
      }
      :weigh => project.change_stash("grey", grey => {
        on_scale = Grams.units(1_000_000 - 220 * rows_taken)
        grey.weigh(Map.of_pairs([("a", on_scale)]), [0, 220 * standing, 0])
      })
      :undo => project.change_stash("grey", grey => grey.undo_weighing() catch :no_weighing {})
    }
  }

  for measurement in Parts(pattern).measure(project, garment) {
    expect 0.999 < measurement.grams / (0.01 * F64(measurement.work[0].stitches)) < 1.101
  }
}

test "unraveling a row or two doesn't stop a weighing from being learned from" {
  pattern = sweater()
  (garment, body) = (pattern.sizes[0], pattern.sizes[0].sections[1])
  var project = cast_on("kuura", pattern, "M") else panic("that's one of its sizes")
  project.change_stash("grey", grey => grey.add_ball("a", 100, has_begun: false))
  project.reach(garment, body, 22)
  project.unravel(garment, body, 2)
  project.change_stash("grey", grey => grey.weigh(Map.of_pairs([("a", 56)]), [0, 4_400, 0]))
  expect Parts(pattern).measure(project, garment).map(it => it.grams) == [44.0]
}
