import ./project { cast_on }
import ./samples { sweater }

test "colorwork is where colors share a row" {
  parts = Parts(sweater())
  expect parts.list.map(part => parts.is_colorwork(part)) == [false, false, true, true]
}

test "a weighing measures the rows that it covers" {
  pattern = sweater()
  var project = cast_on("kuura", pattern, "M") else panic("that's one of its sizes")
  project.change_stash("grey", grey => {
    grey.add_ball("a", 50, has_begun: false)
    grey.weigh(Map.of_pairs([("a", 14)]), [0, 0, 3_000])
    grey.weigh(Map.of_pairs([("a", 4)]), [0, 0, 4_000])
  })

  measurements = Parts(pattern).measure(project, project.garment_in(pattern))
  expect measurements.map(it => it.work[0].strand_extra.exp().to_fixed(2)) == ["1.04", "0.87"]
}

test "a weighing measures the parts of its own color" {
  pattern = sweater()
  var project = cast_on("kuura", pattern, "L") else panic("that's one of its sizes")
  project.change_stash("white", white => {
    white.add_ball("a", 50, has_begun: false)
    white.weigh(Map.of_pairs([("a", 37.5)]), [0, 0, 600])
  })

  expect Parts(pattern).measure(project, project.garment_in(pattern))
    == [Measurement { work: [Share { part: 3, stitches: 600 }], grams: 12.5 }]
}
