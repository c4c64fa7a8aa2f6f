import ./project { cast_on }
import ./samples { sweater }

test "colorwork is where colors share a row" {
  parts = Parts(sweater())
  expect parts.list.map(part => parts.is_colorwork(part)) == [false, false, true, true]
}

test "a weighing measures the parts of its own color" {
  pattern = sweater()
  var project = cast_on("kuura", pattern, "L") else panic("that's one of its sizes")
  project.change_stash("white", white => {
    white.add_ball("a", 50, has_begun: false)
    white.weigh(Map.of_pairs([("a", 37.5)]), [0, 0, 600])
  })

  expect Parts(pattern).measure(project, project.garment_in(pattern))
    == [Measurement { work: [Share { part: 3, stitches: 600 }], grams: 12.5 }]
}
