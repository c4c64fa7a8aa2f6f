import ./stash { BallGrams }

// Each weighing is of a 100 g ball, with the stitches that stand in two sections.
fn stretches_of(weighings: [(BallGrams, Int, Int)], has_begun: Bool = false) -> Text {
  var stash = Stash()
  stash.add_ball("a", 100, has_begun)
  for (grams, hem, body) in weighings { stash.weigh(Map.of_pairs([("a", grams)]), [hem, body]) }

  find_stretches(stash).map(stretch => "{stretch.grams} for {stretch.stitches}").join("; ")
}

test "a stretch runs from one weighing to the next, across sections" {
  expect stretches_of([]) == ""
  expect stretches_of([(90, 900, 0), (70, 1000, 2000)])
    == "10.00 for [900, 0]; 20.00 for [100, 2000]"
}

test "too little yarn, or yarn without stitches, joins the next stretch" {
  expect stretches_of([(100, 0, 0), (90, 900, 0), (88, 1100, 0), (87, 1200, 0)])
    == "10.00 for [900, 0]; 3.00 for [300, 0]"
  expect stretches_of([(90, 0, 0), (80, 2000, 0)]) == "20.00 for [2000, 0]"
}

test "nothing is learned across unraveling, whether or not the yarn came back" {
  after: BallGrams = each(90, 95)
  expect stretches_of([(90, 1000, 0), (after, 400, 100), (after - 6, 1000, 100)])
    == "10.00 for [1000, 0]; 6.00 for [600, 0]"
}

test "nothing is learned across unraveling that stops short of where the stretch began" {
  expect stretches_of([(90, 1000, 0), (88, 1200, 0), (89, 1100, 0), (72, 2800, 0)])
    == "10.00 for [1000, 0]; 17.00 for [1700, 0]"
}

test "stitches from before the first ball was added don't pass for nearly weightless" {
  expect stretches_of([(95, 9000, 0), (85, 10_000, 0)], has_begun: true) == "10.00 for [1000, 0]"
}
