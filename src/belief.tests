const only_first = [Term { index: 0, weight: 1.0 }]
const both = [Term { index: 0, weight: 1.0 }, Term { index: 1, weight: 1.0 }]

fn two_unknowns() -> Belief {
  Belief(2, (i, j) => if i == j { 1.0 } else { 0.0 })
}

test "a reading of a sum is shared among its terms" {
  var belief = two_unknowns()
  belief.observe(both, 2.0, 2.0)
  expect belief.means == [0.5, 0.5]
  expect belief.variance_of(both) == 1.0 and belief.variance_of(only_first) == 0.75
}

test "a wild reading barely counts" {
  var belief = two_unknowns()
  belief.observe(only_first, 100.0, 0.01)
  expect 0.0 < belief.means[0] < 0.1 and belief.variance_of(only_first) > 0.99
}

test "renewing one unknown keeps what was learned about the other" {
  var belief = two_unknowns()
  belief.observe(both, 2.0, 2.0)
  belief.renew_from(1, two_unknowns())
  expect belief.means == [0.5, 0.0] and belief.variance_of(both) == 1.75
}

test "restoring one unknown keeps what was learned about the other" {
  var belief = two_unknowns()
  belief.observe(both, 2.0, 2.0)
  belief.restore([1], two_unknowns())
  expect belief.means == [0.5, 0.0]
  expect belief.variance_of(only_first) == 0.75 and belief.variance_of(both) == 1.25
}
