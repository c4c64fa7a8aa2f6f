// These tests break each rule in `State.rules` on purpose. The routes never do, so nothing else
// would notice if a rule were weakened or removed.
import ./samples { sweater }

fn publish(edit state: State, designer: Str, id: Str) {
  state.patterns.put(id, Published { designer, pattern: sweater() })
}

// Aino has published "kuura".
fn first_state() -> State {
  var state = State {}
  publish(edit state, "aino", "kuura")
  state
}

fn is_allowed(user_id: Str, make_edit: fn(edit State)) -> Bool {
  before = first_state()
  var after = copy before, tx = saved_state.fake_tx(user_id, Moment.epoch())
  make_edit(edit after)
  saved_state.run_rules(before, after, edit tx)
  tx.broken_rule is none
}

test "a member can publish and withdraw only their own patterns" {
  expect is_allowed("aino", state => state.patterns.remove("kuura"))
  expect not is_allowed("eero", state => state.patterns.remove("kuura"))
  expect not is_allowed("eero", state => publish(edit state, "aino", "new"))
}

test "a published pattern never changes" {
  expect not is_allowed("aino", state => {
    _ = state.patterns.update("kuura", row => row.pattern.sizes[0].sections[0].rows[0].repeat = 1)
  })
}

test "a member has at most 100 patterns" {
  expect is_allowed("eero", state => for i in 0..100 { publish(edit state, "eero", "{i}") })
  expect not is_allowed("eero", state => for i in 0..101 { publish(edit state, "eero", "{i}") })
}

test "a removed member's rows are deleted, and nobody else's are" {
  var state = first_state(), tx = saved_state.fake_tx("aino", Moment.epoch())
  publish(edit state, "eero", "routa")
  state.remove_member(edit tx, "aino")
  expect state.patterns.all().keys() == ["routa"]
}
