// These tests break each rule in `State.rules` on purpose. The routes never do, so nothing else
// would notice if a rule were weakened or removed.
import ./project { cast_on }
import ./samples { sweater }

fn publish(edit state: State, designer: Str, id: Str) {
  state.patterns.put(id, Published { designer, pattern: sweater() })
}

fn project_of(knitter: Str) -> Private<Project> {
  Private(knitter, cast_on("halla", sweater(), "M") else panic("that's one of its sizes"))
}

// Aino has published "kuura" and "halla", and Liisa is knitting "halla".
fn first_state() -> State {
  var state = State {}
  publish(edit state, "aino", "kuura")
  publish(edit state, "aino", "halla")
  state.projects.put(("liisa", "first"), project_of("liisa"))
  state
}

fn is_allowed(user_id: Str, make_edit: fn(edit State)) -> Bool {
  before = first_state()
  var after = copy before, tx = saved_state.fake_tx(user_id, Moment.epoch())
  make_edit(edit after)
  saved_state.run_rules(before, after, edit tx)
  tx.broken_rule is none
}

test "a member can publish and withdraw only their own patterns" {
  expect is_allowed("aino", state => state.patterns.remove("kuura"))
  expect not is_allowed("eero", state => state.patterns.remove("kuura"))
  expect not is_allowed("eero", state => publish(edit state, "aino", "new"))
}

test "a published pattern never changes" {
  expect not is_allowed("aino", state => {
    _ = state.patterns.update("kuura", row => row.pattern.sizes[0].sections[0].rows[0].repeat = 1)
  })
}

test "a member has at most 100 patterns" {
  expect is_allowed("eero", state => for i in 0..100 { publish(edit state, "eero", "{i}") })
  expect not is_allowed("eero", state => for i in 0..101 { publish(edit state, "eero", "{i}") })
}

test "a member can change only their own projects" {
  expect is_allowed("liisa", state => state.projects.remove(("liisa", "first")))
  expect not is_allowed("aino", state => state.projects.remove(("liisa", "first")))
  expect not is_allowed("aino", state => state.projects.put(("liisa", "new"), project_of("aino")))
  expect not is_allowed("aino", state => state.projects.put(("aino", "new"), project_of("liisa")))
}

test "a pattern stays while it has projects" {
  expect not is_allowed("aino", state => state.patterns.remove("halla"))
}

test "a member has at most 200 projects" {
  (count, stored) = (each(200, 201), project_of("eero"))
  allowed = is_allowed("eero", state => {
    for i in 0..count { state.projects.put(("eero", "{i}"), stored) }
  })

  expect allowed == (count == 200)
}

test "a removed member's rows are deleted, apart from patterns that others are knitting" {
  var state = first_state(), tx = saved_state.fake_tx("aino", Moment.epoch())
  publish(edit state, "eero", "routa")
  state.projects.put(("aino", "own"), project_of("aino"))
  state.remove_member(edit tx, "aino")
  expect state.patterns.all().keys() == ["halla", "routa"]
  expect state.projects.size() == 1 and state.projects.has(("liisa", "first"))
}
