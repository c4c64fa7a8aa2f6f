// Tests of the whole server. Those that take `set_up_customer` find each route by themselves.
import server/access_test { Customer }
import server/request_search
import server/scenarios { Reply, anonymous }
import server/two_worlds
import ./grams { Grams }
import ./scenes {
  Knitter, log_in, new_knitter, publish_labeled_sweater, publish_sweater, sign_up, start_project,
  with_server,
}

fn set_up_customer(name: Str) -> Customer {
  (owner, spare) = (sign_up(name), log_in(name))
  knitter = start_project(owner, publish_sweater(owner))
  _ = knitter.reach("hem", 20)
  _ = knitter.unravel("hem", 1)
  _ = knitter.add_ball("grey", name, 100)
  _ = knitter.weigh("grey", [(name, 60)])
  _ = knitter.add_ball("grey", "spare", 50)
  _ = knitter.weigh("grey", [(name, 6), ("spare", 50)])
  _ = knitter.undo_weighing()
  _ = knitter.add_ball("white", name, 50)
  _ = owner.delete("{knitter.path}/balls?color=white&name={name}")

  substituting = start_project(owner, publish_labeled_sweater(owner))
  _ = substituting.set_label("grey", 50, 70)
  _ = substituting.set_unopened("grey", 5)
  _ = substituting.open_ball("grey", name, 52)
  _ = substituting.correct_ball("grey", name, 51)
  Customer { people: [owner], leavers: [(spare, spare.new_request("POST", "/logout", ""))] }
}

test "each route keeps members apart" with scenarios {
  set_time_limit(5m)
  access_test.run(with_server, set_up_customer, [
    :shared("GET /patterns/*"),
    :shared_input("POST /projects", "pattern_id"),
  ])
}

// This sends thousands of generated requests, and fails if one breaks a rule in state.stet, causes
// a panic or gets a 500.
test "no sequence of requests breaks a rule" (seed: request_search.Seed) with scenarios {
  set_time_limit(120s)
  request_search.run(with_server, seed, set_up_customer)
}

// This runs in two worlds, and Aino unravels in only one. Then Eero and a guest try every route,
// and the test fails if they're sent anything different.
test "nobody else can tell that Aino has unraveled" with scenarios {
  two_worlds.run(with_server, worlds => {
    (aino, eero) = (new_knitter("aino"), set_up_customer("eero").people[0])
    _ = aino.reach("hem", 10)
    _ = worlds.secretly(
      owner: aino.client,
      outsiders: [eero, anonymous()],
      () => aino.unravel("hem", 5),
    )

    _ = eero.delete("/patterns/{publish_sweater(eero)}")
  })
}

// Aino and Eero are knitting the same pattern, so his forecast does learn from her weighings.
fn knit_together() -> (Knitter, Knitter) {
  (aino, eero) = (sign_up("aino"), set_up_customer("eero").people[0])
  pattern_id = publish_sweater(aino)
  hers = start_project(aino, pattern_id)
  _ = hers.add_ball("grey", "first", 30)
  (hers, start_project(eero, pattern_id))
}

// Knits the hem from 40 g, which empties the first ball, and then goes on without weighing.
fn knit_hem(knitter: Knitter, ball: Str, grams: Grams, body_rows: Int) -> Reply {
  _ = knitter.add_ball("grey", ball, grams)
  _ = knitter.reach("hem", 20)
  expect knitter.weigh("grey", [("first", 0), (ball, grams - 10)]).status() == 200
  knitter.reach("body", body_rows)
}

// She uses the same yarn in both worlds, but has plenty left, and unravels, in only one.
test "nobody else can tell what Aino's balls are called, or how much yarn she has left"
    with scenarios {
  set_time_limit(120s)
  two_worlds.run(with_server, worlds => {
    (aino, eero) = knit_together()
    _ = worlds.secretly_either(
      owner: aino.client,
      outsiders: [eero.client, anonymous()],
      () => {
        _ = aino.add_ball("white", "handspun", 80)
        _ = aino.weigh("white", [("handspun", 80)])
        _ = aino.add_ball("white", "mohair", 25)
        _ = aino.correct_ball("white", "mohair", 24)
        _ = knit_hem(aino, "silk", 900, body_rows: 60)
        _ = aino.unravel("hem", 15)
        _ = aino.reach("hem", 10)
        aino.unravel("body", 30)
      },
      () => knit_hem(aino, "leftovers", 10, body_rows: 0),
    )

    // A refusal could give a name away too. Eero removes each ball again, or both worlds would
    // have one of that name.
    for ball in ["silk", "leftovers", "handspun"] {
      for knitter in [eero, Knitter { ..aino, client: eero.client }] {
        _ = knitter.weigh("grey", [(ball, 500)])
        _ = knitter.correct_ball("grey", ball, 0)
        _ = knitter.add_ball("grey", ball, 100)
        _ = knitter.client.delete("{knitter.path}/balls?color=grey&name={ball}")
      }
    }

    expect not eero.forecast().contains("unknown")
  })
}

// Her yarn has the same grams per meter in both worlds, since the pool does learn by that.
test "nobody else can tell what Aino's labels say, or how many balls she has" with scenarios {
  two_worlds.run(with_server, worlds => {
    (designer, other) = (sign_up("aino"), set_up_customer("eero").people[0])
    pattern_id = publish_labeled_sweater(designer)
    (aino, eero) = (start_project(designer, pattern_id), start_project(other, pattern_id))
    _ = aino.add_ball("grey", "first", 30)
    _ = knit_hem(aino, "second", 50, body_rows: 0)
    _ = worlds.secretly_either(
      owner: aino.client,
      outsiders: [eero.client, anonymous()],
      () => {
        _ = aino.set_label("grey", 100, 140)
        _ = aino.set_label("white", 25, 210)
        _ = aino.set_unopened("grey", 17)
        aino.open_ball("grey", "third", 103)
      },
      () => aino.set_label("grey", 50, 70),
    )

    expect not eero.forecast().contains("unknown")
  })
}
