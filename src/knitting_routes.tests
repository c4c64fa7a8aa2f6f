import tasks
import server/scenarios { Reply, wait }
import ./grams { Grams }
import ./scenes { Knitter, alone, new_knitter, post_project, refusal, with_server }

test "progress follows the rows reached and unraveled" with scenarios {
  with_server(() => {
    aino = new_knitter("aino")
    expect aino.reach("yoke", 21).int_at("stitches") == 5_100
    expect aino.reach("hem", 20).int_at("stitches") == 9_100
    expect aino.unravel("yoke", 3).int_at("stitches") == 8_500
    expect aino.reach("yoke", 21).int_at("stitches") == 9_100
    expect aino.reach("yoke", 21).int_at("sections.2.rows") == 21

    expect refusal(aino.reach("yoke", 31)) == "409 past_last_row"
    expect refusal(aino.reach("yoke", 20)) == "409 behind_progress"
    expect refusal(aino.unravel("yoke", 22)) == "409 too_few_rows"
    expect refusal(aino.reach("hood", 1)) == "400 unknown_section"
    expect aino.project().int_at("stitches") == 9_100
  })
}

test "reports that arrive together all count, and no row is unraveled twice" with scenarios {
  with_server(() => {
    aino = new_knitter("aino")
    _ = aino.reach("hem", 10)
    statuses = simulate(only: [], () => tasks.map_index(3, i => {
      if i == 0 { aino.reach("body", 1).status() } else { aino.unravel("hem", 7).status() }
    }))

    expect statuses.sorted() == [200, 200, 409]
    expect aino.project().int_at("stitches") == 3 * 200 + 220
  })
}

// This runs many times, each with a crash, a power loss, a full disk or a failed sync.
test "whatever fails, an acknowledged report is kept and a retry doesn't count twice"
    with scenarios {
  with_server(() => {
    var aino = new_knitter("aino")
    _ = aino.reach("hem", 10)
    aino.client = aino.client.with_header("idempotency-key", "once")
    reply = simulate(() => aino.unravel("hem", 3))
    if reply.end is :status(200) { expect aino.project().int_at("sections.0.rows") == 7 }

    expect aino.unravel("hem", 3).status() == 200
    expect aino.project().int_at("sections.0.rows") == 7
  })
}

test "whatever fails, a weighing that's retried or an undo that's retried counts once"
    with scenarios {
  is_undo = each(false, true)
  with_server(() => {
    aino = new_knitter("aino")
    _ = aino.add_ball("grey", "a", 50)
    for grams in [Grams(40), 30] { _ = aino.weigh("grey", [("a", grams)]) }

    retrying = Knitter { ..aino, client: aino.client.with_header("idempotency-key", "once") }
    due = if is_undo { "40.00" } else { "20.00" }
    reply = simulate(() => weigh_or_undo(retrying, is_undo))
    if reply.end is :status(200) { expect aino.project().json_at("yarn.0.left_grams") == due }

    expect weigh_or_undo(retrying, is_undo).json_at("yarn.0.left_grams") == due
    earlier = if is_undo { "50.00" } else { "30.00" }
    expect weigh_or_undo(aino, is_undo: true).json_at("yarn.0.left_grams") == earlier
  })
}

// README.md gives this limit.
test "an idempotency key is remembered for a day" with scenarios {
  with_server(() => {
    var aino = new_knitter("aino")
    _ = aino.reach("hem", 10)
    aino.client = aino.client.with_header("idempotency-key", "once")
    _ = aino.unravel("hem", 3)
    wait(23h + 59m)
    expect aino.unravel("hem", 3).int_at("sections.0.rows") == 7
    wait(2h)
    expect aino.unravel("hem", 3).int_at("sections.0.rows") == 4
  })
}

fn weigh_or_undo(knitter: Knitter, is_undo: Bool) -> Reply {
  if is_undo { knitter.undo_weighing() } else { knitter.weigh("grey", [("a", 20)]) }
}

test "a ball that's added during a weighing is neither lost nor taken for negative use"
    with scenarios {
  with_server(() => {
    aino = new_knitter("aino")
    _ = aino.add_ball("grey", "a", 50)
    (weighed, added) = simulate(only: [], () => {
      tasks.all(() => aino.weigh("grey", [("a", 10)]), () => aino.add_ball("grey", "b", 50))
    })

    shown = aino.project()
    totals = "{shown.json_at("yarn.0.used_grams")} + {shown.json_at("yarn.0.left_grams")}"
    expect added.status() == 200
    if weighed.status() == 200 {
      expect totals == "40.00 + 60.00"
    } else {
      expect refusal(weighed) == "409 missing_ball" and totals == "0.00 + 100.00"
    }
  })
}

test "starting a new ball never looks like negative use" with scenarios {
  with_server(() => {
    aino = new_knitter("aino")
    _ = aino.add_ball("grey", "first", 50)
    _ = aino.reach("hem", 20)
    expect aino.weigh("grey", [("first", 9.5)]).json_at("yarn.0.used_grams") == "40.50"

    _ = aino.reach("body", 10)
    expect refusal(aino.weigh("grey", [("first", 38)])) == "409 heavier_than_before"
    expect aino.add_ball("grey", "second", 50).json_at("yarn.0.used_grams") == "40.50"
    expect refusal(aino.weigh("grey", [("second", 38)])) == "409 missing_ball"
    expect aino.weigh("grey", [("first", 0), ("second", 38)]).json_at("yarn.0")
      == `{"color":"grey","used_grams":62.00,"left_grams":38.00,`
        + `"balls":{"first":0.00,"second":38.00},"unopened":0,"label":null}`

    _ = aino.unravel("body", 5)
    expect aino.weigh("grey", [("second", 49)]).json_at("yarn.0.used_grams") == "51.00"
  })
}

test "mistakes about yarn are refused, or can be undone" with scenarios {
  with_server(() => {
    aino = new_knitter("aino")
    expect refusal(aino.add_ball("red", "first", 50)) == "400 unknown_color"
    expect aino.add_ball("grey", "first", -1).status() == 400

    _ = aino.add_ball("grey", "kerä", 500)
    _ = aino.weigh("grey", [("kerä", 40)])
    ball_path = "{aino.path}/balls?color=grey&name=ker%C3%A4"
    expect refusal(aino.client.delete(ball_path)) == "409 ball_in_use"
    expect aino.undo_weighing().status() == 200
    expect aino.client.delete(ball_path).json_at("yarn.0.left_grams") == "0.00"
  })
}

test "names have to match in case" with scenarios {
  with_server(() => {
    aino = alone()
    expect refusal(post_project(aino.client, aino.pattern_id(), "m")) == "400 unknown_size"
    expect refusal(aino.reach("Body", 1)) == "400 unknown_section"
    expect refusal(aino.add_ball("Grey", "a", 50)) == "400 unknown_color"

    aino.add(50)
    added = aino.add_ball("grey", "A", 30)
    expect added.json_at("yarn.0.balls") == `{"a":50.00,"A":30.00}`
    expect added.json_at("yarn.0.left_grams") == "80.00"
  })
}

test "a color has at most 100 balls, and a project 500 weighings" with scenarios {
  with_server(() => {
    aino = new_knitter("aino")
    for i in 0..500 {
      expect aino.weigh(["grey", "white"][i % 2], []).status() == 200
    }

    expect refusal(aino.weigh("white", [])) == "409 too_many_weighings"
    for i in 0..100 { expect aino.add_ball("grey", "{i}", 50).status() == 200 }

    expect refusal(aino.add_ball("grey", "last", 50)) == "409 too_many_balls"
  })
}
