import tasks
import server/scenarios
import ./scenes { new_knitter, refusal, with_server }

test "progress follows the rows reached and unraveled" with scenarios {
  with_server(() => {
    aino = new_knitter("aino")
    expect aino.reach("yoke", 21).int_at("stitches") == 5_100
    expect aino.reach("hem", 20).int_at("stitches") == 9_100
    expect aino.unravel("yoke", 3).int_at("stitches") == 8_500
    expect aino.reach("yoke", 21).int_at("stitches") == 9_100
    expect aino.reach("yoke", 21).int_at("sections.2.rows") == 21

    expect refusal(aino.reach("yoke", 31)) == "409 past_last_row"
    expect refusal(aino.reach("yoke", 20)) == "409 behind_progress"
    expect refusal(aino.unravel("yoke", 22)) == "409 too_few_rows"
    expect refusal(aino.reach("hood", 1)) == "400 unknown_section"
    expect aino.project().int_at("stitches") == 9_100
  })
}

test "reports that arrive together all count, and no row is unraveled twice" with scenarios {
  with_server(() => {
    aino = new_knitter("aino")
    _ = aino.reach("hem", 10)
    statuses = simulate(only: [], () => tasks.map_index(3, i => {
      if i == 0 { aino.reach("body", 1).status() } else { aino.unravel("hem", 7).status() }
    }))

    expect statuses.sorted() == [200, 200, 409]
    expect aino.project().int_at("stitches") == 3 * 200 + 220
  })
}

// This runs many times, each with a crash, a power loss, a full disk or a failed sync.
test "whatever fails, an acknowledged report is kept and a retry doesn't count twice"
    with scenarios {
  with_server(() => {
    var aino = new_knitter("aino")
    _ = aino.reach("hem", 10)
    aino.client = aino.client.with_header("idempotency-key", "once")
    reply = simulate(() => aino.unravel("hem", 3))
    if reply.end is :status(200) { expect aino.project().int_at("sections.0.rows") == 7 }

    expect aino.unravel("hem", 3).status() == 200
    expect aino.project().int_at("sections.0.rows") == 7
  })
}
