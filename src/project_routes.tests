import tasks
import server/scenarios { wait }
import ./scenes {
  alone, post_project, publish_sweater, refusal, sign_up, start_project, with_server,
}

test "a knitter starts, lists and deletes a project" with scenarios {
  with_server(() => {
    aino = sign_up("aino")
    pattern_id = publish_sweater(aino)
    expect refusal(post_project(aino, pattern_id, "XXL")) == "400 unknown_size"
    expect post_project(aino, "nothing", "M").status() == 404

    path = start_project(aino, pattern_id).path
    shown = aino.get(path)
    expect shown.int_at("stitches") == 0 and shown.int_at("total_stitches") == 32_000
    expect path.ends_with(aino.get("/projects").text_at("projects.0.id"))
    expect aino.delete(path).status() == 204
    expect aino.get("/projects").int_at("projects.size") == 0
  })
}

test "a project shows each section's rows and stitches, beside their totals" with scenarios {
  with_server(() => {
    aino = alone()
    aino.knit_to("body", 30)
    expect aino.project().json_at("sections")
      == `[{"name":"body","rows":30,"total_rows":100,"stitches":6000,"total_stitches":20000},`
        + `{"name":"sleeve","rows":0,"total_rows":100,"stitches":0,"total_stitches":10000}]`
  })
}

test "a pattern stays while it's being knitted, even if its designer leaves" with scenarios {
  with_server(() => {
    (aino, eero) = (sign_up("aino"), sign_up("eero"))
    (knitted, unused) = (publish_sweater(aino), publish_sweater(aino))
    path = start_project(eero, knitted).path
    expect refusal(aino.delete("/patterns/{knitted}")) == "409 pattern_in_use"

    expect aino.delete("/me").status() == 204
    wait(1m)
    expect eero.get("/patterns/{unused}").status() == 404
    expect eero.get(path).int_at("total_stitches") == 32_000
  })
}

test "when a pattern is withdrawn as someone casts on, just one of them succeeds" with scenarios {
  with_server(() => {
    (aino, eero) = (sign_up("aino"), sign_up("eero"))
    id = publish_sweater(aino)
    statuses = simulate(only: [], () => {
      tasks.all(
        () => aino.delete("/patterns/{id}").status(),
        () => post_project(eero, id, "M").status(),
      )
    })

    expect statuses == (204, 404) or statuses == (409, 201)
  })
}

test "a pattern has at most 500 projects" with scenarios {
  with_server(() => {
    members = ["aino", "eero", "liisa"].map(name => sign_up(name))
    id = publish_sweater(members[0])
    for i in 0..500 { expect post_project(members[i % 3], id, "M").status() == 201 }

    expect refusal(post_project(members[0], id, "M")) == "409 too_many_projects"
  })
}
