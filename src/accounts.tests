import server/scenarios { anonymous, day, wait }
import ./scenes { alone, sign_up, start_project, with_server }

test "logging out ends just that session, and the health check needs none" with scenarios {
  with_server(() => {
    (first, second) = (sign_up("aino"), scenes.log_in("aino"))
    expect second.post("/logout", "").status() == 204
    expect second.get("/projects").status() == 401
    expect first.get("/projects").status() == 200
    expect anonymous().get("/healthz").status() == 200
  })
}

test "a member who leaves is signed out, and their weighings leave the pool" with scenarios {
  with_server(() => {
    aino = alone()
    eero = start_project(sign_up("eero"), aino.pattern_id())
    eero.add(400)
    eero.weigh_at(100, 200)
    _ = aino.set_unopened("grey", 10)
    expect aino.verdict() == "enough" and aino.needs_about(300.0)

    expect eero.client.delete("/me").status() == 204
    wait(1m)
    expect eero.project().status() == 401
    expect aino.verdict() == "unknown" and aino.amounts().int_at("projects") == 0
  })
}

test "an old session needs the password to delete the account" with scenarios {
  with_server(() => {
    ann = sign_up("ann")
    wait(day)
    expect ann.delete("/me").status() == 403
    expect ann.call("DELETE", "/me", `{"password":"ann password"}`).status() == 204
  })
}
