import json
import server/scenarios {
  Reply, anonymous, checkpoint, count_files_containing, run_command, start, stored_rows,
}
import ./main
import ./scenes { log_in, refusal, sign_up, with_server }

const code = "villasukka-2027"

// Aino joins while anyone may, and then the server is started with a code.
fn with_code(scene: fn()) {
  with_server(() => {
    _ = sign_up("aino")
    start(["INVITATION={code}"])
    scene()
  })
}

// `invitation` is JSON, or none to leave it out.
fn join(name: Str, invitation: Str?) -> Reply {
  last = if invitation is some(value) { ",\"invitation\":{value}" } else { "" }
  anonymous().post("/join", "\{\"name\":\"{name}\",\"password\":\"{name} password\"{last}}")
}

fn expect_refused(invitation: Str?) {
  before = stored_rows()
  (new, taken) = (join("eero", invitation), join("aino", invitation))
  expect refusal(new) == "403 not_invited"
  expect taken.status() == 403 and taken.body == new.body
  expect stored_rows() == before
}

test "without the code, nobody joins or learns whether a name is taken" with scenarios {
  with_code(() => {
    expect_refused(none)
    for text in ["villasukka", "", "villasukka-20277", "Villasukka-2027", "villasukka-2027 "] {
      expect_refused(json.quote(text))
    }

    for value in ["null", "true", "2027", `["villasukka-2027"]`, `"villasukka-2027\u0000"`] {
      expect_refused(value)
    }

    for body in ["", "[]", "\{"] { expect anonymous().post("/join", body).status() == 403 }
    expect join("eero", json.quote(code)).status() == 200
  })
}

test "no other text will do" (text: Text) with scenarios {
  if text != code { with_code(() => expect_refused(json.quote(text))) }
}

test "the code can be sent in a form, and logging in never needs it" with scenarios {
  with_code(() => {
    form = "name=eero&password=eero+password&invitation={code}"
    expect anonymous().post("/join", form, :form).status() == 200
    for name in ["aino", "eero"] { expect log_in(name).get("/projects").status() == 200 }
  })
}

test "the code appears in no reply, log or file" with scenarios {
  with_server(() => {
    since = checkpoint()
    start(["INVITATION={code}"])
    replies = [
      join("eero", json.quote(code)),
      join("eero", json.quote(code)),
      join("", json.quote(code)),
      join("liisa", json.quote("{code}!")),
      join("liisa", "[{json.quote(code)}]"),
      join("liisa", code),
      anonymous().post("/join?invitation={code}", "name=liisa&password=liisa+password", :form),
    ]

    expect replies.map(it => it.status()) == [200, 409, 400, 403, 403, 403, 403]
    expect not replies.any(it => it.contains(code))
    expect since.places_reached(code) == [] and not since.output().contains(code)
    expect count_files_containing(code) == 0
  })
}

test "with the setting unset, anyone may join" with scenarios {
  with_server(() => {
    expect join("aino", none).status() == 200
    expect join("eero", json.quote("anything")).status() == 200
  })
}

test "with the setting empty, the server doesn't start" with scenarios {
  scenarios.run(main.main, autostart: false, () => {
    result = run_command("INVITATION=")
    expect result.exit_code == 2 and result.stderr.contains("INVITATION")
  })
}
