import server/scenarios { anonymous }
import ./samples { sweater_json }
import ./scenes { refusal, sign_up, with_server }

test "a member can publish a pattern, unless it's flawed" with scenarios {
  with_server(() => {
    aino = sign_up("aino")
    expect aino.post("/patterns", sweater_json).status() == 201
    expect anonymous().post("/patterns", sweater_json).status() == 401

    misspelled = sweater_json.replace(`"grey":200`, `"gray":200`)
    expect refusal(aino.post("/patterns", misspelled)) == "400 unlisted_color"
    expect aino.post("/patterns", sweater_json.replace("200", "-200")).status() == 400
    expect aino.post("/patterns", sweater_json.replace(`"repeat":20`, `"repeat":0`)).status() == 400
    expect aino.post("/patterns", `{"title":"Kuura","colors":["grey"],"sizes":[]}`).status() == 400
  })
}
