import json
import server/scenarios { anonymous }
import ./samples { sweater, sweater_json, sweater_labels, with_labels }
import ./scenes { publish_sweater, refusal, sign_up, with_server }

test "a member can publish a pattern, unless it's flawed" with scenarios {
  with_server(() => {
    aino = sign_up("aino")
    expect aino.post("/patterns", sweater_json).status() == 201
    expect anonymous().post("/patterns", sweater_json).status() == 401

    misspelled = sweater_json.replace(`"grey":200`, `"gray":200`)
    expect refusal(aino.post("/patterns", misspelled)) == "400 unlisted_color"
    expect aino.post("/patterns", sweater_json.replace("200", "-200")).status() == 400
    expect aino.post("/patterns", sweater_json.replace(`"repeat":20`, `"repeat":0`)).status() == 400
    expect aino.post("/patterns", `{"title":"Kuura","colors":["grey"],"sizes":[]}`).status() == 400
  })
}

test "every member can list and read patterns" with scenarios {
  with_server(() => {
    (aino, eero) = (sign_up("aino"), sign_up("eero"))
    (first, second) = (publish_sweater(aino), publish_sweater(aino))
    expect eero.get("/patterns/{first}").body == json.encode(sweater())

    page = eero.get("/patterns?limit=1")
    expect page.int_at("patterns.size") == 1 and page.text_at("patterns.0.id") == first
    expect eero.get("/patterns?from={page.text_at("next")}").text_at("patterns.0.id") == second
  })
}

test "only its designer can withdraw a pattern" with scenarios {
  with_server(() => {
    (aino, eero) = (sign_up("aino"), sign_up("eero"))
    path = "/patterns/{publish_sweater(aino)}"
    expect refusal(eero.delete(path)) == "403 not_designer"
    expect aino.delete(path).status() == 204
    expect eero.get(path).status() == 404
  })
}

test "a pattern's labels are shown with it, if it has any" with scenarios {
  with_server(() => {
    (aino, eero) = (sign_up("aino"), sign_up("eero"))
    id = aino.post("/patterns", with_labels(sweater_json, sweater_labels)).text_at("id")
    expect eero.get("/patterns/{id}").json_at("labels") == sweater_labels
    expect not eero.get("/patterns/{publish_sweater(aino)}").contains("labels")
  })
}

test "a pattern has a label for each of its colors and no other, or none at all" with scenarios {
  with_server(() => {
    aino = sign_up("aino")
    for colors in ["grey", "grey red", "grey White", "grey white red"] {
      labels = colors.words().map(color => json.quote(color) + `:{"grams":50,"meters":100}`)
      pattern = with_labels(sweater_json, "\{{labels.join(",")}}")
      expect refusal(aino.post("/patterns", pattern)) == "400 mismatched_labels"
    }

    for labels in [sweater_labels.replace("80", "0"), sweater_labels.replace("25.00", "0.99")] {
      expect aino.post("/patterns", with_labels(sweater_json, labels)).status() == 400
    }

    for labels in [`{}`, "null"] {
      expect aino.post("/patterns", with_labels(sweater_json, labels)).status() == 201
    }
  })
}
