// Helpers for the tests that run the real server on a simulated network, disk and clock.
import json
import server/scenarios { Reply, TestClient, anonymous, as_user }
import ./main
import ./samples { labeled_usva, sweater_json, sweater_labels, with_labels }
import ./stash { Grams }

pub fn with_server(scenario: fn()) { scenarios.run(main.main, scenario) }

fn enter(path: Str, name: Str) -> TestClient {
  as_user(name).with_login(anonymous().post(path, "name={name}&password={name}+password", :form))
}

pub fn sign_up(name: Str) -> TestClient { enter("/join", name) }
pub fn log_in(name: Str) -> TestClient { enter("/login", name) }

// The status and the code of an error.
pub fn refusal(reply: Reply) -> Text { "{reply.status()} {reply.text_at("error")}" }

pub fn number_at(reply: Reply, path: Str) -> F64 {
  reply.json_at(path).to_float() else panic("it's a number")
}

// Returns the pattern's id.
pub fn publish_sweater(designer: TestClient) -> Text {
  designer.post("/patterns", sweater_json).text_at("id")
}

pub fn publish_labeled_sweater(designer: TestClient) -> Text {
  designer.post("/patterns", with_labels(sweater_json, sweater_labels)).text_at("id")
}

pub fn post_project(client: TestClient, pattern_id: Str, size: Str) -> Reply {
  client.post("/projects", json.object().put("pattern_id", pattern_id).put("size", size).finish())
}

// A member, and the path of one of their projects.
pub data Knitter { client: TestClient, path: Text }

pub fn start_project(client: TestClient, pattern_id: Str, size: Str = "M") -> Knitter {
  Knitter { client, path: "/projects/{post_project(client, pattern_id, size).text_at("id")}" }
}

// Someone who has just cast on a sweater of their own design.
pub fn new_knitter(name: Str) -> Knitter {
  client = sign_up(name)
  start_project(client, publish_sweater(client))
}

// Someone who has just cast on this pattern, which is JSON.
pub fn first_knitter(pattern: Str) -> Knitter {
  aino = sign_up("aino")
  start_project(aino, aino.post("/patterns", pattern).text_at("id"))
}

// Someone who has just cast on the plain pattern. Three others have finished it, with 2 g for a row
// of the body and 1 g for one of the sleeve.
pub fn behind_three_finishers() -> Knitter {
  aino = first_knitter(labeled_usva)
  for name in ["eero", "liisa", "matti"] {
    other = start_project(sign_up(name), aino.pattern_id())
    _ = other.add_ball("grey", "a", 400)
    _ = other.reach("body", 100)
    _ = other.weigh("grey", [("a", 200)])
    _ = other.reach("sleeve", 100)
    _ = other.weigh("grey", [("a", 100)])
  }

  aino
}

pub fn Knitter.project(self) -> Reply { @client.get(@path) }
pub fn Knitter.forecast(self) -> Reply { @client.get("{@path}/forecast") }
pub fn Knitter.pattern_id(self) -> Text { @project().text_at("pattern_id") }
pub fn Knitter.amounts(self) -> Reply { @client.get("/patterns/{@pattern_id()}/amounts") }
pub fn Knitter.verdict(self) -> Text { @forecast().text_at("verdict") }

// These five are about the first color.
pub fn Knitter.used(self) -> Text { @project().json_at("yarn.0.used_grams") }

// `figure` is "low", "expected" or "high".
pub fn Knitter.need(self, figure: Str) -> F64 {
  number_at(@forecast(), "colors.0.needed_grams.{figure}")
}

pub fn Knitter.needs_about(self, grams: F64) -> Bool { (@need("expected") - grams).abs() < 1.0 }

pub fn Knitter.to_buy(self) -> Text { @forecast().json_at("colors.0.balls_to_buy") }

pub fn yarn_in(project: Reply) -> Text {
  (left, used) = (project.json_at("yarn.0.left_grams"), project.json_at("yarn.0.used_grams"))
  "{project.int_at("yarn.0.unopened")} unopened, {left} left, {used} used"
}

pub fn Knitter.reach(self, section: Str, row: Int) -> Reply {
  @client.post("{@path}/reached", json.object().put("section", section).put("row", row).finish())
}

pub fn Knitter.unravel(self, section: Str, rows: Int) -> Reply {
  body = json.object().put("section", section).put("rows", rows)
  @client.post("{@path}/unraveled", body.finish())
}

data NewBall is json.Json { color: Text, name: Text, grams: Grams }

pub fn Knitter.add_ball(self, color: Str, name: Str, grams: Grams) -> Reply {
  @client.post("{@path}/balls", json.encode(NewBall { color, name, grams }))
}

pub fn Knitter.open_ball(self, color: Str, name: Str, grams: Grams) -> Reply {
  body = json.object().put("color", color).put("name", name).put("grams", grams).put("opened", true)
  @client.post("{@path}/balls", body.finish())
}

pub fn Knitter.correct_ball(self, color: Str, name: Str, grams: Grams) -> Reply {
  @client.post("{@path}/balls/corrected", json.encode(NewBall { color, name, grams }))
}

pub fn Knitter.set_label(self, color: Str, grams: Grams, meters: Int) -> Reply {
  body = json.object().put("color", color).put("grams", grams).put("meters", meters)
  @client.post("{@path}/label", body.finish())
}

pub fn Knitter.set_unopened(self, color: Str, count: Int) -> Reply {
  @client.post("{@path}/unopened", json.object().put("color", color).put("count", count).finish())
}

data NewWeighing is json.Json { color: Text, balls: Map<Text, Grams> }

pub fn Knitter.weigh(self, color: Str, balls: [(Text, Grams)]) -> Reply {
  @client.post("{@path}/weighings", json.encode(NewWeighing { color, balls: Map.of_pairs(balls) }))
}

pub fn Knitter.undo_weighing(self) -> Reply {
  @client.delete("{@path}/weighings/latest?color=grey")
}
