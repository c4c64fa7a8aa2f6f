// Helpers for the tests that run the real server on a simulated network, disk and clock.
import json
import server/scenarios { Reply, TestClient, anonymous, as_user }
import ./grams { Grams }
import ./main
import ./samples { labeled_usva, sweater_json, sweater_labels, with_labels }

pub fn with_server(scenario: fn()) { scenarios.run(main.main, scenario) }

fn enter(path: Str, name: Str) -> TestClient {
  as_user(name).with_login(anonymous().post(path, "name={name}&password={name}+password", :form))
}

pub fn sign_up(name: Str) -> TestClient { enter("/join", name) }
pub fn log_in(name: Str) -> TestClient { enter("/login", name) }

// The status and the code of an error.
pub fn refusal(reply: Reply) -> Text { "{reply.status()} {reply.text_at("error")}" }

pub fn number_at(reply: Reply, path: Str) -> F64 {
  reply.json_at(path).to_float() else panic("it's a number")
}

pub fn is_within_a_gram(grams: F64, due: F64) -> Bool { (grams - due).abs() < 1.0 }

// Returns the pattern's id.
pub fn publish_sweater(designer: TestClient) -> Text {
  designer.post("/patterns", sweater_json).text_at("id")
}

pub fn publish_labeled_sweater(designer: TestClient) -> Text {
  designer.post("/patterns", with_labels(sweater_json, sweater_labels)).text_at("id")
}

pub fn post_project(client: TestClient, pattern_id: Str, size: Str) -> Reply {
  client.post("/projects", json.object().put("pattern_id", pattern_id).put("size", size).finish())
}

// A member, and the path of one of their projects.
pub data Knitter { client: TestClient, path: Text }

pub fn start_project(client: TestClient, pattern_id: Str, size: Str = "M") -> Knitter {
  Knitter { client, path: "/projects/{post_project(client, pattern_id, size).text_at("id")}" }
}

// Someone who has just cast on a sweater of their own design.
pub fn new_knitter(name: Str) -> Knitter {
  client = sign_up(name)
  start_project(client, publish_sweater(client))
}

// Aino, who has just cast on a pattern that nobody else is knitting. It's JSON.
pub fn alone(pattern: Str = labeled_usva) -> Knitter {
  aino = sign_up("aino")
  start_project(aino, aino.post("/patterns", pattern).text_at("id"))
}

// Finished projects of the plain pattern, one for each name. They were weighed every so many rows
// of the body, and at the end of the sleeve.
pub data Pool { knitters: List<Text>, rows_per_weighing: Int, grams_per_100_stitches: Grams }

pub const three_finishers = Pool {
  knitters: ["eero", "liisa", "matti"],
  rows_per_weighing: 100,
  grams_per_100_stitches: 1,
}

pub const four_loose_finishers = Pool {
  knitters: ["eero", "liisa", "matti", "saara"],
  rows_per_weighing: 25,
  grams_per_100_stitches: 1.1,
}

pub const four_by_eero = Pool {
  knitters: List.filled(4, "eero"),
  rows_per_weighing: 20,
  grams_per_100_stitches: 1,
}

// Aino, who has just cast on the plain pattern, with or without its label.
pub fn in_a_pool(pool: Pool, pattern: Str = labeled_usva) -> Knitter {
  aino = alone(pattern)
  clients = Map.of(Set.of(pool.knitters).keys(), name => (name, sign_up(name)))
  for name in pool.knitters {
    other = start_project(clients[name], aino.pattern_id())
    other.add(400)
    for i in 1..=100 / pool.rows_per_weighing {
      row = i * pool.rows_per_weighing
      other.weigh_at(row, 400 - pool.grams_per_100_stitches * (2 * row))
    }

    other.knit_to("sleeve", 100)
    other.weigh_ball(400 - pool.grams_per_100_stitches * 300)
  }

  aino
}

pub fn Knitter.project(self) -> Reply { @client.get(@path) }
pub fn Knitter.forecast(self) -> Reply { @client.get("{@path}/forecast") }
pub fn Knitter.pattern_id(self) -> Text { @project().text_at("pattern_id") }
pub fn Knitter.amounts(self) -> Reply { @client.get("/patterns/{@pattern_id()}/amounts") }
pub fn Knitter.verdict(self) -> Text { @forecast().text_at("verdict") }

// The expected grams for the first size.
pub fn Knitter.designers_amount(self, color: Str = "grey") -> F64 {
  number_at(@amounts(), "sizes.0.grams.{color}.expected")
}

// These five are about the first color.
pub fn Knitter.used(self) -> Text { @project().json_at("yarn.0.used_grams") }

// `figure` is "low", "expected" or "high".
pub fn Knitter.need(self, figure: Str) -> F64 {
  number_at(@forecast(), "colors.0.needed_grams.{figure}")
}

pub fn Knitter.needs_about(self, grams: F64) -> Bool { is_within_a_gram(@need("expected"), grams) }

pub fn Knitter.to_buy(self) -> Text { @forecast().json_at("colors.0.balls_to_buy") }

pub fn yarn_in(project: Reply) -> Text {
  (left, used) = (project.json_at("yarn.0.left_grams"), project.json_at("yarn.0.used_grams"))
  "{project.int_at("yarn.0.unopened")} unopened, {left} left, {used} used"
}

// These send one report each, and return the reply.
pub fn Knitter.reach(self, section: Str, row: Int) -> Reply {
  @client.post("{@path}/reached", json.object().put("section", section).put("row", row).finish())
}

pub fn Knitter.unravel(self, section: Str, rows: Int) -> Reply {
  body = json.object().put("section", section).put("rows", rows)
  @client.post("{@path}/unraveled", body.finish())
}

data NewBall is json.Json { color: Text, name: Text, grams: Grams }

pub fn Knitter.add_ball(self, color: Str, name: Str, grams: Grams) -> Reply {
  @client.post("{@path}/balls", json.encode(NewBall { color, name, grams }))
}

pub fn Knitter.open_ball(self, color: Str, name: Str, grams: Grams) -> Reply {
  body = json.object().put("color", color).put("name", name).put("grams", grams).put("opened", true)
  @client.post("{@path}/balls", body.finish())
}

pub fn Knitter.correct_ball(self, color: Str, name: Str, grams: Grams) -> Reply {
  @client.post("{@path}/balls/corrected", json.encode(NewBall { color, name, grams }))
}

pub fn Knitter.set_label(self, color: Str, grams: Grams, meters: Int) -> Reply {
  body = json.object().put("color", color).put("grams", grams).put("meters", meters)
  @client.post("{@path}/label", body.finish())
}

pub fn Knitter.set_unopened(self, color: Str, count: Int) -> Reply {
  @client.post("{@path}/unopened", json.object().put("color", color).put("count", count).finish())
}

data NewWeighing is json.Json { color: Text, balls: Map<Text, Grams> }

pub fn Knitter.weigh(self, color: Str, balls: [(Text, Grams)]) -> Reply {
  @client.post("{@path}/weighings", json.encode(NewWeighing { color, balls: Map.of_pairs(balls) }))
}

pub fn Knitter.undo_weighing(self) -> Reply {
  @client.delete("{@path}/weighings/latest?color=grey")
}

// The rest expect their reports to be accepted. The yarn is grey, and in ball "a" unless the balls
// are named.
pub fn Knitter.add(self, grams: Grams) { expect @add_ball("grey", "a", grams).status() == 200 }

pub fn Knitter.knit_to(self, section: Str, row: Int) { expect @reach(section, row).status() == 200 }

pub fn Knitter.take_back(self, section: Str, rows: Int) {
  expect @unravel(section, rows).status() == 200
}

pub fn Knitter.weigh_balls(self, balls: [(Text, Grams)]) {
  expect @weigh("grey", balls).status() == 200
}

pub fn Knitter.weigh_ball(self, grams: Grams) { @weigh_balls([("a", grams)]) }

// Weighs at a row of the body.
pub fn Knitter.weigh_at(self, row: Int, grams: Grams) {
  @knit_to("body", row)
  @weigh_ball(grams)
}
