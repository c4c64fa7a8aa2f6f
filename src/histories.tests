// Sends drawn histories of a project through the routes, and compares each answer with a knitter's
// notebook. The notebook follows README.md and NOTES.md, and uses none of the server's code.
import random { Rng }
import server/scenarios { Reply, power_loss, start }
import ./scenes { Knitter, new_knitter, with_server }
import ./stash { Grams }

const colors: List<Text> = ["grey", "white"]
const sections: List<Text> = ["hem", "body", "yoke"]
const row_counts: List<Int> = [20, 100, 30]
const ball_names: List<Text> = ["a", "b", "c"]

// The sample sweater in size M, a row at a time.
fn stitches_in_row(section: Int, color: Int, row: Int) -> Int {
  match (sections[section], colors[color]) {
    ("hem", "grey") => 200
    ("body", "grey") => 220
    ("yoke", "grey") => if row <= 20 { 150 } else { 100 }
    ("yoke", "white") => if row <= 20 { 100 } else { 0 }
    else => 0
  }
}

fn count_stitches(section: Int, color: Int, rows: Int) -> Int {
  List.filled_by(rows, i => stitches_in_row(section, color, i + 1)).sum()
}

// A weighing, in whole grams.
// `is_early` is whether it was made before the first ball was added.
data Entry {
  balls: Map<Text, Int>,
  used: Int,
  stitches: List<Int>,
  unraveled: Int,
  is_early: Bool = false,
}

data Yarn {
  added: Map<Text, Int> = Map(),
  entries: List<Entry> = [],
  is_late: Bool = false,
  unraveled: Int = 0,
}

fn Yarn.grams_in(self, ball: Str) -> Int {
  @entries.last()?.balls.get(ball) else (@added.get(ball) else panic("it has been added"))
}

fn Yarn.balls(self) -> Map<Text, Int> { Map.of(@added.keys(), ball => (ball, @grams_in(ball))) }
fn Yarn.left(self) -> Int { @balls().values().sum() }

// Each of these methods returns "ok", or the code of the refusal that's due.
data Notebook { rows: List<Int> = [0, 0, 0], yarns: List<Yarn> = [Yarn {}, Yarn {}] }

fn Notebook.stitches(self, color: Int) -> List<Int> {
  List.filled_by(3, section => count_stitches(section, color, @rows[section]))
}

fn Notebook.reach(edit self, section: Int, row: Int) -> Text {
  if row > row_counts[section] { return "past_last_row" }
  if row < @rows[section] { return "behind_progress" }
  @rows[section] = row
  "ok"
}

fn Notebook.unravel(edit self, section: Int, rows: Int) -> Text {
  if rows > @rows[section] { return "too_few_rows" }
  for color, edit yarn in @yarns {
    yarn.unraveled += count_stitches(section, color, @rows[section])
      - count_stitches(section, color, @rows[section] - rows)
  }

  @rows[section] -= rows
  "ok"
}

fn Yarn.add(edit self, ball: Str, grams: Int, stitches: [Int]) -> Text {
  if @added.has(ball) { return "ball_exists" }
  if @added.is_empty() {
    @is_late = stitches.sum() > 0
    for edit entry in @entries { entry.is_early = true }
  }

  @added[ball] = grams
  "ok"
}

fn Yarn.remove(edit self, ball: Str) -> Text {
  full = @added.get(ball) else return "unknown_ball"
  if @entries.any(entry => (entry.balls.get(ball) else full) != full) { return "ball_in_use" }
  @added.retain((name, _) => name != ball)
  for edit entry in @entries { entry.balls.retain((name, _) => name != ball) }

  "ok"
}

fn Yarn.weigh(edit self, listed: Map<Text, Int>, stitches: List<Int>) -> Text {
  if listed.any((ball, _) => not @added.has(ball)) { return "unknown_ball" }
  if @balls().any((ball, grams) => grams > 0 and not listed.has(ball)) { return "missing_ball" }
  total = listed.values().sum()
  has_shrunk = @entries.last() is some(last) and [0, 1, 2].any(i => stitches[i] < last.stitches[i])
  if total > @added.values().sum() or (total > @left() and not has_shrunk) {
    return "heavier_than_before"
  }

  balls = Map.of(@added.keys(), ball => (ball, listed.get(ball) else 0))
  @entries.push(Entry {
    balls,
    used: @added.values().sum() - total,
    stitches,
    unraveled: @unraveled,
  })

  "ok"
}

fn Yarn.undo(edit self) -> Text {
  if @entries.pop() is none { "no_weighing" } else { "ok" }
}

// How many pairs of weighings can be learned from, for one section.
fn Yarn.count_measurements(self, section: Int) -> Int {
  cast_on = Entry { balls: Map(), used: 0, stitches: [0, 0, 0], unraveled: 0 }
  var entries = if @is_late { @entries.filter(it => not it.is_early) } else { [cast_on] + @entries }
  while entries.size > 1 and entries[0].used < 3 and entries[1].used < 3 { _ = entries.remove(0) }

  var count = 0, first = 0
  for last in 1..entries.size {
    (from, before, to) = (entries[first], entries[last - 1], entries[last])
    is_doubtful = to.unraveled - from.unraveled > (to.stitches.sum() - from.stitches.sum()) / 10
    if is_doubtful or [0, 1, 2].any(i => to.stitches[i] < before.stitches[i]) {
      first = last
    } else if to.used - from.used >= 3 and to.stitches != from.stitches {
      if to.stitches[section] > from.stitches[section] { count += 1 }
      first = last
    }
  }

  count
}

fn outcome(reply: Reply) -> Text {
  if reply.status() == 200 { "ok" } else { reply.text_at("error") }
}

fn whole(grams: Int) -> Grams { Grams.units(grams * 100) }

// Mostly a little less than before, but sometimes more, or with a ball too few or too many.
fn draw_readings(edit rng: Rng, yarn: Yarn) -> Map<Text, Int> {
  var listed = yarn.balls()
  for _, edit grams in listed { grams = max(grams - rng.between(-4, 12), 0) }

  if rng.chance(0.5) { listed.retain((ball, _) => yarn.grams_in(ball) > 0) }
  if rng.chance(0.1) { _ = listed.swap_remove("a") }
  if rng.chance(0.1) { listed["c"] = 1 }
  listed
}

fn take_step(edit rng: Rng, knitter: Knitter, edit notebook: Notebook) {
  (section, color, ball) = (rng.below(3), rng.below(2), ball_names[rng.below(3)])
  (path, stitches) = (knitter.path, notebook.stitches(color))
  (reply, due) = match rng.below(20) {
    0..=4 => {
      near = max(notebook.rows[section] + rng.between(-2, 15), 0)
      row = if rng.chance(0.2) { row_counts[section] } else { near }
      (knitter.reach(sections[section], row), notebook.reach(section, row))
    }
    5..=6 => {
      rows = rng.below(12)
      (knitter.unravel(sections[section], rows), notebook.unravel(section, rows))
    }
    7..=9 => {
      grams = [0, 10, 50, 500][rng.below(4)]
      (
        knitter.add_ball(colors[color], ball, whole(grams)),
        notebook.yarns[color].add(ball, grams, stitches),
      )
    }
    10..=11 => {
      sent = knitter.client.delete("{path}/balls?color={colors[color]}&name={ball}")
      (sent, notebook.yarns[color].remove(ball))
    }
    12..=16 => {
      listed = draw_readings(edit rng, notebook.yarns[color])
      sent = knitter.weigh(colors[color], listed.map((name, grams) => (name, whole(grams))))
      (sent, notebook.yarns[color].weigh(listed, stitches))
    }
    17..=18 => {
      sent = knitter.client.delete("{path}/weighings/latest?color={colors[color]}")
      (sent, notebook.yarns[color].undo())
    }
    else => {
      power_loss()
      start([])
      return
    }
  }

  expect outcome(reply) == due
  if due == "ok" { expect_project(reply, notebook) }
}

fn expect_project(shown: Reply, notebook: Notebook) {
  (grey, white) = (notebook.stitches(0), notebook.stitches(1))
  expect shown.int_at("stitches") == grey.sum() + white.sum()
  for i, rows in notebook.rows {
    expect shown.int_at("sections.{i}.rows") == rows
    expect shown.int_at("sections.{i}.stitches") == grey[i] + white[i]
  }

  for i, yarn in notebook.yarns {
    balls = yarn.balls().map((ball, grams) => "\"{ball}\":{grams}.00").join(",")
    expect shown.json_at("yarn.{i}.balls") == "\{{balls}}"
    expect shown.json_at("yarn.{i}.left_grams") == "{yarn.left()}.00"
    expect shown.json_at("yarn.{i}.used_grams") == "{yarn.added.values().sum() - yarn.left()}.00"
  }
}

fn due_verdict(shown: Reply, color: Int, stitches_left: Int, left: Int) -> Text {
  need = "colors.{color}.needed_grams"
  if stitches_left == 0 { return "finished" }
  if shown.json_at(need) == "null" { return "unknown" }
  if shown.json_at("{need}.high").to_float() is some(high) and high <= F64(left) { return "enough" }
  expected = shown.json_at("{need}.expected").to_float() else panic("it's a number")
  if expected > F64(left) { "short" } else { "uncertain" }
}

fn expect_forecast(shown: Reply, notebook: Notebook) {
  expect shown.int_at("colors.size") == 2
  var verdicts = List<Text>()
  for i, yarn in notebook.yarns {
    stitches_left = [30_000, 2_000][i] - notebook.stitches(i).sum()
    verdicts.push(due_verdict(shown, i, stitches_left, yarn.left()))
    expect shown.text_at("colors.{i}.color") == colors[i]
    expect shown.int_at("colors.{i}.stitches_left") == stitches_left
    expect shown.json_at("colors.{i}.left_grams") == "{yarn.left()}.00"
    expect shown.text_at("colors.{i}.verdict") == verdicts[i]
  }

  by_worry: List<Text> = ["short", "unknown", "uncertain", "enough", "finished"]
  expect by_worry.first_where(it => verdicts.has(it)) == shown.text_at("verdict")
}

fn expect_amounts(shown: Reply, notebook: Notebook) {
  for i, (section, color) in [(0, 0), (1, 0), (2, 0), (2, 1)] {
    expect shown.int_at("rates.{i}.measurements")
      == notebook.yarns[color].count_measurements(section)
  }
}

test "a project, its forecast and what's learned from it agree with a notebook" (seed: u64)
    with scenarios {
  with_server(() => {
    aino = new_knitter("aino")
    amounts_path = "/patterns/{aino.project().text_at("pattern_id")}/amounts"
    var rng = random.new(seed), notebook = Notebook {}
    for _ in 0..60 {
      take_step(edit rng, aino, edit notebook)
      expect_project(aino.project(), notebook)
      expect_forecast(aino.forecast(), notebook)
      expect_amounts(aino.client.get(amounts_path), notebook)
    }
  })
}
