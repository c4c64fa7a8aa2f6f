// Sends drawn histories of a project through the routes, and compares each answer with a knitter's
// notebook. The notebook follows README.md and NOTES.md, and uses none of the server's code.
import random { Rng }
import server/scenarios { Reply, power_loss, start }
import ./grams { Grams }
import ./scenes {
  Knitter, new_knitter, number_at, publish_labeled_sweater, sign_up, start_project, with_server,
}

const colors: List<Text> = ["grey", "white"]
const sections: List<Text> = ["hem", "body", "yoke"]
const row_counts: List<Int> = [20, 100, 30]
const ball_names: List<Text> = ["a", "b", "c"]

// The sample sweater in size M, a row at a time.
fn stitches_in_row(section: Int, color: Int, row: Int) -> Int {
  match (sections[section], colors[color]) {
    ("hem", "grey") => 200
    ("body", "grey") => 220
    ("yoke", "grey") => if row <= 20 { 150 } else { 100 }
    ("yoke", "white") => if row <= 20 { 100 } else { 0 }
    else => 0
  }
}

fn count_stitches(section: Int, color: Int, rows: Int) -> Int {
  List.filled_by(rows, i => stitches_in_row(section, color, i + 1)).sum()
}

// Each section's standing rows. A row gets a new number each time that it's knitted.
type Rows = List<List<Int>>

// A weighing, in whole grams.
// `is_early` is whether it was made before the first ball was added.
data Entry {
  balls: Map<Text, Int>,
  used: Int,
  rows: Rows,
  stitches: List<Int>,
  unraveled: Int,
  is_early: Bool = false,
}

const cast_on = Entry {
  balls: Map(),
  used: 0,
  rows: [[], [], []],
  stitches: [0, 0, 0],
  unraveled: 0,
}

data Label { grams: Int, meters: Int }

data Yarn {
  added: Map<Text, Int> = Map(),
  entries: List<Entry> = [],
  is_late: Bool = false,
  unraveled: Int = 0,
  label: Label? = none,
  unopened: Int = 0,
}

fn Yarn.grams_in(self, ball: Str) -> Int {
  @entries.last()?.balls.get(ball) else (@added.get(ball) else panic("it has been added"))
}

fn Yarn.balls(self) -> Map<Text, Int> { Map.of(@added.keys(), ball => (ball, @grams_in(ball))) }
fn Yarn.left(self) -> Int { @balls().values().sum() }
fn Yarn.in_hand(self) -> Int { @left() + @unopened * (@label?.grams else 0) }

// Each of these methods returns "ok", or the code of the refusal that's due.
data Notebook {
  rows: Rows = [[], [], []],
  rows_knitted: Int = 0,
  yarns: List<Yarn> = [Yarn {}, Yarn {}],
}

fn Notebook.stitches(self, color: Int) -> List<Int> {
  List.filled_by(3, section => count_stitches(section, color, @rows[section].size))
}

fn Notebook.reach(edit self, section: Int, row: Int) -> Text {
  if row > row_counts[section] { return "past_last_row" }
  if row < @rows[section].size { return "behind_progress" }
  while @rows[section].size < row {
    @rows_knitted += 1
    @rows[section].push(@rows_knitted)
  }

  "ok"
}

fn Notebook.unravel(edit self, section: Int, rows: Int) -> Text {
  standing = @rows[section].size
  if rows > standing { return "too_few_rows" }
  for color, edit yarn in @yarns {
    yarn.unraveled += count_stitches(section, color, standing)
      - count_stitches(section, color, standing - rows)
  }

  @rows[section].truncate(standing - rows)
  "ok"
}

fn Yarn.add(edit self, ball: Str, grams: Int, stitches: [Int]) -> Text {
  if @added.has(ball) { return "ball_exists" }
  if @added.is_empty() {
    @is_late = stitches.sum() > 0
    for edit entry in @entries { entry.is_early = true }
  }

  @added[ball] = grams
  "ok"
}

fn Yarn.count(edit self, unopened: Int) -> Text {
  if @label is none { return "no_label" }
  @unopened = unopened
  "ok"
}

fn Yarn.open(edit self, ball: Str, grams: Int, stitches: [Int]) -> Text {
  if @unopened == 0 { return "none_unopened" }
  added = @add(ball, grams, stitches)
  if added == "ok" { @unopened -= 1 }
  added
}

fn Yarn.remove(edit self, ball: Str) -> Text {
  full = @added.get(ball) else return "unknown_ball"
  if @entries.any(entry => (entry.balls.get(ball) else full) != full) { return "ball_in_use" }
  @added.retain((name, _) => name != ball)
  for edit entry in @entries { entry.balls.retain((name, _) => name != ball) }

  "ok"
}

fn Yarn.most_gain(self, stitches: [Int]) -> F64 {
  var pace = 0.0, last = cast_on
  for entry in @entries {
    knitted = [0, 1, 2].sum(i => max(entry.stitches[i] - last.stitches[i], 0))
    if knitted > 0 { pace = max(pace, F64(entry.used - last.used) / F64(knitted)) }
    last = entry
  }

  gone = [0, 1, 2].sum(i => max(last.stitches[i] - stitches[i], 0))
  if gone == 0 { 0.0 } else { 3.0 + 2.0 * F64(gone) * pace }
}

fn Yarn.weigh(edit self, listed: Map<Text, Int>, rows: Rows, stitches: List<Int>) -> Text {
  if listed.any((ball, _) => not @added.has(ball)) { return "unknown_ball" }
  for ball, grams in @balls() {
    was_listed = @entries.any(entry => entry.balls.has(ball))
    if not listed.has(ball) and (grams > 0 or not was_listed) { return "missing_ball" }
  }

  total = listed.values().sum()
  if total > @added.values().sum() or F64(total - @left()) > @most_gain(stitches) + 1e-9 {
    return "heavier_than_before"
  }

  balls = Map.of(@added.keys(), ball => (ball, listed.get(ball) else 0))
  @entries.push(Entry {
    balls,
    used: @added.values().sum() - total,
    rows,
    stitches,
    unraveled: @unraveled,
  })

  "ok"
}

// Writes the weighings out afresh, as if the ball had been added at this weight.
fn Yarn.correct(edit self, ball: Str, grams: Int) -> Text {
  if not @added.has(ball) { return "unknown_ball" }
  var added = copy @added, afresh = Yarn {}
  added[ball] = grams
  for entry in @entries {
    afresh.added = Map.of(entry.balls.keys(), name => (name, added[name]))
    if afresh.weigh(entry.balls, entry.rows, entry.stitches) != "ok" {
      return "lighter_than_weighed"
    }
  }

  @added = added
  for i, edit entry in @entries { entry.used = afresh.entries[i].used }

  "ok"
}

fn Yarn.undo(edit self) -> Text {
  if @entries.pop() is none { "no_weighing" } else { "ok" }
}

// The pairs of weighings that have measured something.
fn Yarn.stretches(self) -> List<(Entry, Entry)> {
  var entries = if @is_late { @entries.filter(it => not it.is_early) } else { [cast_on] + @entries }
  while entries.size > 1 and entries[0].used < 3 and entries[1].used < 3 { _ = entries.remove(0) }

  var stretches = List<(Entry, Entry)>(), first = 0
  for last in 1..entries.size {
    (from, before, to) = (entries[first], entries[last - 1], entries[last])
    is_doubtful = to.unraveled - from.unraveled > (to.stitches.sum() - from.stitches.sum()) / 10
    if is_doubtful or [0, 1, 2].any(i => to.stitches[i] < before.stitches[i]) {
      first = last
    } else if to.used - from.used >= 3 and to.stitches != from.stitches {
      stretches.push((from, to))
      first = last
    }
  }

  stretches
}

// Those that count while `standing` are the rows.
fn Notebook.counting(self, color: Int, standing: Rows) -> List<(Entry, Entry)> {
  @yarns[color].stretches().filter(((from, to)) => {
    var stitches = 0, gone = 0
    for section, rows in to.rows {
      for at in from.rows[section].size..rows.size {
        stitches += stitches_in_row(section, color, at + 1)
        if not standing[section].has(rows[at]) { gone += stitches_in_row(section, color, at + 1) }
      }
    }

    gone <= stitches / 5
  })
}

// The pool knows the rows as they were at the color's latest weighing.
fn Notebook.count_pooled(self, section: Int, color: Int) -> Int {
  latest = @yarns[color].entries.last() else return 0
  @counting(color, latest.rows).count(((from, to)) => to.stitches[section] > from.stitches[section])
}

fn outcome(reply: Reply) -> Text {
  if reply.status() == 200 { "ok" } else { reply.text_at("error") }
}

fn whole(grams: Int) -> Grams { Grams.units(grams * 100) }

// Mostly a little less than before, but sometimes more, or with a ball too few or too many.
fn draw_readings(edit rng: Rng, yarn: Yarn) -> Map<Text, Int> {
  var listed = yarn.balls()
  for _, edit grams in listed { grams = max(grams - rng.between(-4, 12), 0) }

  if rng.chance(0.2) and listed.has("a") { listed["a"] += rng.below(30) }
  if rng.chance(0.5) { listed.retain((ball, _) => yarn.grams_in(ball) > 0) }
  if rng.chance(0.1) { _ = listed.swap_remove("a") }
  if rng.chance(0.1) { listed["c"] = 1 }
  listed
}

type Step =
  | reach
  | unravel
  | add_ball
  | correct_ball
  | remove_ball
  | weigh
  | undo
  | label
  | count
  | open_ball
  | lose_power

fn take_step(edit rng: Rng, step: Step, knitter: Knitter, edit notebook: Notebook) {
  (section, color, ball) = (rng.below(3), rng.below(2), ball_names[rng.below(3)])
  (path, stitches) = (knitter.path, notebook.stitches(color))
  (reply, due) = match step {
    :reach => {
      near = max(notebook.rows[section].size + rng.between(-2, 15), 0)
      row = if rng.chance(0.2) { row_counts[section] } else { near }
      (knitter.reach(sections[section], row), notebook.reach(section, row))
    }
    :unravel => {
      rows = rng.below(12)
      (knitter.unravel(sections[section], rows), notebook.unravel(section, rows))
    }
    :add_ball => {
      grams = [0, 10, 50, 500][rng.below(4)]
      (
        knitter.add_ball(colors[color], ball, whole(grams)),
        notebook.yarns[color].add(ball, grams, stitches),
      )
    }
    :correct_ball => {
      added = notebook.yarns[color].added
      name = rng.choice(added.keys()) else ball
      grams = max((added.get(name) else 50) + rng.between(-15, 10), 0)
      sent = knitter.correct_ball(colors[color], name, whole(grams))
      (sent, notebook.yarns[color].correct(name, grams))
    }
    :remove_ball => {
      sent = knitter.client.delete("{path}/balls?color={colors[color]}&name={ball}")
      (sent, notebook.yarns[color].remove(ball))
    }
    :weigh => {
      listed = draw_readings(edit rng, notebook.yarns[color])
      sent = knitter.weigh(colors[color], listed.map((name, grams) => (name, whole(grams))))
      (sent, notebook.yarns[color].weigh(listed, notebook.rows, stitches))
    }
    :undo => {
      sent = knitter.client.delete("{path}/weighings/latest?color={colors[color]}")
      (sent, notebook.yarns[color].undo())
    }
    :label => {
      (grams, meters) = (rng.between(10, 100), rng.between(50, 400))
      notebook.yarns[color].label = Label { grams, meters }
      (knitter.set_label(colors[color], whole(grams), meters), "ok")
    }
    :count => {
      count = rng.below(8)
      (knitter.set_unopened(colors[color], count), notebook.yarns[color].count(count))
    }
    :open_ball => {
      grams = rng.between(48, 52)
      sent = knitter.open_ball(colors[color], ball, whole(grams))
      (sent, notebook.yarns[color].open(ball, grams, stitches))
    }
    :lose_power => {
      power_loss()
      start([])
      return
    }
  }

  expect outcome(reply) == due
  if due == "ok" { expect_project(reply, notebook) }
}

fn expect_project(shown: Reply, notebook: Notebook) {
  (grey, white) = (notebook.stitches(0), notebook.stitches(1))
  expect shown.int_at("stitches") == grey.sum() + white.sum()
  for i, rows in notebook.rows {
    expect shown.int_at("sections.{i}.rows") == rows.size
    expect shown.int_at("sections.{i}.stitches") == grey[i] + white[i]
  }

  for i, yarn in notebook.yarns {
    balls = yarn.balls().map((ball, grams) => "\"{ball}\":{grams}.00").join(",")
    expect shown.json_at("yarn.{i}.balls") == "\{{balls}}"
    expect shown.json_at("yarn.{i}.left_grams") == "{yarn.in_hand()}.00"
    expect shown.json_at("yarn.{i}.used_grams") == "{yarn.added.values().sum() - yarn.left()}.00"
    expect shown.int_at("yarn.{i}.unopened") == yarn.unopened
    label = yarn.label.map(it => "\{\"grams\":{it.grams}.00,\"meters\":{it.meters}}")
    expect shown.json_at("yarn.{i}.label") == (label else "null")
  }
}

fn due_verdict(shown: Reply, color: Int, stitches_left: Int, left: Int) -> Text {
  need = "colors.{color}.needed_grams"
  if stitches_left == 0 { return "finished" }
  if shown.json_at(need) == "null" { return "unknown" }
  if shown.json_at("{need}.high").to_float() is some(high) and high <= F64(left) { return "enough" }
  expected = shown.json_at("{need}.expected").to_float() else panic("it's a number")
  if expected > F64(left) { "short" } else { "uncertain" }
}

fn due_to_buy(shown: Reply, color: Int, verdict: Str, yarn: Yarn) -> Text {
  label = yarn.label else return "null"
  if verdict == "unknown" { return "null" }
  counts = ["expected", "high"].map(figure => {
    if verdict == "finished" { return 0 }
    need = number_at(shown, "colors.{color}.needed_grams.{figure}")
    var balls = 0
    while F64(yarn.in_hand() + balls * label.grams) < need { balls += 1 }

    balls
  })

  "\{\"expected\":{counts[0]},\"high\":{counts[1]}}"
}

fn expect_forecast(shown: Reply, notebook: Notebook) {
  expect shown.int_at("colors.size") == 2
  has_measured = [0, 1].any(color => not notebook.counting(color, notebook.rows).is_empty())
  var verdicts = List<Text>()
  for i, yarn in notebook.yarns {
    stitches_left = [30_000, 2_000][i] - notebook.stitches(i).sum()
    verdicts.push(due_verdict(shown, i, stitches_left, yarn.in_hand()))
    expect shown.text_at("colors.{i}.color") == colors[i]
    expect shown.int_at("colors.{i}.stitches_left") == stitches_left
    expect shown.json_at("colors.{i}.left_grams") == "{yarn.in_hand()}.00"
    expect (shown.json_at("colors.{i}.needed_grams") != "null") == has_measured
    expect shown.text_at("colors.{i}.verdict") == verdicts[i]
    expect shown.json_at("colors.{i}.balls_to_buy") == due_to_buy(shown, i, verdicts[i], yarn)
  }

  by_worry: List<Text> = ["short", "unknown", "uncertain", "enough", "finished"]
  expect by_worry.first_where(it => verdicts.has(it)) == shown.text_at("verdict")
}

fn expect_amounts(shown: Reply, notebook: Notebook) {
  for i, (section, color) in [(0, 0), (1, 0), (2, 0), (2, 1)] {
    expect shown.int_at("rates.{i}.measurements") == notebook.count_pooled(section, color)
  }
}

// Each of `odds` is a step, and how often it's drawn beside the others.
fn follow_history(seed: u64, aino: Knitter, take notebook: Notebook, odds: [(Step, Size)]) {
  amounts_path = "/patterns/{aino.project().text_at("pattern_id")}/amounts"
  steps = odds.flat_map(((step, count)) => List.filled(count, step))
  var rng = random.new(seed)
  for _ in 0..60 {
    step = steps[rng.below(steps.size)]
    take_step(edit rng, step, aino, edit notebook)
    expect_project(aino.project(), notebook)
    expect_forecast(aino.forecast(), notebook)
    expect_amounts(aino.client.get(amounts_path), notebook)
  }
}

test "a project, its forecast and what's learned from it agree with a notebook" (seed: u64)
    with scenarios {
  odds: List<(Step, Size)> = [
    (:reach, 5),
    (:unravel, 2),
    (:add_ball, 3),
    (:remove_ball, 2),
    (:weigh, 5),
    (:undo, 2),
    (:lose_power, 1),
  ]
  with_server(() => follow_history(seed, new_knitter("aino"), Notebook {}, odds))
}

test "so do those of someone who has their yarn from the start, and often unravels" (seed: u64)
    with scenarios {
  with_server(() => {
    aino = new_knitter("aino")
    var notebook = Notebook {}
    for i, color in colors {
      _ = aino.add_ball(color, "a", 500)
      _ = notebook.yarns[i].add("a", 500, [])
    }

    follow_history(seed, aino, notebook, [(:reach, 4), (:unravel, 4), (:weigh, 6), (:undo, 1)])
  })
}

test "so do those of someone who gives labels, and counts unopened balls" (
  seed: u64,
  has_labels: Bool,
) with scenarios {
  odds: List<(Step, Size)> = [
    (:reach, 5),
    (:unravel, 1),
    (:add_ball, 1),
    (:remove_ball, 2),
    (:weigh, 5),
    (:undo, 1),
    (:label, 2),
    (:count, 4),
    (:open_ball, 4),
    (:lose_power, 1),
  ]
  with_server(() => {
    if not has_labels {
      return follow_history(seed, new_knitter("aino"), Notebook {}, odds)
    }

    aino = sign_up("aino")
    yarns = [(50, 100), (25, 80)].map(((grams, meters)) => Yarn { label: Label { grams, meters } })
    follow_history(
      seed,
      start_project(aino, publish_labeled_sweater(aino)),
      Notebook { yarns },
      odds,
    )
  })
}

test "so do those of someone who corrects their balls" (seed: u64) with scenarios {
  odds: List<(Step, Size)> = [
    (:reach, 4),
    (:unravel, 2),
    (:add_ball, 3),
    (:correct_ball, 6),
    (:remove_ball, 1),
    (:weigh, 7),
    (:undo, 1),
    (:lose_power, 1),
  ]
  with_server(() => follow_history(seed, new_knitter("aino"), Notebook {}, odds))
}
