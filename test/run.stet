// Sends the built server the largest pattern and project that it allows, and kills it to see that
// they're really on the disk. This runs in an empty folder, with the program's path in PROGRAM, a
// free port in PORT, and its address in URL.
import exec
import json { Json }
import settings
import unix
import web

const color_count = 20
const section_count = 30
const rows_per_section = 17
const ball_count = 100
const weighing_count = 500

data Login is Json { name: Text, password: Text }
data Joined is Json { token: Text }
data Saved is Json { id: Text }
data Yarn { used_grams: F64 }
data Project is Json { yarn: List<Yarn> }
data Range { expected: F64, high: F64 }
data ColorForecast { verdict: Text, stitches_left: Int, left_grams: F64, needed_grams: Range }
data Forecast is Json { colors: List<ColorForecast> }
data SizeNeeds { grams: Map<Text, Range>, balls: Map<Text, Range> }
data Amounts is Json { sizes: List<SizeNeeds> }

// Starts the server, and waits until it says that it's ready.
fn start() -> exec.Child {
  program = settings.program("PROGRAM") else panic("PROGRAM isn't set")
  options = exec.Start { output: :pipe, error: :inherit, overrides: exec.any_environment() }
  :started(server) = exec.start(program, options) else panic("the server didn't start")
  if Exec.stream(server, :output)?.next() is none { panic("the server didn't start") }
  server
}

data Run { stitches: Map<Text, Int> }
data Section { name: Text, rows: List<Run> }
data Garment { name: Text, sections: List<Section> }
data Label { grams: Int, meters: Int }

data Pattern is Json {
  title: Text,
  colors: List<Text>,
  sizes: List<Garment>,
  labels: Map<Text, Label>,
}

// It has 30 sizes and 100 parts, and takes nearly 1 MiB. Every row has 100 stitches of color 0.
fn largest_pattern() -> Pattern {
  sections = List.filled_by(section_count, number => {
    var stitches: Map<Text, Int> = Map.of_pairs([("color 0", 100)])
    for i in 0..if number < 10 { 3 } else { 2 } {
      stitches["color {1 + (number + i) % (color_count - 1)}"] = 100
    }

    Section { name: "section {number}", rows: List.filled(rows_per_section, Run { stitches }) }
  })

  colors = List.filled_by(color_count, i => "color {i}")
  Pattern {
    title: "Kirjoneule",
    colors,
    sizes: List.filled_by(30, i => Garment { name: "size {i}", sections }),
    labels: Map.of(colors, color => (color, Label { grams: 10_000, meters: 100_000 })),
  }
}

// Knits a row of 3 g between weighings, from balls of 30 g. The first is mistyped as 10,000 g.
fn knit(api: web.Client, project: Str) {
  for i in 0..color_count {
    unopened = json.object().put("color", "color {i}").put("count", 1_000)
    _ = api.post_json<Saved>("/projects/{project}/unopened", unopened.finish())
  }

  for i in 0..color_count * ball_count {
    ball = json.object()
      .put("color", "color {i / ball_count}")
      .put("name", "{i % ball_count}")
      .put("grams", if i == 0 { 10_000 } else { 30 })
      .put("opened", true)
    _ = api.post_json<Saved>("/projects/{project}/balls", ball.finish())
  }

  for i in 0..weighing_count {
    report = json.object()
      .put("section", "section {i / rows_per_section}")
      .put("row", i % rows_per_section + 1)
    _ = api.post_json<Saved>("/projects/{project}/reached", report.finish())

    var balls = Map<Text, Int>()
    for ball in 0..ball_count {
      balls["{ball}"] = (30 * (ball + 1) - 3 * (i + 1)).clamp(0, 30)
    }

    weighing = json.object().put("color", "color 0").put("balls", balls)
    _ = api.post_json<Saved>("/projects/{project}/weighings", weighing.finish())
  }
}

fn main() {
  url = settings.url("URL") else panic("URL isn't set")
  var api = web.Client { site: web.site(url) }, server = start()
  login = Login { name: "aino", password: "a long password" }
  token = api.post_json<Joined>("/join", json.encode(login)).token
  api.auth = web.bearer_from_secret(copy token, url)

  pattern = api.post_json<Saved>("/patterns", json.encode(largest_pattern())).id
  cast_on = json.object().put("pattern_id", pattern).put("size", "size 0")
  project = api.post_json<Saved>("/projects", cast_on.finish()).id
  knit(api, project)

  correction = json.object().put("color", "color 0").put("name", "0").put("grams", 30)
  corrected = api.post_json<Project>("/projects/{project}/balls/corrected", correction.finish())
  if corrected.yarn[0].used_grams != 1_500.0 { panic("the correction is wrong") }

  forecast = api.get_json<Forecast>("/projects/{project}/forecast")
  main_color = forecast.colors[0]
  if main_color.stitches_left != 1_000 or main_color.verdict != "enough" {
    panic("the forecast is wrong")
  }

  if main_color.left_grams != 9_001_500.0 { panic("the unopened balls are miscounted") }

  size = api.get_json<Amounts>("/patterns/{pattern}/amounts").sizes[29]
  if size.balls.get("color 0")?.high != 1.0 { panic("the amount in balls is wrong") }
  if not (size.grams.get("color 0") is some(grams) and 1_500.0 < grams.expected < 1_560.0) {
    panic("the amounts are wrong")
  }

  _ = exec.stop(server, :kill, 0s)
  server = start()
  if api.get_json<Forecast>("/projects/{project}/forecast") != forecast { panic("data was lost") }

  // On Windows, :term is a kill.
  stopped = exec.stop(server, :term, 10s)
  if stopped is not :exited(0) and Process.system() is not :windows {
    panic("the server didn't stop cleanly")
  }
}
