// What one color's weighings do to another color's estimate.
import json
import server/scenarios
import ./label { Label }
import ./pattern { Garment, Name, Pattern, RowCount, Run, Section, StitchCount }
import ./scenes { Knitter, first_knitter, number_at, sign_up, start_project, with_server }
import ./stash { Grams }

const contrasts: List<Name> = ["red", "green", "white"]

fn rows_of(color: Str, repeat: RowCount, stitches: StitchCount) -> Run {
  Run { repeat, stitches: Map.of_pairs([(Text(color), stitches)]) }
}

fn body() -> Section { Section { name: "body", rows: [rows_of("grey", 100, 200)] } }

fn sleeve() -> Section {
  Section { name: "sleeve", rows: [rows_of("grey", 100, 100)] }
}

fn motif(colors: [Name]) -> Section {
  var run = rows_of("grey", 60, 170)
  for color in colors { run.stitches[color] = 10 }

  Section { name: "motif", rows: [run] }
}

fn stripes(colors: [Name]) -> List<Run> { colors.map(color => rows_of(color, 30, 200)) }
fn collar(colors: [Name]) -> Section { Section { name: "collar", rows: stripes(colors) } }

fn pattern_of(colors: [Name], sections: List<Section>) -> Pattern {
  var all: List<Name> = ["grey"]
  all.extend(colors)
  Pattern { title: "Kukka", colors: all, sizes: [Garment { name: "M", sections }] }
}

fn labeled(take pattern: Pattern) -> Text {
  pattern.labels = Map.of(pattern.colors, color => (Text(color), Label { grams: 50, meters: 100 }))
  json.encode(pattern)
}

// Adds 50 g of each other color, knits the body and one more section, and weighs every color once.
fn Knitter.knit_once(self, grey: (Grams, Grams), section: Section, others_left: Grams) {
  (added, left) = grey
  _ = @add_ball("grey", "a", added)
  for color in contrasts { _ = @add_ball(color, "a", 50) }

  _ = @reach("body", 100)
  _ = @reach(section.name, section.row_count())
  expect @weigh("grey", [("a", left)]).status() == 200
  for color in contrasts { expect @weigh(color, [("a", others_left)]).status() == 200 }
}

fn Knitter.designers_amount(self, color: Str) -> F64 {
  number_at(@amounts(), "sizes.0.grams.{color}.expected")
}

fn is_near(grams: F64, due: F64) -> Bool { (grams / due - 1.0).abs() <= 0.1 }

test "weighing an intarsia motif's colors leaves the main color's estimate alone" with scenarios {
  with_server(() => {
    aino = first_knitter(labeled(pattern_of(contrasts, [body(), motif(contrasts)])))
    _ = aino.set_unopened("grey", 5)
    eero = start_project(sign_up("eero"), aino.pattern_id())
    eero.knit_once(grey: (400, 98), motif(contrasts), others_left: 44)

    expect aino.forecast().text_at("colors.0.verdict") == "short"
    expect is_near(aino.need("expected"), 302.0) and is_near(aino.designers_amount("grey"), 302.0)
    for i, color in contrasts {
      expect 4.0 <= number_at(aino.forecast(), "colors.{i + 1}.needed_grams.expected") <= 9.0
      expect 4.0 <= aino.designers_amount(color) <= 9.0
    }
  })
}

test "so it does in the forecast of someone who knits alone" with scenarios {
  with_server(() => {
    aino = first_knitter(labeled(pattern_of(contrasts, [body(), motif(contrasts), sleeve()])))
    aino.knit_once(grey: (342, 40), motif(contrasts), others_left: 44)
    expect aino.forecast().text_at("colors.0.verdict") == "short"
    expect 80.0 <= aino.need("expected") <= 120.0
  })
}

test "so does weighing lighter contrast yarns, in a pattern without labels" with scenarios {
  with_server(() => {
    aino = first_knitter(json.encode(pattern_of(contrasts, [body(), collar(contrasts)])))
    for name in ["eero", "liisa", "matti"] {
      other = start_project(sign_up(name), aino.pattern_id())
      other.knit_once(grey: (400, 200), collar(contrasts), others_left: 35)
    }

    _ = aino.add_ball("grey", "a", 190)
    expect is_near(aino.designers_amount("grey"), 200.0)
    expect aino.forecast().text_at("colors.0.verdict") != "enough"
  })
}
