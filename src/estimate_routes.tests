import json
import server/scenarios { TestClient, power_loss, start }
import ./grams { Grams }
import ./pattern { Garment, Pattern, Section, StitchCount }
import ./samples { run }
import ./scenes {
  Knitter, new_knitter, number_at, publish_sweater, sign_up, start_project, with_server,
}

fn Knitter.verdicts(self) -> Text {
  reply = @forecast()
  "{reply.text_at("colors.0.verdict")} + {reply.text_at("colors.1.verdict")} = {reply.text_at("verdict")}"
}

// Knits a whole sweater from 310 g of grey and 30 g of white.
fn Knitter.knit_it_all(self) {
  _ = @add_ball("grey", "a", 400)
  _ = @add_ball("white", "a", 50)
  _ = @reach("hem", 20)
  _ = @weigh("grey", [("a", 364)])
  _ = @reach("body", 100)
  _ = @weigh("grey", [("a", 144)])
  _ = @reach("yoke", 30)
  _ = @weigh("grey", [("a", 90)])
  _ = @weigh("white", [("a", 20)])
}

// Aino has finished the sweater, and Eero has just cast on.
fn leader_and_follower() -> (Knitter, Knitter) {
  designer = sign_up("aino")
  pattern_id = publish_sweater(designer)
  aino = start_project(designer, pattern_id)
  aino.knit_it_all()
  (aino, start_project(sign_up("eero"), pattern_id))
}

test "until someone has weighed their knitting, no amount is called enough" with scenarios {
  with_server(() => {
    aino = new_knitter("aino")
    _ = aino.add_ball("grey", "cone", 10_000)
    expect aino.verdicts() == "unknown + unknown = unknown"
    expect aino.forecast().json_at("colors.0.needed_grams") == "null"
  })
}

test "one knitter's weighings warn another before the first stitch" with scenarios {
  with_server(() => {
    (aino, eero) = leader_and_follower()
    expect aino.verdicts() == "finished + finished = finished"

    _ = eero.add_ball("grey", "a", 500)
    _ = eero.add_ball("white", "a", 25)
    expect eero.verdicts() == "enough + short = short"
    _ = eero.add_ball("white", "b", 10)
    expect eero.verdicts() == "enough + uncertain = uncertain"
    _ = eero.add_ball("white", "c", 25)
    expect eero.verdicts() == "enough + enough = enough"

    _ = aino.client.delete(aino.path)
    expect eero.verdicts() == "unknown + unknown = unknown"
  })
}

test "after the hem, a loose knitter is short of what does for a tight one" with scenarios {
  with_server(() => {
    (_, eero) = leader_and_follower()
    _ = eero.add_ball("grey", "a", 350)
    _ = eero.reach("hem", 20)
    _ = eero.weigh("grey", [("a", 304)])
    expect eero.forecast().text_at("colors.0.verdict") == "short"

    _ = eero.undo_weighing()
    _ = eero.weigh("grey", [("a", 320)])
    expect eero.forecast().text_at("colors.0.verdict") == "enough"
  })
}

test "a forecast is the same after knitting a few rows again, and after a power loss"
    with scenarios {
  with_server(() => {
    (_, eero) = leader_and_follower()
    _ = eero.add_ball("grey", "a", 350)
    _ = eero.reach("body", 50)
    _ = eero.weigh("grey", [("a", 240)])
    before = eero.forecast()
    expect before.int_at("colors.0.stitches_left") == 19_000

    _ = eero.unravel("body", 10)
    expect eero.forecast().int_at("colors.0.stitches_left") == 21_200
    _ = eero.reach("body", 50)
    power_loss()
    start([])
    expect eero.forecast().body == before.body
  })
}

test "yarn isn't relied on from rows that were knitted and unraveled since the weighing"
    with scenarios {
  with_server(() => {
    aino = new_knitter("aino")
    _ = aino.add_ball("grey", "a", 420)
    _ = aino.reach("body", 20)
    _ = aino.weigh("grey", [("a", 376)])
    _ = aino.reach("body", 90)
    expect aino.forecast().text_at("colors.0.verdict") == "enough"

    // The ball has 222 g now, and the rest takes 256 g.
    _ = aino.unravel("body", 70)
    expect aino.forecast().text_at("colors.0.verdict") == "uncertain"
  })
}

test "yarn that was unraveled and thrown away isn't charged to the standing rows" with scenarios {
  with_server(() => {
    aino = new_knitter("aino")
    _ = aino.add_ball("grey", "a", 500)
    _ = aino.reach("body", 10)
    _ = aino.weigh("grey", [("a", 478)])
    _ = aino.reach("body", 50)
    _ = aino.unravel("body", 35)
    _ = aino.weigh("grey", [("a", 390)])

    // The rest takes 267 g.
    expect aino.forecast().text_at("colors.0.verdict") == "enough"
  })
}

// Each size has a body of 100 rows, and then 40 with a white motif of this many stitches.
fn publish_motif(designer: TestClient, white: StitchCount) -> Text {
  widths: List<(Text, StitchCount)> = [("S", 160), ("M", 320)]
  sizes = widths.map(((name, width)) => {
    body = Section { name: "body", rows: [run(100, width, 0)] }
    motif = Section { name: "motif", rows: [run(40, width - white, white)] }
    Garment { name, sections: [body, motif] }
  })

  pattern = Pattern { title: "Tähti", colors: ["grey", "white"], sizes }
  designer.post("/patterns", json.encode(pattern)).text_at("id")
}

// A stitch takes 0.01 g, and being carried behind one takes 0.003 g.
fn Knitter.knit_body(self, width: Int) {
  _ = @add_ball("grey", "a", 900)
  for row in 20..=100 by 20 {
    _ = @reach("body", row)
    _ = @weigh("grey", [("a", Grams.units(90_000 - row * width))])
  }
}

test "a color that's carried further in a larger size isn't taken to need the same" with scenarios {
  with_server(() => {
    aino = sign_up("aino")
    pattern_id = publish_motif(aino, white: 30)
    for _ in 0..8 {
      small = start_project(aino, pattern_id, "S")
      small.knit_body(160)
      _ = small.add_ball("white", "a", 50)
      _ = small.reach("motif", 40)
      _ = small.weigh("white", [("a", 22.4)])
    }

    eero = start_project(sign_up("eero"), pattern_id)
    eero.knit_body(320)
    _ = eero.add_ball("white", "a", 40)  // It takes 46.8 g.
    expect eero.forecast().text_at("colors.1.verdict") == "short"
  })
}

test "a color with few stitches in a row is taken to be carried behind the rest" with scenarios {
  with_server(() => {
    designer = sign_up("aino")
    aino = start_project(designer, publish_motif(designer, white: 20))
    aino.knit_body(320)
    _ = aino.add_ball("white", "a", 35)  // It takes 44 g.
    expect aino.forecast().text_at("colors.1.verdict") == "short"

    // If it's intarsia, one weighing shows that, and the other half takes another 4 g.
    _ = aino.reach("motif", 20)
    _ = aino.weigh("white", [("a", 31)])
    expect 4.0 <= number_at(aino.forecast(), "colors.1.needed_grams.expected") < 4.5
  })
}

test "a designer gets amounts even for a size that nobody has knitted" with scenarios {
  with_server(() => {
    aino = sign_up("aino")
    pattern_id = publish_sweater(aino)
    path = "/patterns/{pattern_id}/amounts"
    expect aino.get(path).json_at("sizes.1")
      == `{"size":"L","grams":{"grey":null,"white":null},`
        + `"meters":{"grey":null,"white":null},"balls":{"grey":null,"white":null}}`

    for name in ["eero", "liisa"] { start_project(sign_up(name), pattern_id).knit_it_all() }

    reply = aino.get(path)
    expect reply.int_at("projects") == 2 and reply.int_at("rates.1.measurements") == 2
    expect 0.0098 < number_at(reply, "rates.1.grams_per_stitch") < 0.0102
    expect 305.0 < number_at(reply, "sizes.0.grams.grey.expected") < 315.0
    expect 366.0 < number_at(reply, "sizes.1.grams.grey.expected") < 378.0
    expect 420.0 < number_at(reply, "sizes.1.grams.grey.high") < 550.0
    expect 35.0 < number_at(reply, "sizes.1.grams.white.expected") < 37.0
  })
}
