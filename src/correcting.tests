// Correcting a ball's starting weight, through the routes. The pattern has a body of 100 rows of
// 200 stitches and a sleeve of 100 rows of 100, in a grey that's labeled 50 g and 100 m.
import random { Rng }
import tasks
import server/scenarios { Reply, power_loss, start }
import ./grams { Grams }
import ./samples { labeled_usva }
import ./scenes {
  Knitter, alone, is_within_a_gram, number_at, refusal, sign_up, start_project, with_server,
  yarn_in,
}

fn opening(unopened: Int, grams: Grams) -> Knitter {
  aino = alone()
  _ = aino.set_unopened("grey", unopened)
  expect aino.open_ball("grey", "a", grams).status() == 200
  aino
}

fn balls_in(project: Reply) -> Text { project.json_at("yarn.0.balls") }

test "a ball that was typed too light no longer passes for enough" with scenarios {
  with_server(() => {
    aino = opening(unopened: 5, grams: 42)
    aino.weigh_at(10, 32)
    expect aino.verdict() == "enough" and is_within_a_gram(aino.designers_amount(), 150.0)

    corrected = aino.correct_ball("grey", "a", 52)
    expect corrected.status() == 200 and corrected.body == aino.project().body
    expect yarn_in(corrected) == "4 unopened, 232.00 left, 20.00 used"
    expect balls_in(corrected) == `{"a":32.00}`
    expect aino.verdict() == "short" and aino.needs_about(280.0)
    expect aino.to_buy() == `{"expected":1,"high":3}`
    expect is_within_a_gram(aino.designers_amount(), 300.0)
  })
}

test "a ball that was typed too heavy is put right for others too" with scenarios {
  with_server(() => {
    aino = opening(unopened: 7, grams: 520)
    aino.weigh_at(10, 32)
    aino.weigh_at(20, 12)
    expect yarn_in(aino.correct_ball("grey", "a", 52)) == "6 unopened, 312.00 left, 40.00 used"
    expect aino.verdict() == "uncertain"
    expect aino.needs_about(260.0) and is_within_a_gram(aino.need("high"), 327.0)
    expect start_project(sign_up("eero"), aino.pattern_id()).needs_about(300.0)
  })
}

// Ball "b" weighs 50 g, but has been opened at 100 g.
fn second_ball_mistyped() -> Knitter {
  aino = opening(unopened: 7, grams: 50)
  aino.weigh_at(20, 10)
  expect yarn_in(aino.open_ball("grey", "b", 100)) == "5 unopened, 360.00 left, 40.00 used"
  expect aino.verdict() == "enough"
  aino
}

test "a ball that hasn't been weighed weighs the corrected amount" with scenarios {
  with_server(() => {
    aino = second_ball_mistyped()
    corrected = aino.correct_ball("grey", "b", 50)
    expect balls_in(corrected) == `{"a":10.00,"b":50.00}`
    expect yarn_in(corrected) == "5 unopened, 310.00 left, 40.00 used"
    expect aino.verdict() == "uncertain"
  })
}

test "undoing a weighing doesn't undo a correction" with scenarios {
  with_server(() => {
    aino = second_ball_mistyped()
    aino.knit_to("body", 30)
    aino.weigh_balls([("a", 0), ("b", 40)])
    aino.knit_to("body", 40)
    aino.weigh_balls([("b", 20)])
    expect aino.used() == "130.00"
    expect yarn_in(aino.correct_ball("grey", "b", 50)) == "5 unopened, 270.00 left, 80.00 used"
    expect aino.needs_about(220.0) and is_within_a_gram(aino.need("high"), 284.0)

    expect balls_in(aino.undo_weighing()) == `{"a":0.00,"b":40.00}`
    undone = aino.undo_weighing()
    expect balls_in(undone) == `{"a":10.00,"b":50.00}`
    expect yarn_in(undone) == "5 unopened, 310.00 left, 40.00 used"
  })
}

test "whatever fails, a correction is kept, and its retry doesn't undo a later one" with scenarios {
  with_server(() => {
    aino = alone()
    _ = aino.add_ball("grey", "a", 100)
    retrying = Knitter { ..aino, client: aino.client.with_header("idempotency-key", "once") }
    reply = simulate(() => retrying.correct_ball("grey", "a", 102))
    if reply.end is :status(200) { expect balls_in(aino.project()) == `{"a":102.00}` }

    expect balls_in(retrying.correct_ball("grey", "a", 102)) == `{"a":102.00}`
    expect balls_in(aino.correct_ball("grey", "a", 103)) == `{"a":103.00}`
    expect retrying.correct_ball("grey", "a", 102).status() == 200
    expect balls_in(aino.project()) == `{"a":103.00}`
    power_loss()
    start([])
    expect balls_in(aino.project()) == `{"a":103.00}`
  })
}

test "a correction that's refused changes nothing" with scenarios {
  with_server(() => {
    aino = alone()
    before = aino.add_ball("grey", "a", 100)
    expect refusal(aino.correct_ball("grey", "z", 50)) == "409 unknown_ball"
    for grams in ["-1", "10000.01", "52.001", "null"] {
      body = "\{\"color\":\"grey\",\"name\":\"a\",\"grams\":{grams}}"
      expect aino.client.post("{aino.path}/balls/corrected", body).status() == 400
    }

    expect refusal(aino.correct_ball("red", "a", 50)) == "400 unknown_color"
    expect Knitter { ..aino, client: sign_up("eero") }.correct_ball("grey", "a", 50).status() == 404
    expect aino.project().body == before.body

    expect balls_in(aino.correct_ball("grey", "a", 0)) == `{"a":0.00}`
    expect balls_in(aino.correct_ball("grey", "a", 10_000)) == `{"a":10000.00}`
  })
}

test "a weight that's too low for a weighing is refused, until that's undone" with scenarios {
  with_server(() => {
    aino = second_ball_mistyped()
    aino.knit_to("body", 30)
    aino.weigh_balls([("a", 0), ("b", 90)])
    before = aino.project()
    expect refusal(aino.correct_ball("grey", "b", 50)) == "409 lighter_than_weighed"
    expect aino.project().body == before.body
    _ = aino.undo_weighing()
    expect yarn_in(aino.correct_ball("grey", "b", 50)) == "5 unopened, 310.00 left, 40.00 used"
  })
}

test "of a correction and a weighing that clash and arrive together, one is refused"
    with scenarios {
  with_server(() => {
    aino = opening(unopened: 1, grams: 100)
    (weighed, corrected) = simulate(only: [], () => {
      tasks.all(() => aino.weigh("grey", [("a", 60)]), () => aino.correct_ball("grey", "a", 50))
    })

    if weighed.status() == 200 {
      expect refusal(corrected) == "409 lighter_than_weighed"
      expect yarn_in(aino.project()) == "0 unopened, 60.00 left, 40.00 used"
    } else {
      expect refusal(weighed) == "409 heavier_than_before"
      expect yarn_in(aino.project()) == "0 unopened, 50.00 left, 0.00 used"
    }
  })
}

// What a knitter and another member are shown, without the ids of their pattern and projects.
fn answers(knitter: Knitter, other: Knitter) -> List<Text> {
  amounts = knitter.amounts()
  [
    knitter.project().json_at("yarn"),
    knitter.forecast().body,
    other.forecast().body,
    amounts.json_at("sizes"),
    amounts.json_at("rates"),
  ]
}

type Report = reach(Int) | unravel(Int) | open(Text, Grams) | weigh(List<(Text, Grams)>) | undo

fn Knitter.send(self, report: Report) -> Bool {
  reply = match report {
    :reach(row) => @reach("body", row)
    :unravel(rows) => @unravel("body", rows)
    :open(name, grams) => @open_ball("grey", name, grams)
    :weigh(balls) => @weigh("grey", balls)
    :undo => @undo_weighing()
  }

  reply.status() == 200
}

fn draw_report(edit rng: Rng, project: Reply, names: [Text]) -> Report {
  match rng.below(12) {
    0..=3 => :reach(project.int_at("sections.0.rows") + rng.below(8))
    4 => :unravel(rng.below(6))
    5 | 6 => :open("ball{names.size}", Grams.units(rng.between(4_800, 5_200)))
    7 => :undo
    else => :weigh(names.map(name => {
      units = (100.0 * number_at(project, "yarn.0.balls.{name}")).to_int() else panic("it's grams")
      (name, Grams.units(max(units - rng.between(-300, 900), 0)))
    }))
  }
}

// Aino types each ball right, and Eero makes the same reports with each one wrong. He puts them
// right now and then, and whenever a report is refused because of them.
test "after correcting, everyone is told just what they would have been without the slips" (
  seed: u64,
) with scenarios {
  with_server(() => {
    (aino, liisa, client) = (alone(), sign_up("liisa"), sign_up("eero"))
    eero = start_project(client, client.post("/patterns", labeled_usva).text_at("id"))
    (hers, his) = (start_project(liisa, aino.pattern_id()), start_project(liisa, eero.pattern_id()))
    for knitter in [aino, eero] { _ = knitter.set_unopened("grey", 8) }

    var rng = random.new(seed), names = List<Text>(), slips = List<Slip>()
    for step in 0..40 {
      report = draw_report(edit rng, aino.project(), names)
      if aino.send(report) {
        if report is :open(name, grams) {
          slip = Slip { name, grams, typed: [0, grams - 10, grams + 2, grams * 10][rng.below(4)] }
          expect eero.send(:open(name, slip.typed))
          names.push(name)
          slips.push(slip)
        } else if not eero.send(report) {
          eero.put_right(edit slips)
          expect eero.send(report)
        }
      }

      if step == 39 or rng.chance(0.15) {
        eero.put_right(edit slips)
        expect answers(eero, his) == answers(aino, hers)
      }
    }
  })
}

data Slip { name: Text, grams: Grams, typed: Grams }

// Raises the balls that were typed too light before it lowers the others.
fn Knitter.put_right(self, edit slips: List<Slip>) {
  for slip in slips.sorted_by(it => it.typed > it.grams) {
    expect @correct_ball("grey", slip.name, slip.grams).status() == 200
  }

  slips.clear()
}
