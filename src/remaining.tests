import ./grams { Grams }
import ./pattern { Pattern }
import ./project { Project, cast_on }
import ./samples { sweater }
import ./stash { BallGrams }

// The rows of the body that the grey has to do for, if unraveled yarn is used again and if it
// isn't.
fn rows_to_cover(project: Project, pattern: Pattern) -> (Int, Int) {
  (garment, parts) = (project.garment_in(pattern), Parts(pattern))
  remaining = Remaining(parts, garment, project.progress, "grey", project.stashes["grey"])
  (body_rows_in(remaining.if_reused), body_rows_in(remaining.if_lost))
}

fn body_rows_in(work: Work) -> Int { work.filter(it => it.part == 1).sum(it => it.stitches) / 220 }

type Row = Size where it <= 100
type Step = go_to(Row) | weigh | undo

test "knitting since the weighing still needs its yarn, and unraveled yarn isn't relied on" (
  steps: List<Step>,
) {
  pattern = sweater()
  (garment, body) = (pattern.sizes[0], pattern.sizes[0].sections[1])
  var project = cast_on("kuura", pattern, "M") else panic("that's one of its sizes")

  // Every row that the knitter has stood at, and where among them each weighing was.
  var rows: List<Int> = [0], weighings = List<Int>()
  for step in steps {
    standing = rows[rows.size - 1]
    match step {
      :go_to(row) => {
        if row < standing {
          project.unravel(garment, body, standing - row)
        } else {
          project.reach(garment, body, row)
        }

        rows.push(row)
      }
      :weigh => {
        project.change_stash("grey", it => it.weigh(Map(), [0, 220 * standing, 0]))
        weighings.push(rows.size - 1)
      }
      :undo => if weighings.pop() is not none {
        project.change_stash("grey", it => it.undo_weighing())
      }
    }

    since = rows[(weighings.last() else 0)..]
    knitted = (since.max() else panic("there's a row")) - since[0]
    expect rows_to_cover(project, pattern) == (100 - since[0], knitted + 100 - rows[rows.size - 1])
  }
}

// The Bool is whether unraveled yarn is added as a new ball, or else wound back onto an old one.
type Report = go_to(Row, Bool) | buy | weigh | undo

// The yarn is counted in rows of the body, at 1 g each.
test "the yarn that the high estimate leaves over is really there, wherever unraveled yarn goes" (
  joining_row: Row,
  reports: List<Report>,
) {
  pattern = sweater()
  (garment, body) = (pattern.sizes[0], pattern.sizes[0].sections[1])
  var project = cast_on("kuura", pattern, "M") else panic("that's one of its sizes")
  var in_hand = 100
  project.reach(garment, body, joining_row)
  project.add_grey(in_hand)
  project.weigh_grey(in_hand)
  for report in reports {
    standing = project.progress.rows_in(body)
    match report {
      :go_to(row, is_new_ball) => {
        in_hand += standing - row
        if row < standing {
          project.unravel(garment, body, standing - row)
          if is_new_ball { project.add_grey(standing - row) }
        } else {
          project.reach(garment, body, row)
        }
      }
      :buy => {
        in_hand += 20
        project.add_grey(20)
      }
      :weigh => project.weigh_grey(in_hand)
      :undo => if project.count_weighings() > 1 {
        project.change_stash("grey", it => it.undo_weighing())
      }
    }

    shown_over = project.stashes["grey"].left() - Grams(rows_to_cover(project, pattern).1)
    expect shown_over <= Grams(in_hand - (100 - project.progress.rows_in(body)))
  }
}

fn Project.add_grey(edit self, grams: Int) {
  @change_stash("grey", it => it.add_ball("{it.balls.size}", Grams(grams), has_begun: true))
}

// All of the yarn is weighed with the first ball. A late joiner's weighing may be refused.
fn Project.weigh_grey(edit self, grams: Int) {
  stitches = @progress.stitches_by_section(sweater().sizes[0], "grey")
  @change_stash("grey", stash => {
    readings = Map.of(stash.balls.keys(), name => {
      (name, BallGrams(if name == "0" { Grams(grams) } else { 0 }))
    })

    stash.weigh(readings, stitches) catch :heavier_than_before {}
  })
}
