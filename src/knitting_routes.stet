// The routes by which a knitter reports on a project. Each answers with the project as it then is.
import error
import json { Json }
import server/http { Request, Response, SignedIn }
import server/private_rows { Private }
import server/verbs { Verbs }
import ./access
import ./label { Label, LabelGrams, LabelMeters }
import ./pattern { Garment, Name, Section }
import ./progress { ProgressError }
import ./project { Project, UnknownColor }
import ./project_view { ProjectView }
import ./stash { BallCount, BallGrams, Stash, StashError }
import ./state { database }

const max_balls_per_color = 100
const max_weighings_per_project = 500

pub fn add_routes(edit router: http.Router<Text>) {
  router.write("POST /projects/:id/reached", reach)
  router.write("POST /projects/:id/unraveled", unravel)
  router.write("POST /projects/:id/label", set_label)
  router.write("POST /projects/:id/unopened", set_unopened)
  router.write("POST /projects/:id/balls", add_ball)
  router.write("POST /projects/:id/balls/corrected", correct_ball)
  router.write("DELETE /projects/:id/balls", remove_ball)
  router.write("POST /projects/:id/weighings", weigh)
  router.write("DELETE /projects/:id/weighings/latest", undo_weighing)
}

data Reached is Json { section: Text, row: Size }

fn reach(caller: SignedIn<Text>, request: Request, id: Str, report: Reached) -> Response {
  change_project(caller, request, id, (project, garment) => {
    section = find_section(garment, report.section)
    project.reach(garment, section, report.row) catch e { fail progress_refusal(e) }
  })
}

data Unraveled is Json { section: Text, rows: Size }

fn unravel(caller: SignedIn<Text>, request: Request, id: Str, report: Unraveled) -> Response {
  change_project(caller, request, id, (project, garment) => {
    section = find_section(garment, report.section)
    project.unravel(garment, section, report.rows) catch e { fail progress_refusal(e) }
  })
}

data NewLabel is Json { color: Text, grams: LabelGrams, meters: LabelMeters }

fn set_label(caller: SignedIn<Text>, request: Request, id: Str, new: NewLabel) -> Response {
  label = Label { grams: new.grams, meters: new.meters }
  change_project(caller, request, id, (project, _) => {
    change_stash(edit project, new.color, stash => stash.set_label(label))
  })
}

data Unopened is Json { color: Text, count: BallCount }

fn set_unopened(caller: SignedIn<Text>, request: Request, id: Str, report: Unopened) -> Response {
  change_project(caller, request, id, (project, _) => {
    change_stash(edit project, report.color, stash => stash.set_unopened(report.count))
  })
}

data NewBall is Json { color: Text, name: Name, grams: BallGrams, opened: Bool = false }

fn add_ball(caller: SignedIn<Text>, request: Request, id: Str, ball: NewBall) -> Response {
  change_project(caller, request, id, (project, garment) => {
    has_begun = project.progress.stitches_by_section(garment, ball.color).sum() > 0
    change_stash(edit project, ball.color, stash => {
      if ball.opened {
        stash.open_ball(ball.name, ball.grams, has_begun)
      } else {
        stash.add_ball(ball.name, ball.grams, has_begun)
      }
    })

    if project.stashes.any((_, stash) => stash.balls.size > max_balls_per_color) {
      fail error.conflict("This color has too many balls.", code: "too_many_balls")
    }
  })
}

data Corrected is Json { color: Text, name: Text, grams: BallGrams }

fn correct_ball(caller: SignedIn<Text>, request: Request, id: Str, ball: Corrected) -> Response {
  change_project(caller, request, id, (project, _) => {
    change_stash(edit project, ball.color, stash => stash.correct_ball(ball.name, ball.grams))
  })
}

data WhichBall is http.Query { color: Text, name: Text }

fn remove_ball(caller: SignedIn<Text>, request: Request, id: Str, ball: WhichBall) -> Response {
  change_project(caller, request, id, (project, _) => {
    change_stash(edit project, ball.color, stash => stash.remove_ball(ball.name))
  })
}

data NewWeighing is Json { color: Text, balls: Map<Text, BallGrams> }

fn weigh(caller: SignedIn<Text>, request: Request, id: Str, weighing: NewWeighing) -> Response {
  change_project(caller, request, id, (project, garment) => {
    if project.count_weighings() >= max_weighings_per_project {
      fail error.conflict("This project has too many weighings.", code: "too_many_weighings")
    }

    stitches = project.progress.stitches_by_section(garment, weighing.color)
    change_stash(edit project, weighing.color, stash => stash.weigh(weighing.balls, stitches))
  })
}

data WhichColor is http.Query { color: Text }

fn undo_weighing(caller: SignedIn<Text>, request: Request, id: Str, which: WhichColor) -> Response {
  change_project(caller, request, id, (project, _) => {
    change_stash(edit project, which.color, stash => stash.undo_weighing())
  })
}

fn change_project(
  caller: SignedIn<Text>,
  request: Request,
  id: Str,
  change: pure fn(edit Project, Garment) fails error.Error,
) -> Response {
  database.write(request, caller, (state, tx) => {
    viewer = access.writer_for(tx)
    var project = access.find_project(state, viewer, id)
    garment = project.garment_in(state.pattern_of(project))
    change(edit project, garment)
    state.projects.put(viewer.key(id), Private(tx.user_id, project))
    http.json_of(200, ProjectView(id, project, garment))
  })
}

fn change_stash(edit project: Project, color: Str, change: fn(edit Stash) fails StashError) {
  project.change_stash(color, change) catch e {
    match e {
      UnknownColor(_) =>
        fail error.bad_request("The pattern has no such color.", code: "unknown_color")
      StashError(cause) => fail stash_refusal(cause)
    }
  }
}

fn find_section(garment: Garment, name: Str) -> Section {
  garment.sections.first_where(section => section.name == name)
    else fail error.bad_request("This size has no such section.", code: "unknown_section")
}

fn progress_refusal(cause: ProgressError) -> error.Error {
  reason: error.Sentence = match cause {
    :past_last_row => "The section doesn't have that many rows."
    :behind_progress => "You're already past that row. To go back, post the rows as unraveled."
    :too_few_rows => "There aren't that many rows to unravel."
  }

  error.conflict(reason, code: "{cause}")
}

fn stash_refusal(cause: StashError) -> error.Error {
  reason: error.Sentence = match cause {
    :ball_exists => "This color already has a ball of that name."
    :unknown_ball => "This color has no such ball. Add a new ball at its full weight first."
    :ball_in_use => "Yarn has been used from that ball."
    :missing_ball => "List every ball of this color that had yarn left or hasn't been weighed, with 0 for an empty one."
    :heavier_than_before => "That's more yarn than you had. Add a new ball at its full weight first, or undo a mistyped weighing."
    :lighter_than_weighed => "At that weight, a weighing since would show more yarn than you had. Undo a mistyped weighing first."
    :no_weighing => "This color hasn't been weighed."
    :no_label => "This color has no label. Give it one first."
    :none_unopened => "This color has no unopened balls."
  }

  error.conflict(reason, code: "{cause}")
}
