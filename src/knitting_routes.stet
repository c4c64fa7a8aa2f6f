// The routes by which a knitter reports on a project. Each answers with the project as it then is.
import error
import json { Json }
import server/http { Request, Response, SignedIn }
import server/private_rows { Private }
import server/verbs { Verbs }
import ./access
import ./pattern { Garment, Section }
import ./progress { ProgressError }
import ./project { Project }
import ./project_view { ProjectView }
import ./state { database }

pub fn add_routes(edit router: http.Router<Text>) {
  router.write("POST /projects/:id/reached", reach)
  router.write("POST /projects/:id/unraveled", unravel)
}

data Reached is Json { section: Text, row: Size }

fn reach(caller: SignedIn<Text>, request: Request, id: Str, report: Reached) -> Response {
  change_project(caller, request, id, (project, garment) => {
    section = find_section(garment, report.section)
    project.progress.reach(section, report.row) catch e { fail progress_refusal(e) }
  })
}

data Unraveled is Json { section: Text, rows: Size }

fn unravel(caller: SignedIn<Text>, request: Request, id: Str, report: Unraveled) -> Response {
  change_project(caller, request, id, (project, garment) => {
    section = find_section(garment, report.section)
    project.progress.unravel(section, report.rows) catch e { fail progress_refusal(e) }
  })
}

fn change_project(
  caller: SignedIn<Text>,
  request: Request,
  id: Str,
  change: pure fn(edit Project, Garment) fails error.Error,
) -> Response {
  database.write(request, caller, (state, tx) => {
    viewer = access.writer_for(tx)
    var project = access.find_project(state, viewer, id)
    garment = project.garment_in(state.pattern_of(project))
    change(edit project, garment)
    state.projects.put(viewer.key(id), Private(tx.user_id, project))
    http.json_of(200, ProjectView(id, project, garment))
  })
}

fn find_section(garment: Garment, name: Str) -> Section {
  garment.sections.first_where(section => section.name == name)
    else fail error.bad_request("This size has no such section.", code: "unknown_section")
}

fn progress_refusal(cause: ProgressError) -> error.Error {
  reason: error.Sentence = match cause {
    :past_last_row => "The section doesn't have that many rows."
    :behind_progress => "You're already past that row. To go back, post the rows as unraveled."
    :too_few_rows => "There aren't that many rows to unravel."
  }

  error.conflict(reason, code: "{cause}")
}
