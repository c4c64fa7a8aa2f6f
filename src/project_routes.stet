// The routes that start, show and delete a member's projects.
import error
import json { Json }
import server/http { Created, Reply, Request, Response, SignedIn }
import server/private_rows { Private }
import server/verbs { Verbs }
import ./access
import ./project { cast_on }
import ./project_view { ProjectView }
import ./state { database }

// Each forecast studies all of a pattern's projects.
const max_projects_per_pattern = 500

pub fn add_routes(edit router: http.Router<Text>) {
  router.write("POST /projects", start)
  router.read("GET /projects", list)
  router.read("GET /projects/:id", show)
  router.write("DELETE /projects/:id", delete)
}

data NewProject is Json { pattern_id: Text, size: Text }

fn start(caller: SignedIn<Text>, request: Request, new: NewProject) -> Response {
  database.write(request, caller, (state, tx) => {
    pattern = error.found(state.patterns.get(new.pattern_id)).pattern
    project = cast_on(new.pattern_id, pattern, new.size)
      else fail error.bad_request("The pattern has no such size.", code: "unknown_size")

    if state.count_projects(new.pattern_id) >= max_projects_per_pattern {
      fail error.conflict("This pattern has too many projects.", code: "too_many_projects")
    }

    id = tx.new_id()
    state.projects.insert(access.writer_for(tx).key(id), Private(tx.user_id, project))
    Created(ProjectView(id, project, project.garment_in(pattern))).respond()
  })
}

data ProjectSummary { id: Text, pattern_id: Text, size: Text }
data ProjectList is Json { projects: List<ProjectSummary> }

fn list(caller: SignedIn<Text>, request: Request) -> ProjectList {
  database.read(request, state => {
    viewer = access.viewer_for(caller)
    projects = state.projects.all().under(caller.id).keys().map(((_, id)) => {
      project = access.find_project(state, viewer, id)
      ProjectSummary { id, pattern_id: project.pattern_id, size: project.size }
    })

    ProjectList { projects }
  })
}

fn show(caller: SignedIn<Text>, request: Request, id: Str) -> ProjectView {
  database.read(request, state => {
    project = access.find_project(state, access.viewer_for(caller), id)
    ProjectView(id, project, project.garment_in(state.pattern_of(project)))
  })
}

fn delete(caller: SignedIn<Text>, request: Request, id: Str) -> Response {
  database.write(request, caller, (state, tx) => {
    viewer = access.writer_for(tx)
    _ = access.find_project(state, viewer, id)
    state.projects.remove(viewer.key(id))
    http.empty(204)
  })
}
