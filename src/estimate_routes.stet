// The routes that show what has been learned. They learn afresh from the saved weighings each time,
// so one that's undone or deleted leaves no trace.
import error
import server/http { Request, SignedIn }
import server/verbs { Verbs }
import ./access
import ./forecast { Forecast }
import ./model { learn }
import ./requirements { Requirements }
import ./state { database }
import ./work { Parts }

pub fn add_routes(edit router: http.Router<Text>) {
  // The largest pool takes a second or two, which is more than an ordinary request is given.
  router.with(http.Options { time_limit: 30s }, group => {
    group.read("GET /projects/:id/forecast", show_forecast)
    group.read("GET /patterns/:id/amounts", show_amounts)
  })
}

fn show_forecast(caller: SignedIn<Text>, request: Request, id: Str) -> Forecast {
  database.read(request, state => {
    viewer = access.viewer_for(caller)
    project = access.find_project(state, viewer, id)
    pattern = state.pattern_of(project)
    (garment, parts) = (project.garment_in(pattern), Parts(pattern))
    others = access.measure_pool(state, project.pattern_id, pattern, parts, viewer.key(id))
    Forecast(project, garment, parts, learn(parts, others, parts.measure_own(project, garment)))
  })
}

fn show_amounts(_: SignedIn<Text>, request: Request, id: Str) -> Requirements {
  database.read(request, state => {
    pattern = error.found(state.patterns.get(id)).pattern
    parts = Parts(pattern)
    Requirements(pattern, parts, access.measure_pool(state, id, pattern, parts))
  })
}
