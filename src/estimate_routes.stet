// The routes that show what has been learned. They learn afresh from the saved weighings each time,
// so one that's undone or deleted leaves no trace.
import server/http { Request, SignedIn }
import server/verbs { Verbs }
import ./access
import ./forecast { Forecast }
import ./model { learn }
import ./state { database }
import ./work { Parts }

pub fn add_routes(edit router: http.Router<Text>) {
  router.read("GET /projects/:id/forecast", show_forecast)
}

fn show_forecast(caller: SignedIn<Text>, request: Request, id: Str) -> Forecast {
  database.read(request, state => {
    project = access.find_project(state, access.viewer_for(caller), id)
    pattern = state.pattern_of(project)
    (garment, parts) = (project.garment_in(pattern), Parts(pattern))
    others = access.measure_pool(state, project.pattern_id, pattern, parts, except: id)
    Forecast(project, garment, parts, learn(parts, others, parts.measure(project, garment)))
  })
}
