// Who may see what. Handlers look inside projects only through these functions.
import error
import server/http
import server/private_rows { Private, Reader }
import server/saved_state { Tx }
import ./pattern { Pattern }
import ./project { Project }
import ./state { State }
import ./work { Measurement, Parts }

// Who is asking. The field is private, so that handlers can't read a row themselves.
pub check Viewer { reader: Reader }

pub fn viewer_for(caller: http.SignedIn<Text>) -> Viewer {
  claim result.reader.owner == caller.id

  Viewer { reader: private_rows.read_as(caller.id) }
}

// Who a change is for, which a handler can't set.
pub fn writer_for(tx: Tx) -> Viewer {
  claim result.reader.owner == tx.user_id

  Viewer { reader: private_rows.read_as(tx.user_id) }
}

// The key of one of the viewer's projects.
pub fn Viewer.key(self, id: Str) -> (Text, Text) { (@reader.owner, id) }

// Returns none if the viewer may not see this project.
pub fn read_project(viewer: Viewer, stored: Private<Project>) -> Project? {
  claim if result is not none { stored.owner == viewer.reader.owner }

  stored.read(viewer.reader)
}

// Someone else's project gets 404, as if it didn't exist.
pub fn find_project(state: State, viewer: Viewer, id: Str) -> Project {
  stored = error.found(state.projects.get(viewer.key(id)))
  error.found(read_project(viewer, stored))
}

// The measurements of each of a pattern's projects. This is all that's ever read from other
// members' projects. For a forecast, the project whose key is `forecast_for` is left out, and its
// knitter's others are taken as they stand now.
pub fn measure_pool(
  state: State,
  pattern_id: Str,
  pattern: Pattern,
  parts: Parts,
  forecast_for: (Text, Text)? = none,
) -> List<List<Measurement>> {
  var pool = List<List<Measurement>>()
  for row in state.projects.all_with_key(it => it.pattern, pattern_id) {
    (knitter, id) = row.key()
    is_own = forecast_for?.0 == knitter
    if is_own and forecast_for?.1 == id { continue }
    stored = row.value()
    project =
      stored.read(private_rows.read_as(knitter)) else panic("a project is under its knitter")
    garment = project.garment_in(pattern)
    pool.push(
      if is_own {
        parts.measure_own(project, garment).counting
      } else {
        parts.measure(project, garment)
      }
    )
  }

  pool
}
