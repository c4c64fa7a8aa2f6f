// Who may see what. Handlers look inside projects only through these functions.
import error
import server/http
import server/private_rows { Private, Reader }
import server/saved_state { Tx }
import ./project { Project }
import ./state { State }

// Who is asking. The field is private, so that handlers can't read a row themselves.
pub check Viewer { reader: Reader }

pub fn viewer_for(caller: http.SignedIn<Text>) -> Viewer {
  claim result.reader.owner == caller.id

  Viewer { reader: private_rows.read_as(caller.id) }
}

// Who a change is for, which a handler can't set.
pub fn writer_for(tx: Tx) -> Viewer {
  claim result.reader.owner == tx.user_id

  Viewer { reader: private_rows.read_as(tx.user_id) }
}

// The key of one of the viewer's projects.
pub fn Viewer.key(self, id: Str) -> (Text, Text) { (@reader.owner, id) }

// Returns none if the viewer may not see this project.
pub fn read_project(viewer: Viewer, stored: Private<Project>) -> Project? {
  claim if result is not none { stored.owner == viewer.reader.owner }

  stored.read(viewer.reader)
}

// Someone else's project gets 404, as if it didn't exist.
pub fn find_project(state: State, viewer: Viewer, id: Str) -> Project {
  stored = error.found(state.projects.get(viewer.key(id)))
  error.found(read_project(viewer, stored))
}
