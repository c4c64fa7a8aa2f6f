// Will the Yarn Last: a service that pools knitters' progress and weighings, to warn of a shortage
// early. NOTES.md lists the rules that must always hold, and README.md says what checks each.

import cores
import settings
import system
import server/account
import server/auth
import server/config
import server/http
import server/members
import server/private_rows
import server/saved_state
import ./access
import ./accounts
import ./estimate_routes
import ./invitation { Invitation }
import ./knitting_routes
import ./pattern_routes
import ./project_routes
import ./state { database }

// A saved project can only be read for its knitter, or to pool its measurements.
claim never uses private_rows.read_as except [
  access.viewer_for,
  access.writer_for,
  access.measure_pool,
]

// Nobody is signed up before their request has passed the check of its invitation.
claim before members.sign_up_by_name(joining, _) { Invitation.check(_, joining) returned _ }
claim never uses account.sign_up_with_rules except [members.sign_up_by_name]

fn add_routes(edit router: http.Router<Text>) {
  accounts.add_routes(edit router)
  pattern_routes.add_routes(edit router)
  project_routes.add_routes(edit router)
  knitting_routes.add_routes(edit router)
  estimate_routes.add_routes(edit router)
  router.health("/healthz", () => true)
}

fn sign_in(request: http.SignInRequest) -> auth.SignIn<Text> {
  members.identify_caller(request, database.members())
}

// HOSTS lists the names that the server answers to, DATA is the folder for its data, and INVITATION
// is the code that it takes to join.
pub fn main() {
  system.private_file_modes()  // so that this machine's other users can't read what it saves
  host = settings.host("HOST") else "127.0.0.1"
  port = settings.port("PORT") else 8080
  invitation = Invitation.from_settings()

  http_config = http.Config {
    max_body: 65_536,
    logged_params: ["id"],  // The log shows each write's :id, so it mustn't be a secret.
  }

  // Check the settings first, since opening the data may upgrade it, and that can't be undone.
  http_config.validate(host)
  with saved_state.Store = database.open(), settings.Given = settings.give(invitation) {
    // Up to four cores serve requests. They share what's provided above, and each has its own
    // copy of anything that's created inside this call.
    cores.each(config.core_count(port), _ => {
      http.serve(
        host,
        port,
        http_config,
        sign_in,
        http.coded_errors,
        add_routes,
        store: database.upkeep(),
      )
    })
  }
}
