// A visit board that sends wine representatives where their open sample bottles can be poured.
// NOTES.md lists what must always hold, and README.md says what checks each of those rules.

import cores
import error
import settings
import system
import server/auth
import server/config
import server/http
import server/members
import server/saved_state
import ./routes/accounts
import ./routes/bottles
import ./routes/calls
import ./routes/follow_ups
import ./routes/reports
import ./routes/reps
import ./routes/restaurants
import ./routes/summary
import ./routes/visits
import ./routes/wines
import ./state { database, manager_role }

fn add_routes(edit router: http.Router<Text>) {
  accounts.add_routes(edit router)
  reps.add_routes(edit router)
  wines.add_routes(edit router)
  restaurants.add_routes(edit router)
  visits.add_routes(edit router)
  bottles.add_routes(edit router)
  reports.add_routes(edit router)
  calls.add_routes(edit router)
  follow_ups.add_routes(edit router)
  summary.add_routes(edit router)
  router.health("/healthz", () => true)
}

fn sign_in(request: http.SignInRequest) -> auth.SignIn<Text> {
  members.identify_caller(request, database.members())
}

// A new manager outranks all the earlier ones, and so can shut out one who has left.
fn new_manager_role() -> Int {
  highest =
    database.members().list().items.map(member => member.role).max() else return manager_role
  highest + 1
}

pub fn main() {
  system.private_file_modes()  // so that this machine's other users can't read what it saves
  host = settings.host("HOST") else "127.0.0.1"
  port = settings.port("PORT") else 8080
  http_config = http.Config { max_body: 65_536, logged_params: ["id"], staff_role: manager_role }

  // Check the settings first, since opening the data may upgrade it, and that can't be undone.
  http_config.validate(host)
  with saved_state.Store = database.open() {
    role = new_manager_role()
    members.add_admin_from_env("MANAGER_NAME", "MANAGER_PASSWORD", database, role: role)
    if database.members().list(limit: 1).items.is_empty() {
      fail error.other("nobody could log in, so set MANAGER_NAME and MANAGER_PASSWORD")
    }

    cores.each(config.core_count(port), _ => {
      http.serve(
        host,
        port,
        http_config,
        sign_in,
        http.coded_errors,
        add_routes,
        store: database.upkeep(),
      )
    })
  }
}
