// Counts a sea kayaking outfitter's trips against its coastal permits. NOTES.md has the rules that
// must always hold, and README.md has the API and the settings.

import cores
import settings
import system
import server/auth
import server/config
import server/http
import server/members
import server/saved_state
import ./access
import ./routes/accounts
import ./routes/emergencies
import ./routes/logs
import ./routes/people
import ./routes/permits
import ./routes/projection
import ./routes/reports
import ./routes/seats
import ./routes/trips
import ./state { database }

fn add_routes(edit router: http.Router<Text>) {
  accounts.add_routes(edit router)
  emergencies.add_routes(edit router)
  people.add_routes(edit router)
  permits.add_routes(edit router)
  projection.add_routes(edit router)
  reports.add_routes(edit router)
  trips.add_routes(edit router)
  logs.add_routes(edit router)
  seats.add_routes(edit router)
  router.health("/healthz", () => true)
}

fn sign_in(request: http.SignInRequest) -> auth.SignIn<Text> {
  members.identify_caller(request, database.members())
}

fn main() { serve(saved_state.Options {}, http.Config {}) }

// Tests pass smaller limits for the keys and the replies that are kept.
pub fn serve(store_options: saved_state.Options, http_limits: http.Config) {
  system.private_file_modes()  // so that this machine's other users can't read what it saves
  host = settings.host("HOST") else "127.0.0.1"
  port = settings.port("PORT") else 8080
  http_config = http.Config {
    ..http_limits,
    max_body: 65_536,
    staff_role: access.owner_role,
    logged_params: ["id"],  // The log shows each write's :id, so it mustn't be a secret.
  }

  // Check the settings first, since opening the data may upgrade it, and that can't be undone.
  http_config.validate(host)
  with saved_state.Store = database.open(store_options) {
    members.add_admin_from_env("OWNER_NAME", "OWNER_PASSWORD", database, role: access.owner_role)
    cores.each(config.core_count(port), _ => {
      http.serve(
        host,
        port,
        http_config,
        sign_in,
        http.coded_errors,
        add_routes,
        store: database.upkeep(),
      )
    })
  }
}
