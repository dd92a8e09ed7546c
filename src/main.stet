// A registry service that grants, reserves and reassigns package names. NOTES.md lists what must
// always hold, and rules.stet holds every change to that.

import cores
import settings
import system
import server/auth
import server/config
import server/http
import server/members
import server/saved_state
import ./accounts
import ./giving_up
import ./handovers
import ./invitations
import ./names
import ./policy
import ./prefixes
import ./privacy
import ./publishers
import ./publishing_keys
import ./releases
import ./requests
import ./startup
import ./state { database, policy_role }

fn add_routes(edit router: http.Router<Text>) {
  accounts.add_routes(edit router)
  giving_up.add_routes(edit router)
  handovers.add_routes(edit router)
  invitations.add_routes(edit router)
  names.add_routes(edit router)
  policy.add_routes(edit router)
  prefixes.add_routes(edit router)
  publishers.add_routes(edit router)
  publishing_keys.add_routes(edit router)
  releases.add_routes(edit router)
  requests.add_routes(edit router)
  router.health("/healthz", () => true)
}

fn sign_in(request: http.SignInRequest) -> auth.SignIn<Text> {
  members.identify_caller(request, database.members())
}

// HOSTS lists the names that the server answers to, and DATA is the folder for its data.
fn main() {
  system.private_file_modes()  // so that this machine's other users can't read what it saves
  host = settings.host("HOST") else "127.0.0.1"
  port = settings.port("PORT") else 8080

  http_config = http.Config {
    max_body: 65_536,
    staff_role: policy_role,
    logged_params: ["id", "name"],
  }

  // Check the settings first, since opening the data may upgrade it, and that can't be undone.
  http_config.validate(host)
  with saved_state.Store = database.open() {
    members.add_admin_from_env("ADMIN_NAME", "ADMIN_PASSWORD", database, policy_role)
    startup.record_past_losses()
    startup.extend_overdue_notices()
    cores.each(config.core_count(port), _ => {
      http.serve(
        host,
        port,
        http_config,
        sign_in,
        http.coded_errors,
        add_routes,
        store: database.upkeep(),
      )
    })
  }
}
