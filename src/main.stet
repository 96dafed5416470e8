// Reviews corrections to soil probes. NOTES.md lists what must always hold, and README.md says what
// checks each of those rules.

import cores
import settings
import system
import server/auth
import server/config
import server/http
import server/members
import server/saved_state
import ./accounts
import ./api
import ./cases
import ./decisions
import ./measurements
import ./privacy
import ./probes
import ./proposals
import ./readings
import ./resting
import ./revocation
import ./state { admin_rank, database }
import ./suspects

fn add_routes(edit router: http.Router<Text>) {
  accounts.add_routes(edit router)
  probes.add_routes(edit router)
  readings.add_routes(edit router)
  measurements.add_routes(edit router)
  proposals.add_routes(edit router)
  suspects.add_routes(edit router)
  cases.add_routes(edit router)
  resting.add_routes(edit router)
  decisions.add_routes(edit router)
  revocation.add_routes(edit router)
  router.health("/healthz", () => true)
}

fn sign_in(request: http.SignInRequest) -> auth.SignIn<Text> {
  members.identify_caller(request, database.members())
}

pub fn main() {
  system.private_file_modes()  // so that this machine's other users can't read what it saves
  host = settings.host("HOST") else "127.0.0.1"
  port = settings.port("PORT") else 8080
  http_config = http.Config { max_body: 65_536, staff_role: admin_rank, logged_params: ["id"] }

  // Check the settings first, since opening the data may upgrade it, and that can't be undone.
  http_config.validate(host)
  with saved_state.Store = database.open() {
    accounts.settle_administrator()
    cores.each(config.core_count(port), _ => {
      http.serve(
        host,
        port,
        http_config,
        sign_in,
        api.error_reply,
        add_routes,
        store: database.upkeep(),
      )
    })
  }
}
