// A match book that two scorers keep and an umpire oversees. NOTES.md lists the rules that must
// always hold, and README.md says what checks each of them.

import cores
import settings
import system
import server/auth
import server/config
import server/http
import server/members
import server/saved_state
import ./accounts
import ./allowances
import ./matches
import ./reading
import ./scoring
import ./state { database }
import ./umpiring

fn add_routes(edit router: http.Router<Text>) {
  accounts.add_routes(edit router)
  matches.add_routes(edit router)
  allowances.add_routes(edit router)
  scoring.add_routes(edit router)
  reading.add_routes(edit router)
  umpiring.add_routes(edit router)
  router.health("/healthz", () => true)
}

fn sign_in(request: http.SignInRequest) -> auth.SignIn<Text> {
  members.identify_caller(request, database.members())
}

fn main() {
  system.private_file_modes()  // so that this machine's other users can't read what it saves
  host = settings.host("HOST") else "127.0.0.1"
  port = settings.port("PORT") else 8080
  join_code = accounts.JoinCode { secret: settings.secret("JOIN_CODE") }
  http_config = http.Config {
    max_body: 65_536,
    // A reply is stored for a day under its idempotency key, and a decision's can be megabytes.
    max_kept_response: 4_096,
    logged_params: ["id"],
  }

  // Check the settings first, since opening the data may upgrade it, and that can't be undone.
  http_config.validate(host)
  with saved_state.Store = database.open(), settings.Given = settings.give(join_code) {
    cores.each(config.core_count(port), _ => {
      http.serve(
        host,
        port,
        http_config,
        sign_in,
        http.coded_errors,
        add_routes,
        store: database.upkeep(),
      )
    })
  }
}
