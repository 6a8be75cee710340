// A service that caps how much one stud dog may contribute to a rare breed. NOTES.md lists what
// must always hold, and README.md says what checks each of those rules.

import cores
import settings
import system
import server/auth
import server/config
import server/http
import server/members
import server/saved_state
import ./accounts
import ./dog_routes
import ./limit_routes
import ./mating_routes
import ./share_routes
import ./state { database, registrar_role }

fn add_routes(edit router: http.Router<Text>) {
  accounts.add_routes(edit router)
  dog_routes.add_routes(edit router)
  limit_routes.add_routes(edit router)
  router.health("/healthz", () => true)

  // These take a census, which for a full studbook needs about all of the usual 250 ms.
  router.with(http.Options { cpu: 5s }, group => share_routes.add_routes(edit group))

  // Under a tight limit, a verdict also follows each open mating to each of its ancestors.
  router.with(http.Options { cpu: 25s, memory: 768 << 20 }, group => {
    mating_routes.add_routes(edit group)
  })
}

fn sign_in(request: http.SignInRequest) -> auth.SignIn<Text> {
  members.identify_caller(request, database.members())
}

pub fn main() {
  system.private_file_modes()  // so that this machine's other users can't read what it saves
  host = settings.host("HOST") else "127.0.0.1"
  port = settings.port("PORT") else 8080
  http_config = http.Config { max_body: 65_536, logged_params: ["id"], staff_role: registrar_role }

  // Check the settings first, since opening the data may upgrade it, and that can't be undone.
  http_config.validate(host)
  with saved_state.Store = database.open() {
    accounts.appoint_registrar()
    cores.each(config.core_count(port), _ => {
      http.serve(
        host,
        port,
        http_config,
        sign_in,
        http.coded_errors,
        add_routes,
        store: database.upkeep(),
      )
    })
  }
}
