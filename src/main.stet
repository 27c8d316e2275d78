// Warning Polygon Desk: an HTTP service where forecasters issue and revise weather warning areas.
// NOTES.md lists the rules that must always hold, and README.md says how each is checked.

import cores
import settings
import system
import server/auth
import server/config
import server/http
import server/saved_state
import ./coverage
import ./history
import ./offices
import ./revisions
import ./room
import ./spillovers
import ./state { admin_role, database }
import ./users
import ./warned_zones
import ./warnings
import ./zones

fn add_routes(edit router: http.Router<Text>) {
  offices.add_routes(edit router)
  users.add_routes(edit router)
  zones.add_routes(edit router)
  warnings.add_routes(edit router)
  revisions.add_routes(edit router)
  spillovers.add_routes(edit router)
  history.add_routes(edit router)
  warned_zones.add_routes(edit router)
  coverage.add_routes(edit router)
  router.health("/healthz", () => true)
}

fn sign_in(admins: config.Tokens, request: http.SignInRequest) -> auth.SignIn<Text> {
  if auth.verify_token(request.bearer(), admins) is some(proof) {
    return auth.by_proof(proof, admin_role)
  }

  users.sign_in(request)
}

fn main() {
  system.private_file_modes()  // so that this machine's other users can't read what it saves
  host = settings.host("HOST") else "127.0.0.1"
  port = settings.port("PORT") else 8080
  admins = config.tokens_from_env("ADMIN_TOKENS")

  // An extension over as many zones as there can be takes about the default CPU limit, 250 ms.
  http_config = http.Config { max_body: 65_536, staff_role: admin_role, cpu: 2s }

  // A limit on a caller's keys would stop their cancellations too. src/room bounds the memory.
  store_options = saved_state.Options { max_idempotency_keys_per_caller: system.no_limit }

  // Check the settings first, since opening the data may upgrade it, and that can't be undone.
  http_config.validate(host)
  with saved_state.Store = database.open(store_options) {
    room.ask_for_memory_if_short()
    cores.each(config.core_count(port), _ => {
      http.serve(
        host,
        port,
        http_config,
        request => sign_in(admins, request),
        http.coded_errors,
        add_routes,
        store: database.upkeep(),
      )
    })
  }
}
