// The server's routes.
import server/backend
import server/http
import ./account
import ./account_mail
import ./archive
import ./board
import ./handover
import ./marking
import ./people
import ./reset
import ./retiming
import ./shift_log
import ./state { database }
import ./supervising
import ./writing

pub fn config() -> http.Config {
  http.Config {
    logged_params: ["id"],  // The log shows each mutation's id, so it mustn't be a secret.
  }
}

// A handover rewrites every open journey, with its times and its recorded names. Under the usual
// 256 MiB, a desk would stop sooner than it did before there were those.
const handover_memory = 384 << 20

// A file's add_routes serves its queries and mutations.
pub fn add(edit router: backend.Router) {
  account.add_routes(edit router)
  archive.add_routes(edit router)
  board.add_routes(edit router)
  router.with(http.Options { memory: handover_memory }, group => handover.add_routes(edit group))
  marking.add_routes(edit router)
  people.add_routes(edit router)
  reset.add_routes(edit router)
  retiming.add_routes(edit router)
  shift_log.add_routes(edit router)
  supervising.add_routes(edit router)
  writing.add_routes(edit router)
  backend.add_sign_out(edit router, database)
  router.background(() => account_mail.send_links(database))
}

// Says who sent each request.
pub fn identify(request: backend.Credentials) -> backend.Identity {
  backend.identify(request, database.members())
}
