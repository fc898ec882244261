// The server's routes.
import server/backend
import server/http
import ./account
import ./account_mail
import ./board
import ./branch_call
import ./branches
import ./calling
import ./check_in
import ./follow_up
import ./history
import ./people
import ./quiet_callers
import ./reset
import ./roll_calls
import ./staff
import ./staff_import
import ./staff_mail
import ./state { database }
import ./widening

pub fn config() -> http.Config {
  http.Config {
    logged_params: ["id"],  // The log shows each mutation's id, so it mustn't be a secret.
    calls_per_tenant: 64,   // so that one account can't fill the server
  }
}

// A file's add_routes serves its queries and mutations.
pub fn add(edit router: backend.Router) {
  account.add_routes(edit router)
  board.add_routes(edit router)
  branch_call.add_routes(edit router)
  branches.add_routes(edit router)
  calling.add_routes(edit router)
  check_in.add_routes(edit router)
  follow_up.add_routes(edit router)
  history.add_routes(edit router)
  people.add_routes(edit router)
  reset.add_routes(edit router)
  roll_calls.add_routes(edit router)
  staff.add_routes(edit router)
  staff_import.add_routes(edit router)
  staff_mail.add_routes(edit router)
  widening.add_routes(edit router)
  backend.add_sign_out(edit router, database)
  router.background(() => account_mail.send_codes(database))
  router.background(() => account_mail.send_links(database))
  router.background(() => quiet_callers.watch())
  router.background(() => staff_mail.send_alerts())
  router.background(() => staff_mail.send_appeals())
  router.background(() => staff_mail.send_welcomes())
}

// Says who sent each request.
pub fn identify(request: backend.Credentials) -> backend.Identity {
  backend.identify(request, database.members())
}
