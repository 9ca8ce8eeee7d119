// The server's routes.
import server/backend
import server/http
import ./account
import ./account_mail
import ./books
import ./classes
import ./handover
import ./lists
import ./people
import ./reset
import ./results
import ./rounds
import ./rulings
import ./state { database }
import ./students

pub fn config() -> http.Config {
  http.Config {
    logged_params: ["id"],  // The log shows each mutation's id, so it mustn't be a secret.
  }
}

// A file's add_routes serves its queries and mutations.
pub fn add(edit router: backend.Router) {
  account.add_routes(edit router)
  books.add_routes(edit router)
  classes.add_routes(edit router)
  handover.add_routes(edit router)
  lists.add_routes(edit router)
  people.add_routes(edit router)
  reset.add_routes(edit router)
  results.add_routes(edit router)
  rounds.add_routes(edit router)
  rulings.add_routes(edit router)
  students.add_routes(edit router)
  backend.add_sign_out(edit router, database)
  router.background(() => rounds.close_when_due())
  router.background(() => account_mail.send_codes(database))
  router.background(() => account_mail.send_links(database))
}

// Says who sent each request.
pub fn identify(request: backend.Credentials) -> backend.Identity {
  backend.identify(request, database.members())
}
