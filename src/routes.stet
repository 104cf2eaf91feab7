// The server's routes.
import server/backend
import server/http
import ./account
import ./account_mail
import ./books
import ./history
import ./people
import ./queue
import ./requests
import ./reset
import ./same_page
import ./samples
import ./sheets
import ./signing
import ./state { database }

pub fn config() -> http.Config {
  http.Config {
    logged_params: ["id"],  // The log shows each mutation's id, so it mustn't be a secret.
  }
}

// A file's add_routes serves its queries and mutations.
pub fn add(edit router: backend.Router) {
  account.add_routes(edit router)
  books.add_routes(edit router)
  history.add_routes(edit router)
  people.add_routes(edit router)
  queue.add_routes(edit router)
  requests.add_routes(edit router)
  reset.add_routes(edit router)
  same_page.add_routes(edit router)
  samples.add_routes(edit router)
  sheets.add_routes(edit router)
  signing.add_routes(edit router)
  backend.add_sign_out(edit router, database)
  samples.add_job(edit router)
  router.background(() => account_mail.send_codes(database))
  router.background(() => account_mail.send_links(database))
}

// Says who sent each request.
pub fn identify(request: backend.Credentials) -> backend.Identity {
  backend.identify(request, database.members())
}
