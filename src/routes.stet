// The server's routes.
import server/backend
import server/http
import ./account
import ./account_mail
import ./bidders
import ./closing
import ./cut_offs
import ./disclosures
import ./entries
import ./notices
import ./people
import ./planes
import ./questions
import ./record
import ./record_download
import ./releases
import ./reset
import ./room
import ./sheets
import ./state { database }

// To keep one user from filling the server, add `calls_per_tenant` (`stet doc OVERLOAD`).
pub fn config() -> http.Config {
  http.Config {
    logged_params: ["id"],  // The log shows each mutation's id, so it mustn't be a secret.
  }
}

// A file's add_routes serves its queries and mutations.
pub fn add(edit router: backend.Router) {
  account.add_routes(edit router)
  bidders.add_routes(edit router)
  closing.add_routes(edit router)
  cut_offs.add_routes(edit router)
  disclosures.add_routes(edit router)
  entries.add_routes(edit router)
  people.add_routes(edit router)
  planes.add_routes(edit router)
  questions.add_routes(edit router)
  record.add_routes(edit router)
  releases.add_routes(edit router)
  reset.add_routes(edit router)
  room.add_routes(edit router)
  sheets.add_routes(edit router)
  record_download.add_route(edit router)
  backend.add_sign_out(edit router, database)
  router.background(() => account_mail.send_links(database))
  notices.add_senders(edit router)
}

// Says who sent each request.
pub fn identify(request: backend.Credentials) -> backend.Identity {
  backend.identify(request, database.members())
}
