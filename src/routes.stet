// The server's routes.
import server/backend
import server/http
import server/verbs { Verbs }
import ./account
import ./account_mail
import ./agreeing
import ./balances
import ./board
import ./books
import ./buying
import ./cancelling
import ./deciding
import ./lapsing
import ./ledger
import ./listings
import ./namesakes
import ./notice_mail
import ./offers
import ./paying
import ./people
import ./photos
import ./receipts
import ./reset
import ./sales
import ./state { database }

// To keep one user from filling the server, add `calls_per_tenant` (`stet doc OVERLOAD`).
pub fn config() -> http.Config {
  http.Config {
    logged_params: ["id"],  // The log shows each mutation's id, so it mustn't be a secret.
  }
}

// A file's add_routes serves its queries and mutations.
pub fn add(edit router: backend.Router) {
  account.add_routes(edit router)
  agreeing.add_routes(edit router)
  balances.add_routes(edit router)
  board.add_routes(edit router)
  books.add_routes(edit router)
  buying.add_routes(edit router)
  cancelling.add_routes(edit router)
  deciding.add_routes(edit router)
  ledger.add_routes(edit router)
  listings.add_routes(edit router)
  namesakes.add_routes(edit router)
  offers.add_routes(edit router)
  paying.add_routes(edit router)
  people.add_routes(edit router)
  photos.add_routes(edit router)
  router.stream("GET /photos/:id", photos.send)
  receipts.add_routes(edit router)
  reset.add_routes(edit router)
  sales.add_routes(edit router)
  backend.add_sign_out(edit router, database)
  router.background(() => account_mail.send_codes(database))
  router.background(() => account_mail.send_links(database))
  router.background(() => notice_mail.send_letters())
  router.background(() => lapsing.save_lapses())
}

// Says who sent each request.
pub fn identify(request: backend.Credentials) -> backend.Identity {
  backend.identify(request, database.members())
}
