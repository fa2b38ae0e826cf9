// The server's routes.
import server/backend
import server/http
import ./account
import ./account_mail
import ./asking
import ./birds
import ./board
import ./closing
import ./counter
import ./order_mail
import ./orders
import ./people
import ./reset
import ./sales
import ./shop
import ./state { database }

pub fn config() -> http.Config {
  http.Config {
    logged_params: ["id"],  // The log shows each mutation's id, so it mustn't be a secret.
  }
}

// Serves each file's queries and mutations, and sends mail in the background.
pub fn add(edit router: backend.Router) {
  account.add_routes(edit router)
  asking.add_routes(edit router)
  birds.add_routes(edit router)
  board.add_routes(edit router)
  closing.add_routes(edit router)
  counter.add_routes(edit router)
  orders.add_routes(edit router)
  people.add_routes(edit router)
  reset.add_routes(edit router)
  sales.add_routes(edit router)
  shop.add_routes(edit router)
  backend.add_sign_out(edit router, database)
  router.background(() => account_mail.send_codes(database))
  router.background(() => account_mail.send_links(database))
  router.background(() => order_mail.send_confirmations_and_cancellations())
  router.background(() => order_mail.send_releases())
  router.background(() => order_mail.send_questions())
}

// Says who sent each request.
pub fn identify(request: backend.Credentials) -> backend.Identity {
  backend.identify(request, database.members())
}
