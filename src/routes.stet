// The server's routes.
import server/backend
import server/http
import ./account
import ./account_mail
import ./bills
import ./calling_off
import ./evenings
import ./gift_book
import ./gifts
import ./households
import ./kitchen
import ./late_orders
import ./ledger
import ./matching
import ./moving
import ./office
import ./order_taking
import ./orders
import ./packing
import ./people
import ./planning
import ./reset
import ./state { database }

pub fn config() -> http.Config {
  http.Config {
    logged_params: ["id"],  // The log shows each mutation's id, so it mustn't be a secret.
  }
}

// A file's add_routes serves its queries and mutations.
pub fn add(edit router: backend.Router) {
  account.add_routes(edit router)
  bills.add_routes(edit router)
  calling_off.add_routes(edit router)
  evenings.add_routes(edit router)
  gift_book.add_routes(edit router)
  gifts.add_routes(edit router)
  households.add_routes(edit router)
  kitchen.add_routes(edit router)
  late_orders.add_routes(edit router)
  ledger.add_routes(edit router)
  moving.add_routes(edit router)
  office.add_routes(edit router)
  order_taking.add_routes(edit router)
  orders.add_routes(edit router)
  packing.add_routes(edit router)
  people.add_routes(edit router)
  planning.add_routes(edit router)
  reset.add_routes(edit router)
  backend.add_sign_out(edit router, database)
  matching.close_on_time(edit router)
  router.background(() => account_mail.send_codes(database))
  router.background(() => account_mail.send_links(database))
}

// Says who sent each request.
pub fn identify(request: backend.Credentials) -> backend.Identity {
  backend.identify(request, database.members())
}
