// Moving a household into an account, when it joins after ordering without one.
import calls { Seen }
import server/backend { Staff, Tx, User }
import server/private_rows { Private }
import ./access
import ./calendar
import ./households
import ./rows { OrderKey }
import ./state { State }

// This can't be undone. `name` is the household's, as the organizer saw it when they confirmed.
export mutation into_account(
  staff: Staff,
  edit db: State,
  edit tx: Tx,
  household: Text,
  name: Seen<Text>,
  account: Text,
) {
  name.check_unchanged(households.details_of(db, staff, household).name)
  member = tx.members.get(account) else fail calls.not_found("That account isn't there any more.")
  if member.disabled {
    fail calls.invalid("That account is disabled. Enable it first.")
  }

  move_orders(edit db, User.of_staff(staff), household, account)
  move_payments(edit db, User.of_staff(staff), household, account)
  households.remove(staff, edit db, household)
}

// The index lists the orders from the earliest, so that's the one that a refusal names.
fn move_orders(edit db: State, organizer: User, from: Str, to: Str) {
  for key in db.orders.all_with_key(it => it.household, from).keys() {
    if db.orders.has((key.0, to)) {
      fail calls.invalid("Both have an order for {calendar.in_words(key.0)}, so nothing was moved.")
    }

    move_order(edit db, organizer, key, (key.0, to))
  }
}

fn move_order(edit db: State, organizer: User, from: OrderKey, to: OrderKey) {
  order = db.orders.get(from) else panic("the key was just listed")
  request = access.request(db, organizer, from.0, from.1) else panic("every order has a request")
  db.orders.remove(from)
  db.requests.remove(from)
  db.orders.put(to, order)
  db.requests.put(to, Private(to.1, request))
}

fn move_payments(edit db: State, organizer: User, from: Str, to: Str) {
  for (id, payment) in access.payments_of(db, organizer, from) {
    db.payments.remove((from, id))
    db.payments.insert((to, id), Private(to, payment))
  }
}
