// Orders that the organizer enters for a household that phones or walks in, with or without an
// account. They're saved just as a family's own are, apart from the mark.
import calls { CallError, Seen }
import time { Date }
import server/backend { Request, Staff, Tx, User }
import server/members { Members }
import ./access
import ./calendar
import ./namesakes
import ./office { OrderLine }
import ./orders { Choice }
import ./rows { Evening, OrderKey, Price }
import ./state { database, State }

pub data Household { key id: Text, name: Text }

// Those whom the organizer may order for.
export query households(staff: Staff, request: Request) -> List<Household> {
  accounts = database.members()
  namesakes.read(staff, request, (db, labels) => {
    ids = db.names.all().keys().filter(id => is_enabled(db, staff, accounts, id))
    ids.map(id => Household { id, name: labels.of(id) })
  })
}

// An evening, with the price that the organizer saw when they chose it.
pub data Offer { date: Date, price: Price }

// Places the same order for each evening. A refusal saves nothing, and names the earliest evening
// that can't take it.
export mutation place(
  staff: Staff,
  edit db: State,
  edit tx: Tx,
  household: Text,
  offers: List<Offer>,
  choice: Choice,
) {
  check_enabled(db, staff, tx, household)
  if offers.is_empty() { fail calls.invalid("Choose an evening.") }
  for offer in offers.sorted_by(it => it.date) {
    place_one(edit db, household, offer, choice, tx.now) catch refusal {
      day = calendar.in_words(offer.date)
      fail CallError { ..refusal, field: none, message: "{day}: {refusal.message}" }
    }
  }
}

fn place_one(edit db: State, household: Str, offer: Offer, choice: Choice, now: Moment) {
  if open_evening(db, offer.date, now).plan.price != offer.price {
    fail calls.invalid("The price has changed. Check it, and order again.").with_code("new_price")
  }

  if db.orders.has((offer.date, household)) {
    fail calls.invalid("They already have an order for that evening.")
  }

  orders.save(edit db, (offer.date, household), choice, now, by_organizer: true)
}

export mutation change(
  staff: Staff,
  edit db: State,
  edit tx: Tx,
  date: Date,
  seen: Seen<OrderLine>,
  choice: Choice,
) {
  key = order_to_change(db, staff, tx, date, seen)
  orders.save(edit db, key, choice, tx.now, by_organizer: true)
}

export mutation cancel(
  staff: Staff,
  edit db: State,
  edit tx: Tx,
  date: Date,
  seen: Seen<OrderLine>,
) {
  key = order_to_change(db, staff, tx, date, seen)
  orders.remove(edit db, key)
}

fn order_to_change(db: State, staff: Staff, tx: Tx, date: Date, seen: Seen<OrderLine>) -> OrderKey {
  key = (date, copy seen.value.household)
  check_enabled(db, staff, tx, key.1)
  _ = open_evening(db, date, tx.now)
  order = db.orders.get(key) else fail calls.not_found("That order has been canceled.")
  seen.check_unchanged(
    office.order_line(db, staff, namesakes.labels(staff, db, tx.members), key.1, order),
    "That order has changed since you opened it. Close this, and open it again.",
  )
  key
}

fn is_enabled(db: State, staff: Staff, accounts: Members, id: Str) -> Bool {
  if access.contact(db, User.of_staff(staff), id) is some(contact) {
    return not contact.is_disabled
  }

  accounts.get(id) is some(account) and not account.disabled
}

fn check_enabled(db: State, staff: Staff, tx: Tx, id: Str) {
  if not db.names.has(id) { fail calls.not_found("That household isn't there any more.") }
  if not is_enabled(db, staff, tx.members, id) {
    fail calls.invalid("That household is disabled. Enable it first, under People.")
  }
}

// A family would be told to talk to the organizer.
fn open_evening(db: State, date: Date, now: Moment) -> Evening {
  if calendar.phase(calendar.evening(db, date), now) is :closed | :over {
    fail calls.invalid("Orders for that evening have closed.")
  }

  calendar.open_evening(db, date, now)
}
