// Orders that the organizer enters for a household that phones or walks in, with or without an
// account. They're saved just as a family's own are, apart from the mark.
import calls { Seen }
import time { Date }
import server/backend { Request, Staff, Tx, User }
import server/members { Members }
import ./access
import ./calendar
import ./namesakes
import ./orders { Choice }
import ./rows { Evening, Price }
import ./state { database, State }

pub data Household { key id: Text, name: Text }

// Those whom the organizer may order for.
export query households(staff: Staff, request: Request) -> List<Household> {
  accounts = database.members()
  namesakes.read(staff, request, (db, labels) => {
    ids = db.names.all().keys().filter(id => is_enabled(db, staff, accounts, id))
    ids.map(id => Household { id, name: labels.of(id) })
  })
}

export mutation place(
  staff: Staff,
  edit db: State,
  edit tx: Tx,
  household: Text,
  date: Date,
  price: Seen<Price>,
  choice: Choice,
) {
  check_enabled(db, staff, tx, household)
  evening = open_evening(db, date, tx.now)
  price.check_unchanged(evening.plan.price, "The price has changed. Check it, and order again.")
  if db.orders.has((date, household)) {
    fail calls.invalid("They already have an order for that evening.")
  }

  orders.save(edit db, (date, household), choice, tx.now, by_organizer: true)
}

fn is_enabled(db: State, staff: Staff, accounts: Members, id: Str) -> Bool {
  if access.contact(db, User.of_staff(staff), id) is some(contact) {
    return not contact.is_disabled
  }

  accounts.get(id) is some(account) and not account.disabled
}

fn check_enabled(db: State, staff: Staff, tx: Tx, id: Str) {
  if not db.names.has(id) { fail calls.not_found("That household isn't there any more.") }
  if not is_enabled(db, staff, tx.members, id) {
    fail calls.invalid("That household is disabled. Enable it first, under People.")
  }
}

// A family would be told to talk to the organizer.
fn open_evening(db: State, date: Date, now: Moment) -> Evening {
  if calendar.phase(calendar.evening(db, date), now) is :closed | :over {
    fail calls.invalid("Orders for that evening have closed.")
  }

  calendar.open_evening(db, date, now)
}
