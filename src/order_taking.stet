// Orders that the organizer enters for a household that phones or walks in, with or without an
// account. They're saved just as a family's own are, apart from the mark.
import calls { CallError, Seen }
import time { Date }
import server/backend { Request, Staff, Tx }
import ./calendar
import ./facts
import ./households
import ./namesakes
import ./office { OrderLine }
import ./orders { Choice, Offer }
import ./rows { Order, OrderKey }
import ./rules
import ./state { database, State }
import ./totals

pub data Household { key id: Text, name: Text }

// Those whom the organizer may order for.
export query households(staff: Staff, request: Request) -> List<Household> {
  accounts = database.members()
  namesakes.read(staff, request, (db, labels) => {
    ids = db.names.all().keys().filter(id => households.is_enabled(db, staff, accounts, id))
    ids.map(id => Household { id, name: labels.of(id) })
  })
}

// Places the same order for each evening. A refusal saves nothing, and names the earliest evening
// that can't take it.
export mutation place(
  staff: Staff,
  edit db: State,
  edit tx: Tx,
  household: Text,
  offers: List<Offer>,
  choice: Choice,
) {
  claim if succeeds {
    every offer in offers {
      is_placed(old db, db, (offer.date, household), choice, tx.now)
    }
  }

  claim if succeeds { only_places(old db, db, household, choice, tx.now) }
  claim if succeeds and (old db).is_valid() { db.is_valid() }

  households.check_enabled(db, staff, tx, household)
  if offers.is_empty() { fail calls.invalid("Choose an evening.") }
  in_order = offers.sorted_by(it => it.date)
  for done, offer in in_order {
    invariant only_places(old db, db, household, choice, tx.now)
    invariant every i in 0..done {
      is_placed(old db, db, (in_order[i].date, household), choice, tx.now)
    }

    place_one(edit db, household, offer, choice, tx.now) catch refusal {
      day = calendar.in_words(offer.date)
      fail CallError { ..refusal, field: none, message: "{day}: {refusal.message}" }
    }
  }

  proof totals.same_cover_stays_balanced(old db.requests, db.requests, db.draws)
}

fn place_one(edit db: State, household: Str, offer: Offer, choice: Choice, now: Moment) {
  spec key = (offer.date, copy household)
  claim if succeeds { is_placed(old db, db, key, choice, now) }
  claim if succeeds { facts.changes_one_order(old db, db, key) }
  claim if succeeds { facts.only_recounts(old db.evenings, db.evenings) }

  evening = calendar.open_evening(db, offer.date, now, refers_to_organizer: false)
  orders.check_new_order(db, household, offer, evening)
  orders.save(edit db, (offer.date, household), choice, now, by_organizer: true)
}

export mutation change(
  staff: Staff,
  edit db: State,
  edit tx: Tx,
  date: Date,
  seen: Seen<OrderLine>,
  choice: Choice,
) {
  claim if succeeds {
    facts.changes_one_order(old db, db, (date, seen.value.household))
  }

  claim if succeeds { facts.only_recounts(old db.evenings, db.evenings) }
  claim if succeeds { is_entered(db, (date, seen.value.household), choice) }
  claim if succeeds and (old db).is_valid() { db.is_valid() }

  check_may_change(db, staff, tx, date, seen)
  orders.save(edit db, (date, seen.value.household), choice, tx.now, by_organizer: true)
  proof totals.same_cover_stays_balanced(old db.requests, db.requests, db.draws)
}

export mutation cancel(
  staff: Staff,
  edit db: State,
  edit tx: Tx,
  date: Date,
  seen: Seen<OrderLine>,
) {
  check_may_change(db, staff, tx, date, seen)
  orders.remove(edit db, (date, seen.value.household))
}

fn check_may_change(db: State, staff: Staff, tx: Tx, date: Date, seen: Seen<OrderLine>) {
  claim if succeeds { facts.is_open(db.evenings, date, tx.now) }

  household = seen.value.household
  households.check_enabled(db, staff, tx, household)
  _ = calendar.open_evening(db, date, tx.now, refers_to_organizer: false)
  order =
    db.orders.get((date, household)) else fail calls.not_found("That order has been canceled.")
  seen.check_unchanged(
    office.order_line(db, staff, namesakes.labels(staff, db, tx.members), household, order),
    "That order has changed since you opened it. Close this, and open it again.",
  )
}

// There's a new order here, on an evening that's taking orders.
spec fn is_placed(before: State, after: State, key: OrderKey, choice: Choice, now: Moment) -> Bool {
  facts.is_open(before.evenings, key.0, now)
    and before.orders.row(key) is none
    and after.orders.row(key) == Order { evening: key.0, meals: choice.meals, placed_at: now }
    and is_entered(after, key, choice)
}

// The order is just as it was chosen, and has the mark.
spec fn is_entered(db: State, key: OrderKey, choice: Choice) -> Bool {
  request = rules.request_in(db.requests.row(key))
  db.orders.row(key)?.meals == choice.meals
    and db.requests.row(key)?.owner == key.1
    and (request.asked, request.covered, request.by_organizer) == (choice.asked, 0, true)
}

spec fn only_places(
  before: State,
  after: State,
  household: Str,
  choice: Choice,
  now: Moment,
) -> Bool {
  facts.only_recounts(before.evenings, after.evenings) and every key: OrderKey {
    facts.has_same_order(before, after, key)
      or (key.1 == household and is_placed(before, after, key, choice, now))
  }
}
