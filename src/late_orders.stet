// Orders that the organizer takes at the door, from an evening's closing until its midnight.
import calls
import time { Date }
import server/backend { Staff, Tx }
import server/private_rows { Private }
import ./calendar
import ./matching
import ./office
import ./order_taking { Offer }
import ./orders { Choice }
import ./rows { Evening, OrderKey, Request }
import ./state { State }

export mutation place(
  staff: Staff,
  edit db: State,
  edit tx: Tx,
  household: Text,
  offer: Offer,
  choice: Choice,
) {
  // The job that closes evenings may run late, and those who ordered in time have first call on
  // the gifts.
  matching.settle(edit db, tx.now)

  order_taking.check_enabled(db, staff, tx, household)
  evening = closed_evening(db, offer.date, tx.now)
  order_taking.check_new_order(db, household, offer, evening)
  asked = if evening.plan.is_free() { 0 } else { choice.asked }
  key = (offer.date, household)
  orders.save(edit db, key, Choice { ..choice, asked }, tx.now, by_organizer: true)
  cover(edit db, staff, key)
}

fn closed_evening(db: State, date: Date, now: Moment) -> Evening {
  evening = calendar.evening(db, date)
  match calendar.phase(evening, now) {
    :closed => evening
    :open => fail calls.invalid("Orders for that evening are still open. Take an ordinary order.")
    :over => fail calls.invalid("That evening's midnight has passed, so it takes no more orders.")
    :called_off => fail calls.invalid("That evening has been called off.")
  }
}

// Covers what it can of a new order's request. Nobody else's cover can be taken back to even the
// shares out, so a request that would be left two meals behind is refused.
fn cover(edit db: State, staff: Staff, key: OrderKey) {
  request = office.request_of(db, staff, key.0, key.1)
  most = most_covered(db, staff, key.0)
  covered = matching.draw_waiting(edit db, key.0, request.asked)
  if covered < request.asked and covered + 1 < most {
    fail calls.invalid(
      "Another household has had {most} meals covered, and the gifts that are waiting would cover "
        + "only {covered} of these, which isn't a fair share. "
        + "Lower the meals to be covered to {covered}, or first confirm or record more gifts."
    )
  }

  db.requests.put(key, Private(key.1, Request { ..request, covered }))
}

fn most_covered(db: State, staff: Staff, date: Date) -> Int {
  office.requests_on(db, staff, date).map(request => request.covered).max() else 0
}
