// Calling an evening off, as when the moon is sighted a day early or the oven breaks.
import calls
import time { Date }
import server/backend { Staff, Tx }
import ../share/prices { Money }
import ./calendar
import ./facts
import ./matching
import ./rows { Evening }
import ./state { State }

// What calling off an evening takes back for good: money from its bills, and gift meals to use
// again.
pub data Reversal { cleared: Money, gift_meals: Int }

// This is none until the evening is over, since it could still be brought back.
pub fn reversal(db: State, date: Date, now: Moment) -> Reversal? {
  evening = calendar.evening(db, date)
  if calendar.phase(evening, now) is not :over or evening.ordered == 0 { return none }
  gift_meals = db.draws.all().under(date).values().sum(draw => Int(draw.meals))
  Reversal { cleared: Money(evening.plan.price) * (evening.ordered - gift_meals), gift_meals }
}

// An evening with no orders is just taken off the calendar. Any other stays, so that its families
// can see what happened. `warned_of` is what the organizer was told couldn't be undone.
export mutation call_off(
  _staff: Staff,
  edit db: State,
  edit tx: Tx,
  date: Date,
  warned_of: Reversal? = none,
) {
  evening = calendar.evening(db, date)
  if not calendar.has_orders(db, date, evening) { return db.evenings.remove(date) }
  orders = db.orders.all().under(date).values()
  if orders.any(order => order.is_collected) {
    fail calls.invalid("Some meals have been collected, so it's too late to call it off.")
  }

  if calendar.phase(evening, tx.now) is :over and orders.any(order => order.is_packed) {
    fail calls.invalid(
      "That evening is over and a bag is ticked as packed, so it's too late to call it off."
    )
  }

  if reversal(db, date, tx.now) is some(undone) and undone != warned_of {
    fail calls.invalid(
      "That evening is over, and nothing was changed. Press Call off again to see what it clears now."
    )
  }

  free_gifts(edit db, date, evening, tx.now)
}

// Marks the evening as called off, and passes its gifts on to any other that has closed short.
fn free_gifts(edit db: State, date: Date, evening: Evening, now: Moment) {
  claim if (old db).is_valid() { db.is_valid() and facts.counts_follow_draws(old db, db) }
  claim if (old db).is_valid() {
    facts.no_gift_waits(db, now) and facts.closes_with_no_gift_waiting(old db, db)
  }

  db.evenings.put(date, Evening { ..evening, status: :called_off })
  matching.release_gifts(edit db, date)
  prove if (old db).is_valid() { db.is_valid() }
  matching.settle(edit db, now)
}

// If its orders were due to close meanwhile, they close at once, with the gifts that are waiting.
export mutation bring_back(_staff: Staff, edit db: State, edit tx: Tx, date: Date) {
  evening = calendar.evening(db, date)
  if evening.status is not :called_off { return }
  if calendar.is_missed(evening, tx.now) {
    fail calls.invalid("That evening's midnight has passed, so it can't be brought back.")
  }

  db.evenings.put(date, Evening { ..evening, status: :open })
  matching.settle(edit db, tx.now)
}
