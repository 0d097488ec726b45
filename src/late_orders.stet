// Orders that the organizer takes at the door, from an evening's closing until its midnight.
import calls
import time { Date }
import server/backend { Staff, Tx }
import ./access
import ./bills
import ./calendar
import ./facts
import ./households
import ./matching
import ./orders { Choice, Offer }
import ./rows { Evening, Order, OrderKey }
import ./rules
import ./state { State }
import ./totals

export mutation place(
  staff: Staff,
  edit db: State,
  edit tx: Tx,
  household: Text,
  offer: Offer,
  choice: Choice,
) {
  spec key = (offer.date, copy household)
  claim if succeeds { is_placed_late(old db, db, key, choice, tx.now) }
  claim if succeeds { leaves_other_orders(old db, db, key) }
  claim identical(db.payments, old db.payments)

  // Nobody else's cover or bill changes, unless closing an evening was still to be done.
  claim if succeeds and matching.is_settled(old db, tx.now) { leaves_other_bills(old db, db, key) }
  claim if succeeds and (old db).is_valid() { db.is_valid() and facts.no_gift_waits(db, tx.now) }

  // The proofs of the store's rules need these too.
  claim if succeeds { facts.counts_follow_orders(old db, db) }
  claim if succeeds {
    facts.draws_oldest_first(old db, db) and facts.only_draws_for_priced(old db, db)
  }

  claim if succeeds and (old db).is_valid() {
    facts.counts_follow_draws(old db, db) and facts.closes_with_no_gift_waiting(old db, db)
  }

  // The job that closes evenings may run late, and those who ordered in time have first call on
  // the gifts.
  matching.settle(edit db, tx.now)
  households.check_enabled(db, staff, tx, household)
  spec settled = db
  add(edit db, staff, household, offer, choice, tx.now)
  proof joining_keeps_gift_rules(settled, db, key, tx.now)
}

fn add(edit db: State, staff: Staff, household: Str, offer: Offer, choice: Choice, now: Moment) {
  spec key = (offer.date, copy household)
  proved require if db.evenings.row(offer.date) is some(it) and it.status is :open {
    now < it.closes_at
  }

  claim if succeeds { is_placed_late(old db, db, key, choice, now) }
  claim if succeeds { joins_the_shares(old db, db, key) }
  claim if succeeds { facts.counts_follow_orders(old db, db) }
  claim if succeeds {
    facts.draws_oldest_first(old db, db) and facts.only_draws_for_priced(old db, db)
  }

  claim if succeeds and facts.is_filed_by_gift(old db.draws) {
    facts.is_filed_by_gift(db.draws) and facts.counts_follow_draws(old db, db)
  }

  evening = closed_evening(db, offer.date, now)
  orders.check_new_order(db, household, offer, evening)
  orders.check_room(evening, choice.meals, by_organizer: true)
  asked = if evening.plan.is_free() { 0 } else { choice.asked }
  most = most_covered(db, staff, offer.date)
  gifts = matching.waiting_gifts(db, offer.date)
  covered = matching.draw_waiting(edit db, offer.date, gifts, asked)
  check_fair(asked, covered, most)
  wanted = Choice { ..choice, asked }
  orders.save(edit db, (offer.date, household), wanted, now, by_organizer: true, covered)
}

fn closed_evening(db: State, date: Date, now: Moment) -> Evening {
  evening = calendar.evening(db, date)
  match calendar.phase(evening, now) {
    :closed => evening
    :open => fail calls.invalid("Orders for that evening are still open. Take an ordinary order.")
    :over => fail calls.invalid("That evening's midnight has passed, so it takes no more orders.")
    :called_off => fail calls.invalid("That evening has been called off.")
  }
}

// Nobody else's cover can be taken back to even the shares out, so a request that would be left two
// meals behind is refused.
fn check_fair(asked: Int, covered: Int, most: Int) {
  if covered < asked and covered + 1 < most {
    fail calls.invalid(
      "Another household has had {most} meals covered, and the gifts that are waiting would cover "
        + "only {covered} of these, which isn't a fair share. "
        + "Lower the meals to be covered to {covered}, or first confirm or record more gifts."
    )
  }
}

fn most_covered(db: State, staff: Staff, date: Date) -> Int {
  claim every key: OrderKey { key.0 != date or facts.covered(db.requests, key) <= result }

  keys = db.requests.all().under(date).keys()
  keys.map(key => Int(access.request_of(db, staff, date, key.1).covered)).max() else 0
}

// ## What a late order does and leaves alone

// There's a new, marked order here with no ticks, just as it was chosen, and the kitchen had room
// for it. Its evening's orders had closed, and it was neither over nor called off.
spec fn is_placed_late(
  before: State,
  after: State,
  key: OrderKey,
  choice: Choice,
  now: Moment,
) -> Bool {
  was = before.evenings.row(key.0) else return false
  request = rules.request_in(after.requests.row(key))
  (was.status is :closed or (was.status is :open and was.closes_at <= now))
    and now < was.ends_at
    and was.ordered + choice.meals <= was.plan.capacity
    and after.evenings.row(key.0)?.ordered == was.ordered + choice.meals
    and facts.is_closed(after.evenings, key.0)
    and before.orders.row(key) is none
    and after.orders.row(key) == Order { evening: key.0, meals: choice.meals, placed_at: now }
    and request.by_organizer
    and request.asked == if was.plan.price == 0 { 0 } else { choice.asked }
}

spec fn leaves_other_orders(before: State, after: State, key: OrderKey) -> Bool {
  after.orders.differs_only_at(before.orders, key) and every other: OrderKey {
    other == key or rules.is_same_ask(before.requests.row(other), after.requests.row(other))
  }
}

spec fn leaves_other_bills(before: State, after: State, key: OrderKey) -> Bool {
  every other: OrderKey {
    if other != key and before.orders.row(other) is some(order) {
      facts.covered(after.requests, other) == facts.covered(before.requests, other)
        and bills.cents_due(after, other, order) == bills.cents_due(before, other, order)
    }
  }
}

// One new order has drawn on the gifts for its own cover. If it's short, they've run out, and it's
// at most one meal behind.
spec fn joins_the_shares(before: State, after: State, key: OrderKey) -> Bool {
  (date, covered) = (key.0, facts.covered(after.requests, key))
  before.orders.row(key) is none
    and facts.changes_one_order(before, after, key)
    and facts.only_recounts(before.evenings, after.evenings)
    and facts.drawn_on(after.draws, date) == facts.drawn_on(before.draws, date) + covered
    and (every draw: (Date, Text) {
      draw.0 == date or facts.drawn(after.draws, draw) == facts.drawn(before.draws, draw)
    })
    and (every day: Date {
      every id: Text {
        not facts.could_be_used(after, id, day) or facts.could_be_used(before, id, day)
      }
    })
    and (covered == 0 or any id: Text { facts.could_be_used(before, id, date) })
    and (covered == 0 or not facts.is_free(before.evenings, date))
    and if facts.is_short(after.requests, key) {
      (every id: Text { not facts.could_be_used(after, id, date) }) and every other: OrderKey {
        other.0 != date or facts.covered(before.requests, other) <= covered + 1
      }
    }
}

// It can't get ahead of a household that's short either, since no gift was waiting if there's one.
proof fn joining_keeps_gift_rules(before: State, after: State, key: OrderKey, now: Moment) {
  require joins_the_shares(before, after, key)
  require before.evenings.row(key.0) is some(it) and it.status is :closed and now < it.ends_at
  claim every date: Date {
    if facts.is_gift_waiting(after, date) { facts.is_gift_waiting(before, date) }
  }

  claim if before.is_valid() { facts.is_balanced(after.requests, after.draws) }
  claim if before.is_valid() and facts.no_gift_waits(before, now) {
    facts.is_always_fair(after.requests)
  }

  totals.covered_on_moves(before.requests, after.requests, key.0, [key])
  totals.one_evening_stays_balanced(before, after, key.0)
}
