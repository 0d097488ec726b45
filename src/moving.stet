// Moving a household into an account, when it joins after ordering without one.
import calls { Seen }
import time { Date }
import server/backend { Staff, Tx, User }
import server/private_rows { Private }
import ./access
import ./bills
import ./calendar
import ./facts { Payments }
import ./households
import ./merged_bills
import ./rows { OrderKey }
import ./rules
import ./state { State }
import ./totals

// This can't be undone. `name` is the household's, as the organizer saw it when they confirmed.
export mutation into_account(
  staff: Staff,
  edit db: State,
  edit tx: Tx,
  household: Text,
  name: Seen<Text>,
  account: Text,
) {
  claim if succeeds {
    bills.cents_owed(db, account)
      == bills.cents_owed(old db, account) + bills.cents_owed(old db, household)
  }

  claim if succeeds { has_moved_orders(old db, db, household, account) }
  claim if succeeds {
    has_moved_payments(old db.payments, db.payments, household, account)
  }

  claim if succeeds {
    db.names.row(household) is none and db.no_account.row(household) is none
  }

  claim identical(db.gifts, old db.gifts) and identical(db.draws, old db.draws)
  claim identical(db.evenings, old db.evenings)

  // The proofs of the store's rules need these too.
  claim if succeeds { facts.keeps_meals(old db, db) }
  claim if succeeds and (old db).is_valid() { db.is_valid() }
  claim if succeeds {
    every key: OrderKey {
      facts.has_same_order(old db, db, key) or facts.is_moved(old db, db, key)
    }
  }

  claim if succeeds {
    every date: Date {
      if facts.is_gift_waiting(db, date) { facts.is_gift_waiting(old db, date) }
    }
  }

  name.check_unchanged(households.details_of(db, staff, household).name)
  member = tx.members.get(account) else fail calls.not_found("That account isn't there any more.")
  if member.disabled {
    fail calls.invalid("That account is disabled. Enable it first.")
  }

  move_orders(edit db, User.of_staff(staff), household, account)
  move_payments(edit db, User.of_staff(staff), household, account)
  households.remove(staff, edit db, household)
  proof merged_bills.charges_add_up(old db, db, household, account)
  proof merged_bills.payments_add_up(old db.payments, db.payments, household, account)
  prove every date: Date {
    if (old db).orders.row((date, household)) is not none {
      rules.is_move(old db, db, (date, household), (date, account))
    }
  }
}

fn move_orders(edit db: State, organizer: User, from: Str, to: Str) {
  require from != to
  claim if succeeds {
    has_moved_orders(old db, db, from, to) and facts.keeps_meals(old db, db)
  }

  claim if succeeds and (old db).is_valid() { keeps_cover(old db, db) }

  dates = evenings_ordered(db, from)
  for done, date in dates {
    invariant only_moves(old db, db, from, to) and facts.keeps_meals(old db, db)
    invariant every i in 0..done { db.orders.row((dates[i], from)) is none }
    invariant if (old db).is_valid() { keeps_cover(old db, db) }

    if db.orders.has((date, to)) {
      fail calls.invalid("Both have an order for {calendar.in_words(date)}, so nothing was moved.")
    }

    move_order(edit db, organizer, (date, from), (date, to))
  }
}

// The earliest comes first, so that's the one that a refusal names.
fn evenings_ordered(db: State, household: Str) -> List<Date> {
  claim every date: Date {
    if db.orders.row((date, household)) is not none { result.has(date) }
  }

  db.orders.all_with_key(it => it.household, household).keys().map(key => key.0)
}

fn move_order(edit db: State, organizer: User, from: OrderKey, to: OrderKey) {
  proved require from.0 == to.0 and from.1 != to.1 and db.orders.row(to) is none
  claim (old db).orders.row(from) is not none and db.orders.row(from) is none
  claim has_moved(old db, db, from, to) and facts.keeps_meals(old db, db)
  claim every key: OrderKey {
    key == from or key == to or facts.has_same_order(old db, db, key)
  }

  claim if (old db).requests.row(to) is none { keeps_cover(old db, db) }

  order = db.orders.get(from) else panic("the key was just listed")
  request = access.request(db, organizer, from.0, from.1) else panic("every order has a request")

  // This is never true, but the claims above hold for any rows at all, and not only for valid ones.
  if order.evening != from.0 or request.asked > order.meals {
    panic("an order is saved under its own evening, with a request that fits it")
  }

  db.orders.remove(from)
  db.requests.remove(from)
  db.orders.put(to, order)
  db.requests.put(to, Private(to.1, request))
  prove every date: Date {
    if (old db).requests.row(to) is none {
      facts.covered_on(db.requests, date) == facts.covered_on(old db.requests, date)
    }
  } by {
    if date == from.0 {
      totals.covered_on_moves(old db.requests, db.requests, date, [from, to])
    } else {
      totals.covered_on_moves(old db.requests, db.requests, date, [])
    }
  }
}

fn move_payments(edit db: State, organizer: User, from: Str, to: Str) {
  require from != to
  claim has_moved_payments(old db.payments, db.payments, from, to)

  keys = db.payments.all().under(from).keys()
  for done, key in keys {
    invariant only_moves_payments(old db.payments, db.payments, from, to)
    invariant every i in 0..done { db.payments.row(keys[i]) is none }

    stored = db.payments.get(key) else panic("the key was just listed")
    payment = access.look_inside(organizer, stored) else panic("an organizer sees every payment")
    db.payments.remove(key)
    db.payments.insert((to, key.1), Private(to, payment))
  }
}

// ## What a move does and leaves alone

pub spec fn has_moved_orders(before: State, after: State, from: Str, to: Str) -> Bool {
  only_moves(before, after, from, to)
    and every date: Date { after.orders.row((date, from)) is none }
}

spec fn only_moves(before: State, after: State, from: Str, to: Str) -> Bool {
  every key: OrderKey {
    if (key.1 == from or key.1 == to)
        and before.orders.row((key.0, from)) is not none
        and after.orders.row((key.0, from)) is none {
      has_moved(before, after, (key.0, from), (key.0, to))
    } else {
      facts.has_same_order(before, after, key)
    }
  }
}

// The whole order and its request, which has the cover and the mark, have gone where there was
// none.
spec fn has_moved(before: State, after: State, from: OrderKey, to: OrderKey) -> Bool {
  before.orders.row(to) is none
    and after.requests.row(from) is none
    and after.orders.row(to) == before.orders.row(from)
    and rules.request_in(after.requests.row(to)) == rules.request_in(before.requests.row(from))
    and rules.request_fits_order(after, to)
}

spec fn keeps_cover(before: State, after: State) -> Bool {
  every date: Date {
    facts.covered_on(after.requests, date) == facts.covered_on(before.requests, date)
  }
}

pub spec fn has_moved_payments(before: Payments, after: Payments, from: Str, to: Str) -> Bool {
  only_moves_payments(before, after, from, to) and every id: Text { after.row((from, id)) is none }
}

spec fn only_moves_payments(before: Payments, after: Payments, from: Str, to: Str) -> Bool {
  every key: (Text, Text) {
    if (key.0 == from or key.0 == to)
        and before.row((from, key.1)) is some(was)
        and after.row((from, key.1)) is none {
      before.row((to, key.1)) is none
        and after.row((to, key.1)) is some(moved)
        and moved.owner == to
        and facts.cents_paid(moved) == facts.cents_paid(was)
    } else {
      identical(after.row(key), before.row(key))
    }
  }
}
