// Lemmas that after a move, the account's bill is the sum of the two that there were.
import time { Date }
import ./bills
import ./facts { Payments }
import ./moving { has_moved_orders, has_moved_payments }
import ./state { State }
import ./totals

spec fn charged(db: State, household: Str) -> Int {
  facts.orders_of(db.orders, household).map(row => bills.cents_due(db, row.0, row.1)).sum()
}

spec fn due_on(db: State, date: Date, household: Str) -> Int {
  order = db.orders.row((date, household)) else return 0
  bills.cents_due(db, (date, household), order)
}

spec fn dates_of(db: State, household: Str) -> [Date] {
  opaque

  claim totals.has_no_repeats(result)
  claim every date: Date {
    result.has(date) == (db.orders.row((date, household)) is not none)
  }

  claim charged(db, household) == result.sum(date => due_on(db, date, household))

  facts.orders_of(db.orders, household).map(row => row.0.0)
}

pub proof fn charges_add_up(before: State, after: State, from: Str, to: Str) {
  require from != to, has_moved_orders(before, after, from, to)
  require identical(after.evenings, before.evenings)
  claim charged(after, to) == charged(before, to) + charged(before, from)

  (moved, kept) = (dates_of(before, from), dates_of(before, to))
  totals.merge(moved, kept, dates_of(after, to), date => due_on(after, date, to))
  sum_same(moved, date => due_on(after, date, to), date => due_on(before, date, from))
  sum_same(kept, date => due_on(after, date, to), date => due_on(before, date, to))
}

spec fn paid(payments: Payments, household: Str) -> Int {
  facts.payments_of(payments, household).map(row => facts.cents_paid(row.1)).sum()
}

spec fn paid_by(payments: Payments, household: Str, id: Text) -> Int {
  stored = payments.contents().get((household, id)) else return 0
  facts.cents_paid(stored)
}

spec fn ids_of(payments: Payments, household: Str) -> [Text] {
  opaque

  claim totals.has_no_repeats(result)
  claim every id: Text {
    result.has(id) == (payments.row((household, id)) is not none)
  }

  claim paid(payments, household) == result.sum(id => paid_by(payments, household, id))

  facts.payments_of(payments, household).map(row => row.0.1)
}

pub proof fn payments_add_up(before: Payments, after: Payments, from: Str, to: Str) {
  require from != to, has_moved_payments(before, after, from, to)
  claim paid(after, to) == paid(before, to) + paid(before, from)

  (moved, kept) = (ids_of(before, from), ids_of(before, to))
  totals.merge(moved, kept, ids_of(after, to), id => paid_by(after, to, id))
  sum_same(moved, id => paid_by(after, to, id), id => paid_by(before, from, id))
  sum_same(kept, id => paid_by(after, to, id), id => paid_by(before, to, id))
}
