// Who may see and do what. An export that takes `Staff` is for organizers alone, and every other
// test of who the user is goes here.
import calls
import time { Date }
import server/backend { Staff, User }
import server/private_rows { Private }
import ./facts
import ./roles { Role }
import ./rows { Contact, Gift, Order, OrderKey, Payment, Request }
import ./state { State }

pub fn may_pack(user: User) -> Bool { user.role >= Role.packer.rank() }
pub fn may_organize(user: User) -> Bool { user.role >= Role.organizer.rank() }

// A packer knows the size of each bag, so how many of their gift meals were used could tell them
// who was covered.
pub fn may_see_gift_use(user: User) -> Bool { may_organize(user) or not may_pack(user) }

pub fn check_packer(rank: Int) {
  if rank < Role.packer.rank() {
    fail calls.forbidden("Only packers can use the packing list.")
  }
}

// Returns what's in a private row, or none if the user may not see it.
pub fn look_inside<T>(user: User, stored: Private<T>) -> read T? {
  from stored

  claim (result is not none) == (stored.owner == user.id or user.role >= Role.organizer.rank())

  stored.read(private_rows.read_as(if may_organize(user) { stored.owner } else { user.id }))
}

// Returns none if the household has an account, or the user isn't an organizer.
pub fn contact(db: State, user: User, household: Str) -> Contact? {
  stored = try db.no_account.get(household)
  look_inside(user, stored)
}

pub fn own_order(db: State, user: User, date: Date) -> Order? { db.orders.get((date, user.id)) }

// A household's orders, from the earliest.
pub fn orders_of(db: State, user: User, household: Str) -> List<Order> {
  claim if household == user.id or may_organize(user) {
    identical(result, facts.orders_of(db.orders, household).map(row => row.1))
  } else {
    result.is_empty()
  }

  if household != user.id and not may_organize(user) { return [] }
  rows = indexed_orders(db, household)
  proof same_members_sorted(rows, facts.orders_of(db.orders, household), (a, b) => a.0 < b.0)
  rows.map(row => copy row.1)
}

fn indexed_orders(db: State, household: Str) -> List<(OrderKey, Order)> {
  claim every row in result {
    row.0.1 == household and identical(db.orders.row(row.0), some(row.1))
  }

  claim every key: OrderKey {
    if key.1 == household and db.orders.row(key) is some(order) { result.has((key, order)) }
  }

  claim result.strictly_sorted((a, b) => a.0 < b.0)

  db.orders.all_with_key(it => it.household, household).to_list()
}

// A household's payments with their ids, from the earliest.
pub fn payments_of(db: State, user: User, household: Str) -> List<(Text, Payment)> {
  open_payments(user, stored_payments(db, household))
}

fn open_payments(user: User, rows: [((Text, Text), Private<Payment>)]) -> List<(Text, Payment)> {
  spec may_see_all = may_organize(user) or every row in rows { row.1.owner == user.id }
  claim if may_see_all {
    result.map(it => it.1.amount.units) == rows.map(row => facts.cents_paid(row.1))
  }

  var payments = List<(Text, Payment)>()
  for done, (key, stored) in rows {
    invariant if may_see_all {
      payments.map(it => it.1.amount.units) == rows[..done].map(row => facts.cents_paid(row.1))
    }

    if look_inside(user, stored) is some(payment) { payments.push((key.1, payment)) }
  }

  payments
}

fn stored_payments(db: State, household: Str) -> List<((Text, Text), Private<Payment>)> {
  claim identical(result, facts.payments_of(db.payments, household))

  rows = db.payments.all().under(household).to_list()
  proof same_members_sorted(rows, facts.payments_of(db.payments, household), (a, b) => a.0 < b.0)
  rows
}

// Returns none if there's no such order, or if it's another family's and the user isn't an
// organizer.
pub fn request(db: State, user: User, date: Date, household: Str) -> Request? {
  stored = try db.requests.get((date, household))
  look_inside(user, stored)
}

// For an order that's known to be there.
pub fn request_of(db: State, staff: Staff, date: Date, household: Str) -> Request {
  request(db, User.of_staff(staff), date, household) else panic("every order has a request")
}

// The user's own gifts with their ids, from the oldest.
pub fn own_gifts(db: State, user: User) -> List<(Text, Gift)> {
  claim identical(result, facts.gifts_of(db.gifts, user.id))

  rows = indexed_gifts(db, user.id)
  proof same_members_sorted(rows, facts.gifts_of(db.gifts, user.id), (a, b) => a.0 < b.0)
  rows
}

fn indexed_gifts(db: State, household: Str) -> List<(Text, Gift)> {
  claim every row in result {
    row.1.giver == :household(household) and identical(db.gifts.row(row.0), some(row.1))
  }

  claim every id: Text {
    if db.gifts.row(id) is some(gift) and gift.giver == :household(household) {
      result.has((id, gift))
    }
  }

  claim result.strictly_sorted((a, b) => a.0 < b.0)

  db.gifts.all_with_key(it => it.household, household).to_list()
}

pub fn own_gift(db: State, user: User, id: Str) -> Gift {
  if db.gifts.get(id) is some(gift) and gift.giver == :household(user.id) { return gift }
  fail calls.not_found("That gift isn't there any more.")
}
