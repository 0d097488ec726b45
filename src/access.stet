// Who may see and do what. An export that takes `Staff` is for organizers alone, and every other
// test of who the user is goes here.
import calls
import time { Date }
import server/backend { User }
import server/private_rows { Private }
import ./roles { Role }
import ./rows { Gift, Order, Payment, Request }
import ./state { State }

pub fn may_pack(user: User) -> Bool { user.role >= Role.packer.rank() }
pub fn may_organize(user: User) -> Bool { user.role >= Role.organizer.rank() }

pub fn check_packer(rank: Int) {
  if rank < Role.packer.rank() {
    fail calls.forbidden("Only packers can use the packing list.")
  }
}

// Returns what's in a private row, or none if the user may not see it.
pub fn look_inside<T>(user: User, stored: Private<T>) -> read T? {
  from stored

  claim (result is not none) == (stored.owner == user.id or user.role >= Role.organizer.rank())

  stored.read(private_rows.read_as(if may_organize(user) { stored.owner } else { user.id }))
}

pub fn own_order(db: State, user: User, date: Date) -> Order? { db.orders.get((date, user.id)) }

// A household's orders, from the earliest.
pub fn orders_of(db: State, user: User, household: Str) -> List<Order> {
  if household != user.id and not may_organize(user) { return [] }
  db.orders.all_with_key(it => it.household, household).values()
}

// A household's payments with their ids, from the earliest.
pub fn payments_of(db: State, user: User, household: Str) -> List<(Text, Payment)> {
  db.payments.all()
    .under(household)
    .to_list()
    .filter_map(((key, stored)) => { (copy key.1, copy try look_inside(user, stored)) })
}

// Returns none if there's no such order, or if it's another family's and the user isn't an
// organizer.
pub fn request(db: State, user: User, date: Date, household: Str) -> Request? {
  stored = try db.requests.get((date, household))
  look_inside(user, stored)
}

// The user's own gifts with their ids, from the oldest.
pub fn own_gifts(db: State, user: User) -> List<(Text, Gift)> {
  db.gifts.all_with_key(it => it.household, user.id).to_list()
}

pub fn own_gift(db: State, user: User, id: Str) -> Gift {
  if db.gifts.get(id) is some(gift) and gift.giver == :household(user.id) { return gift }
  fail calls.not_found("That gift isn't there any more.")
}
