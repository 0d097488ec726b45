// The packers' lists, which have names and meal counts and nothing else.
import calls { Seen }
import fields
import time { Date }
import server/backend { Now, Tx, User }
import ./access
import ./calendar { Phase }
import ./households
import ./rows { Order, OrderKey }
import ./state { State }

pub data Bag { household: Text, name: Text, meals: Int, is_packed: Bool, is_collected: Bool }

pub Bag is fields.Fields

// `earlier` and `later` are the evenings on either side of this one.
pub data PackingList { date: Date, phase: Phase, bags: List<Bag>, earlier: Date?, later: Date? }

// Without a date, this gives the next evening to be served, or none if there isn't one.
export query list(user: User, now: Now, db: State, chosen: Date?) -> PackingList? {
  access.check_packer(user.role)
  date = chosen else (try calendar.next_evening(db, now)).0
  PackingList {
    date,
    phase: calendar.phase(calendar.evening(db, date), now),
    bags: db.orders.all().under(date).to_list().map(((key, order)) => bag(db, key.1, order)),
    earlier: db.evenings.all().before(date).keys().last(),
    later: db.evenings.all().after(date).keys().first(),
  }
}

fn bag(db: State, household: Str, order: Order) -> Bag {
  Order { meals, is_packed, is_collected, .. } = order
  Bag { household, name: households.name_of(db, household), meals, is_packed, is_collected }
}

// `meals` is what the packer went by, since the organizer may have lowered the order since.
export mutation set_packed(
  edit db: State,
  edit tx: Tx,
  key: OrderKey,
  meals: Seen<Int>,
  is_packed: Bool,
) {
  order = order_to_tick(db, tx, key)
  meals.check_unchanged(order.meals, "That order has been lowered. Check the bag, and tick again.")
  db.orders.put(key, Order { ..order, is_packed })
}

export mutation set_collected(edit db: State, edit tx: Tx, key: OrderKey, is_collected: Bool) {
  db.orders.put(key, Order { ..order_to_tick(db, tx, key), is_collected })
}

fn order_to_tick(db: State, tx: Tx, key: OrderKey) -> Order {
  access.check_packer(tx.role)
  match calendar.phase(calendar.evening(db, key.0), tx.now) {
    :open => fail calls.invalid("Orders are still open, so this one may change.")
    :called_off => fail calls.invalid("That evening has been called off.")
    :closed | :over => db.orders.get(key) else fail calls.not_found("That order has been canceled.")
  }
}
