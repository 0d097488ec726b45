// The gift rules as the proofs state them, about all the rows at once. rules.stet has the guards,
// which only look at what has changed. Nothing here is ever run.
//
// A fact takes just the tables that it's about, so a change to any other can't disturb its proof.
import time { Date }
import server/private_rows { Private }
import server/store
import ./rows { Evening, EveningIndexes, Order, OrderIndexes, OrderKey, Request }
import ./rules
import ./state { State }

pub type Evenings = store.Table<Date, Evening, store.InMemory, EveningIndexes>
pub type Orders = store.Table<OrderKey, Order, store.InMemory, OrderIndexes>
pub type Requests = store.Table<OrderKey, Private<Request>>

// ## Reading the rows

pub spec fn asked(requests: Requests, key: OrderKey) -> Int {
  rules.inside(requests.row(key)).asked
}

pub spec fn covered(requests: Requests, key: OrderKey) -> Int {
  rules.inside(requests.row(key)).covered
}

pub spec fn is_short(requests: Requests, key: OrderKey) -> Bool {
  covered(requests, key) < asked(requests, key)
}

pub spec fn is_closed(evenings: Evenings, date: Date) -> Bool {
  evenings.row(date)?.status == :closed
}

pub spec fn drawn(db: State, key: (Date, Text)) -> Int { db.draws.row(key)?.meals else 0 }

pub spec fn could_be_used(db: State, id: Text, date: Date) -> Bool {
  db.gifts.row(id) is some(gift)
    and gift.is_confirmed
    and gift.evening <= date
    and gift.used < gift.meals
}

// ## What's true after every change

pub spec fn has_request_for_each_order(orders: Orders, requests: Requests) -> Bool {
  every key: OrderKey {
    if orders.row(key) is some(order) {
      order.evening == key.0 and requests.row(key)?.owner == key.1
    } else {
      requests.row(key) is none
    }
  }
}

pub spec fn has_cover_only_when_closed(evenings: Evenings, requests: Requests) -> Bool {
  every key: OrderKey { covered(requests, key) == 0 or is_closed(evenings, key.0) }
}

pub spec fn is_always_fair(requests: Requests) -> Bool {
  opaque
  every date: Date { is_fair(requests, date) }
}

// Nobody is two meals ahead of a household that's still short.
pub spec fn is_fair(requests: Requests, date: Date) -> Bool {
  every one: OrderKey {
    every other: OrderKey {
      if one.0 == date and other.0 == date and is_short(requests, other) {
        covered(requests, one) <= covered(requests, other) + 1
      }
    }
  }
}

// ## What a change may do

// An evening only draws on a gift that's for it or an earlier one, and only if that leaves no older
// gift that it could use.
pub spec fn draws_oldest_first(before: State, after: State) -> Bool {
  every key: (Date, Text) {
    if drawn(after, key) > drawn(before, key) { is_oldest(after, key.1, key.0) }
  }
}

pub spec fn is_oldest(db: State, id: Text, date: Date) -> Bool {
  db.gifts.row(id) is some(gift) and gift.evening <= date and every older: Text {
    if older < id { not could_be_used(db, older, date) }
  }
}

pub spec fn only_covers_closed(before: State, after: State) -> Bool {
  every key: OrderKey {
    (was, now) = (covered(before.requests, key), covered(after.requests, key))
    now == was or (now > was and is_closed(after.evenings, key.0))
  }
}

pub spec fn only_asks_for_less(before: State, after: State) -> Bool {
  (every date: Date {
    is_closed(after.evenings, date) == is_closed(before.evenings, date)
  })
    and every key: OrderKey {
      covered(after.requests, key) == covered(before.requests, key)
        and asked(after.requests, key) <= asked(before.requests, key)
    }
}

pub spec fn changes_one_order(before: State, after: State, key: OrderKey) -> Bool {
  after.orders.differs_only_at(before.orders, key)
    and after.requests.differs_only_at(before.requests, key)
    and rules.request_fits_order(after, key)
}
