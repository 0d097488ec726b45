// What the proofs say about all the rows at once. rules.stet has the guards, which mostly look at
// just what has changed, and totals.stet has the lemmas. Nothing here is ever run.
//
// Each part of `State.is_valid` takes just the tables that it's about, so a change to any other
// needs no proof of it.
import time { Date }
import server/private_rows { Private }
import server/store
import ./rows {
  Draw, Evening, EveningIndexes, Gift, GiftIndexes, Order, OrderIndexes, OrderKey, Payment, Request,
}
import ./rules
import ./state { State }

pub type Evenings = store.Table<Date, Evening, store.InMemory, EveningIndexes>
pub type Orders = store.Table<OrderKey, Order, store.InMemory, OrderIndexes>
pub type Requests = store.Table<OrderKey, Private<Request>>
pub type Gifts = store.Table<Text, Gift, store.InMemory, GiftIndexes>
pub type Draws = store.Table<(Date, Text), Draw>
pub type Payments = store.Table<(Text, Text), Private<Payment>>

// ## Reading the rows

pub spec fn asked(requests: Requests, key: OrderKey) -> Int {
  rules.request_in(requests.row(key)).asked
}

pub spec fn covered(requests: Requests, key: OrderKey) -> Int {
  rules.request_in(requests.row(key)).covered
}

pub spec fn is_marked(requests: Requests, key: OrderKey) -> Bool {
  rules.request_in(requests.row(key)).by_organizer
}

pub spec fn is_short(requests: Requests, key: OrderKey) -> Bool {
  covered(requests, key) < asked(requests, key)
}

pub spec fn is_closed(evenings: Evenings, date: Date) -> Bool {
  evenings.row(date)?.status == :closed
}

pub spec fn is_free(evenings: Evenings, date: Date) -> Bool {
  evenings.row(date) is some(evening) and evening.plan.price == 0
}

pub spec fn is_open(evenings: Evenings, date: Date, now: Moment) -> Bool {
  evenings.row(date) is some(evening) and evening.status is :open and now < evening.closes_at
}

// Its orders haven't closed, or it's called off and could still be brought back.
pub spec fn is_undecided(evenings: Evenings, date: Date, now: Moment) -> Bool {
  evening = evenings.row(date) else return false
  (evening.status is :open and now < evening.closes_at)
    or (evening.status is :called_off and now < evening.ends_at)
}

pub spec fn drawn(draws: Draws, key: (Date, Text)) -> Int { draws.row(key)?.meals else 0 }

pub spec fn covered_on(requests: Requests, date: Date) -> Int {
  opaque
  requests.contents().keys().sum(key => if key.0 == date { covered(requests, key) } else { 0 })
}

pub spec fn drawn_on(draws: Draws, date: Date) -> Int {
  opaque
  draws.contents().keys().sum(key => if key.0 == date { drawn(draws, key) } else { 0 })
}

pub spec fn could_be_used(db: State, id: Text, date: Date) -> Bool {
  db.gifts.row(id) is some(gift)
    and gift.is_confirmed
    and gift.evening <= date
    and gift.used < gift.meals
}

// A household is short on this evening, though there's a gift that it could have.
pub spec fn is_gift_waiting(db: State, date: Date) -> Bool {
  opaque
  (any key: OrderKey { key.0 == date and is_short(db.requests, key) })
    and any id: Text { could_be_used(db, id, date) }
}

pub spec fn orders_of(orders: Orders, household: Str) -> [(OrderKey, Order)] {
  orders.entries().filter(row => row.0.1 == household)
}

pub spec fn gifts_of(gifts: Gifts, household: Str) -> [(Text, Gift)] {
  gifts.entries().filter(row => row.1.giver == :household(household))
}

pub spec fn payments_of(payments: Payments, household: Str) -> [((Text, Text), Private<Payment>)] {
  payments.entries().filter(row => row.0.0 == household)
}

pub spec fn cents_paid(stored: Private<Payment>) -> Int {
  stored.read(private_rows.read_as(stored.owner))?.amount.units else 0
}

// ## What's true after every change

pub spec fn has_request_for_each_order(orders: Orders, requests: Requests) -> Bool {
  every key: OrderKey {
    if orders.row(key) is some(order) {
      order.evening == key.0 and requests.row(key)?.owner == key.1
    } else {
      requests.row(key) is none
    }
  }
}

pub spec fn has_cover_only_when_closed(evenings: Evenings, requests: Requests) -> Bool {
  every key: OrderKey { covered(requests, key) == 0 or is_closed(evenings, key.0) }
}

pub spec fn is_always_fair(requests: Requests) -> Bool {
  opaque
  every date: Date { is_fair(requests, date) }
}

// Nobody is two meals ahead of a household that's still short.
pub spec fn is_fair(requests: Requests, date: Date) -> Bool {
  every one: OrderKey {
    every other: OrderKey {
      if one.0 == date and other.0 == date and is_short(requests, other) {
        covered(requests, one) <= covered(requests, other) + 1
      }
    }
  }
}

// Each evening has drawn as many gift meals as it has covered.
pub spec fn is_balanced(requests: Requests, draws: Draws) -> Bool {
  opaque
  every date: Date { covered_on(requests, date) == drawn_on(draws, date) }
}

pub spec fn is_filed_by_gift(draws: Draws) -> Bool {
  every key: (Date, Text) {
    if draws.row(key) is some(draw) { draw.gift_id == key.1 }
  }
}

pub spec fn is_filed_by_household(payments: Payments) -> Bool {
  every key: (Text, Text) {
    if payments.row(key) is some(stored) { stored.owner == key.0 }
  }
}

// Time passing can't make this false, since an evening only closes by a change.
pub spec fn no_gift_waits(db: State, now: Moment) -> Bool {
  every date: Date {
    if db.evenings.row(date) is some(evening)
        and evening.status is :closed
        and now < evening.ends_at {
      is_free(db.evenings, date) or not is_gift_waiting(db, date)
    }
  }
}

// ## What a change may do

// That goes even for an evening that closes after its midnight.
pub spec fn closes_with_no_gift_waiting(before: State, after: State) -> Bool {
  every date: Date {
    if is_closed(after.evenings, date) and not is_closed(before.evenings, date) {
      is_free(after.evenings, date) or not is_gift_waiting(after, date)
    }
  }
}

// Each gift's count of used meals has moved by as much as its draws have.
pub spec fn counts_follow_draws(before: State, after: State) -> Bool {
  every id: Text {
    moved = after.draws.sum_change(before.draws, draw => meals_from(draw, id))
    moved == (after.gifts.row(id)?.used else 0) - (before.gifts.row(id)?.used else 0)
  }
}

spec fn meals_from(draw: Draw, id: Text) -> Int {
  if draw.gift_id == id { draw.meals } else { 0 }
}

// Each evening's orders add up to as many meals as they did.
pub spec fn keeps_meals(before: State, after: State) -> Bool {
  every date: Date {
    after.orders.sum_change(before.orders, order => meals_on(order, date)) == 0
  }
}

// Each evening's count of meals has moved by as much as its orders have.
pub spec fn counts_follow_orders(before: State, after: State) -> Bool {
  every date: Date {
    moved = after.orders.sum_change(before.orders, order => meals_on(order, date))
    moved
      == (after.evenings.row(date)?.ordered else 0) - (before.evenings.row(date)?.ordered else 0)
  }
}

spec fn meals_on(order: Order, date: Date) -> Int {
  if order.evening == date { order.meals } else { 0 }
}

// An evening only draws on a gift that's for it or an earlier one, and only if that leaves no older
// gift that it could use.
pub spec fn draws_oldest_first(before: State, after: State) -> Bool {
  every key: (Date, Text) {
    if drawn(after.draws, key) > drawn(before.draws, key) { is_oldest(after, key.1, key.0) }
  }
}

pub spec fn is_oldest(db: State, id: Text, date: Date) -> Bool {
  db.gifts.row(id) is some(gift) and gift.evening <= date and every older: Text {
    if older < id { not could_be_used(db, older, date) }
  }
}

pub spec fn only_draws_for_priced(before: State, after: State) -> Bool {
  every key: (Date, Text) {
    if drawn(after.draws, key) > drawn(before.draws, key) {
      after.evenings.row(key.0) is some(evening) and evening.plan.price > 0
    }
  }
}

pub spec fn only_covers_closed(before: State, after: State) -> Bool {
  every key: OrderKey {
    (was, now) = (covered(before.requests, key), covered(after.requests, key))
    now == was or (now > was and is_closed(after.evenings, key.0))
  }
}

// If an evening is over and any of its bags is ticked, no order of it loses any cover. An order
// that's moved takes its cover along.
pub spec fn served_meals_stay_covered(before: State, after: State, now: Moment) -> Bool {
  every key: OrderKey {
    if is_served(before, key.0, now) {
      covered(after.requests, key) >= covered(before.requests, key) or is_moved(before, after, key)
    }
  }
}

spec fn is_served(db: State, date: Date, now: Moment) -> Bool {
  db.evenings.row(date) is some(evening) and evening.ends_at <= now and any key: OrderKey {
    key.0 == date and db.orders.row(key) is some(order) and (order.is_packed or order.is_collected)
  }
}

// Nothing about any evening has changed but its count of meals.
pub spec fn only_recounts(before: Evenings, after: Evenings) -> Bool {
  every date: Date {
    match (before.row(date), after.row(date)) {
      (some(was), some(evening)) => evening.plan == was.plan
        and (evening.closes_at, evening.ends_at, evening.status)
          == (was.closes_at, was.ends_at, was.status)
      (was, evening) => was is none and evening is none
    }
  }
}

// This and `changes_one_order` are what lowering an order does.
pub spec fn only_asks_for_less(before: State, after: State) -> Bool {
  (every date: Date {
    is_closed(after.evenings, date) == is_closed(before.evenings, date)
  })
    and every key: OrderKey {
      covered(after.requests, key) == covered(before.requests, key)
        and asked(after.requests, key) <= asked(before.requests, key)
        and (after.requests.row(key) is none
          or is_marked(after.requests, key) == is_marked(before.requests, key))
    }
}

pub spec fn changes_one_order(before: State, after: State, key: OrderKey) -> Bool {
  after.orders.differs_only_at(before.orders, key)
    and after.requests.differs_only_at(before.requests, key)
    and rules.request_fits_order(after, key)
}

pub spec fn is_moved(before: State, after: State, key: OrderKey) -> Bool {
  opaque
  any other: OrderKey {
    rules.is_move(before, after, key, other) or rules.is_move(before, after, other, key)
  }
}

pub spec fn has_same_order(before: State, after: State, key: OrderKey) -> Bool {
  identical(after.orders.row(key), before.orders.row(key))
    and identical(after.requests.row(key), before.requests.row(key))
}
