// A family's own orders, and then how any order is saved, lowered and removed. Other files only
// tick an order (packing.stet), cover it (matching.stet) or move it whole (moving.stet).
import calls { Edit, Seen }
import time { Date }
import server/backend { Now, Staff, Tx, User }
import server/private_rows { Private }
import ../share/prices { Price }
import ./access
import ./calendar
import ./evenings { Listing }
import ./facts
import ./gifts
import ./rows { Evening, GiftMeals, Meals, MealsOrNone, Order, OrderKey, Request }
import ./state { State }

// What a family chooses. `asked` is how many of its `meals` it would like to have covered.
pub data Choice { meals: Meals, asked: MealsOrNone = 0 }
  where asked <= meals, "You can only ask for as many meals as you order."

// An evening, with the price that was shown when it was chosen.
pub data Offer { date: Date, price: Price }

// `placed_at` tells the order from the family's next one.
pub data OwnOrder {
  placed_at: Moment,
  choice: Choice,
  covered: Int,
  by_organizer: Bool,
  is_packed: Bool,
  is_collected: Bool,
}

// `usual_meals` is the size of the family's latest order, from which a new one starts.
pub data OrderPage { evening: Listing, order: OwnOrder?, usual_meals: Meals }

// The calendar is often in view of others, so this leaves out what was asked for.
export query meals_by_evening(user: User, db: State) -> List<(Date, Int)> {
  access.orders_of(db, user, user.id).map(order => (order.evening, Int(order.meals)))
}

export query for_evening(user: User, now: Now, db: State, date: Date) -> OrderPage {
  latest = access.orders_of(db, user, user.id).max_by(order => order.placed_at)
  OrderPage {
    evening: evenings.listing(db, date, calendar.evening(db, date), now),
    order: own_order(db, user, date),
    usual_meals: latest?.meals else 1,
  }
}

export mutation place(
  edit db: State,
  edit tx: Tx,
  date: Date,
  price: Seen<Price>,
  choice: Choice,
  gift_meals: GiftMeals?,
) {
  evening = calendar.open_evening(db, date, tx.now)
  price.check_unchanged(evening.plan.price, "The price has changed. Check it, and order again.")
  if db.orders.has((date, tx.user_id)) {
    fail calls.invalid("You already have an order for that evening. You can change it instead.")
  }

  save(edit db, (date, tx.user_id), choice, tx.now, by_organizer: false)
  if gift_meals is some(meals) {
    gifts.pledge(edit db, edit tx, date, evening.plan.price, meals)
  }
}

export mutation change(
  user: User,
  edit db: State,
  edit tx: Tx,
  date: Date,
  change: Edit<Choice>,
) -> Choice {
  _ = calendar.open_evening(db, date, tx.now)
  saved = own_order(db, user, date) else fail calls.not_found("That order has been canceled.")
  choice = change.over(saved.choice)
  save(edit db, (date, tx.user_id), choice, tx.now, by_organizer: false)
  choice
}

// While an evening may still be brought back, this works even after its closing time.
export mutation cancel(user: User, edit db: State, edit tx: Tx, date: Date, seen: Seen<Choice>) {
  saved = own_order(db, user, date) else return
  evening = calendar.evening(db, date)
  if not calendar.may_cancel_orders(evening, tx.now) { fail calendar.why_not_open(evening) }
  seen.check_unchanged(saved.choice)
  remove(edit db, (date, tx.user_id))
}

fn own_order(db: State, user: User, date: Date) -> OwnOrder? {
  order = try access.own_order(db, user, date)
  request = access.request(db, user, date, user.id) else panic("every order has a request")
  plan = calendar.evening(db, date).plan
  OwnOrder {
    placed_at: order.placed_at,
    choice: Choice { meals: order.meals, asked: request.meals_wanted(plan) },
    covered: request.covered,
    by_organizer: request.by_organizer,
    is_packed: order.is_packed,
    is_collected: order.is_collected,
  }
}

// ## Any order

// An order that's changed keeps its place in line. Only a late one starts with any meals `covered`.
pub fn save(
  edit db: State,
  key: OrderKey,
  choice: Choice,
  now: Moment,
  by_organizer: Bool,
  covered: Int = 0,
) {
  placed_at = db.orders.get(key)?.placed_at else now
  remove(edit db, key)
  request = Request { asked: choice.asked, covered, by_organizer, saved_at: now }
  insert(edit db, key, choice.meals, placed_at, request)
}

// The order keeps its cover, its mark and its place in line, and has to be packed again. Lowering
// it to 0 removes it.
pub fn lower(edit db: State, staff: Staff, key: OrderKey, order: Order, meals: MealsOrNone) {
  proved require db.orders.row(key) == order
  claim if succeeds { facts.only_asks_for_less(old db, db) }
  claim if succeeds { facts.changes_one_order(old db, db, key) }

  request = access.request_of(db, staff, key.0, key.1)
  if meals >= order.meals {
    fail calls.invalid("Enter fewer than {order.meals}.", field: "meals")
  }

  if meals < request.covered {
    fail calls.invalid(
      "Gifts have covered {request.covered}, so it can't go lower.",
      field: "meals",
    )
  }

  remove(edit db, key)
  if meals == 0 { return }
  asked = min(request.meals_wanted(calendar.evening(db, key.0).plan), meals)
  insert(edit db, key, meals, order.placed_at, Request { ..request, asked })
}

// Cancels each of the household's orders that can still be canceled.
pub fn cancel_all(edit db: State, household: Str, now: Moment) {
  claim if succeeds { only_cancels(old db, db, household, now) }
  claim if succeeds {
    every date: Date {
      if facts.is_undecided(old db.evenings, date, now) { db.orders.row((date, household)) is none }
    }
  }

  dates = db.evenings.all().keys()
  for done, date in dates {
    invariant only_cancels(old db, db, household, now)
    invariant every i in 0..done {
      if facts.is_undecided(old db.evenings, dates[i], now) {
        db.orders.row((dates[i], household)) is none
      }
    }

    if calendar.may_cancel_orders(calendar.evening(db, date), now) {
      remove(edit db, (date, household))
    }
  }
}

// Adds an order with no ticks, or refuses if the kitchen can't cook that many more meals. This and
// `remove` keep an order, its request and its evening's count in step.
fn insert(edit db: State, key: OrderKey, meals: Meals, placed_at: Moment, request: Request) {
  evening = calendar.evening(db, key.0)
  check_room(evening, meals, request.by_organizer)
  db.evenings.put(key.0, Evening { ..evening, ordered: evening.ordered + meals })
  db.orders.put(key, Order { evening: key.0, meals, placed_at })
  db.requests.put(key, Private(key.1, request))
}

pub fn remove(edit db: State, key: OrderKey) {
  order = db.orders.get(key) else return
  check_not_collected(order)
  evening = calendar.evening(db, order.evening)
  db.evenings.put(order.evening, Evening { ..evening, ordered: evening.ordered - order.meals })
  db.orders.remove(key)
  db.requests.remove(key)
}

// For an order that the organizer enters, in time or late. A family is told in other words.
pub fn check_new_order(db: State, household: Str, offer: Offer, evening: Evening) {
  if evening.plan.price != offer.price {
    fail calls.invalid("The price has changed. Check it, and order again.").with_code("new_price")
  }

  if db.orders.has((offer.date, household)) {
    fail calls.invalid("They already have an order for that evening.")
  }
}

pub fn check_room(evening: Evening, meals: Meals, by_organizer: Bool) {
  room = evening.plan.capacity - evening.ordered
  if room == 0 { fail calls.invalid("The kitchen is full that evening.") }
  if meals > room {
    whom = if by_organizer { "them" } else { "you" }
    fail calls.invalid(
      "The kitchen only has room for {room.with_noun("meal", "meals")} for {whom}.",
      field: "meals",
    )
  }
}

pub fn check_not_collected(order: Order) {
  if order.is_collected {
    fail calls.invalid(
      "That order has been collected, so its meals stay on the bill. "
        + "If the tick is a mistake, clear it on the packing list first."
    )
  }
}

spec fn only_cancels(before: State, after: State, household: Str, now: Moment) -> Bool {
  facts.only_recounts(before.evenings, after.evenings) and every key: OrderKey {
    facts.has_same_order(before, after, key)
      or (key.1 == household
        and facts.is_undecided(before.evenings, key.0, now)
        and before.orders.row(key)?.is_collected == false
        and after.orders.row(key) is none
        and after.requests.row(key) is none)
  }
}
