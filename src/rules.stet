// The rules that every change has to follow. state.stet names each one, and runs it on the State
// as it was `before` and `after` the change. None of them calls the code that it judges.
import time { Date }
import server/private_rows { Private }
import server/saved_state { Tx }
import ./facts
import ./roles { Role }
import ./rows { Evening, Gift, Order, OrderKey, Request }
import ./state { State }
import ./totals

fn is_organizer(tx: Tx) -> Bool { tx.role >= Role.organizer.rank() }

pub fn names_are_own(before: State, after: State, tx: Tx) -> Bool {
  is_organizer(tx) or after.names.all_changes(before.names, (id, _, _) => id == tx.user_id)
}

pub fn organizer_keeps_households(before: State, after: State, tx: Tx) -> Bool {
  after.no_account.all_changes(before.no_account, (_, _, _) => is_organizer(tx))
}

pub fn no_records_are_orphaned(before: State, after: State) -> Bool {
  after.names.all_changes(before.names, (id, _, new_row) => {
    new_row is not none
      or (after.orders.count_by(it => it.household, id) == 0
        and after.payments.count_under(id) == 0)
  })
}

pub fn organizer_runs_kitchen(before: State, after: State, tx: Tx) -> Bool {
  is_organizer(tx) or after.kitchen == before.kitchen
}

// ## Evenings

pub fn organizer_plans(before: State, after: State, tx: Tx) -> Bool {
  is_organizer(tx) or after.evenings.all_changes(before.evenings, (_, old_row, new_row) => {
    (some(was), some(evening)) = (old_row, new_row) else return false
    is_due = was.status is :open and was.closes_at <= tx.now
    evening == Evening { ..was, ordered: evening.ordered }
      or (is_due and evening == Evening { ..was, status: :closed })
  })
}

pub fn prices_hold(before: State, after: State) -> Bool {
  after.evenings.all_changes(before.evenings, (_, old_row, new_row) => {
    was = old_row else return true
    was.ordered == 0 or new_row?.plan.price == was.plan.price
  })
}

// Only an evening that has closed is billed, so nobody ever pays for one of these.
pub fn missed_evenings_stay_off(before: State, after: State, tx: Tx) -> Bool {
  after.evenings.all_changes(before.evenings, (_, old_row, new_row) => {
    (some(was), some(evening)) = (old_row, new_row) else return true
    is_missed = was.status is :called_off and was.ends_at <= tx.now
    not is_missed or (evening.status is :called_off and evening.ends_at == was.ends_at)
  })
}

// An evening that stays closed stays on the bills, and keeps the gifts that it used.
pub fn served_evenings_stand(before: State, after: State, tx: Tx) -> Bool {
  after.evenings.all_changes(before.evenings, (date, old_row, new_row) => {
    was = old_row else return true
    was.status is not :closed
      or new_row?.status == :closed
      or tx.now < was.ends_at
      or before.orders.all().under(date).values().all(it => not (it.is_packed or it.is_collected))
  })
}

// ## Orders

// What's in a saved request. A missing row counts as asking for nothing.
pub fn request_in(stored: Private<Request>?) -> Request {
  row = stored else return Request { asked: 0 }
  row.read(private_rows.read_as(row.owner)) else panic("an owner can read their row")
}

// While orders are open, the organizer may leave an order with the mark, and its family without.
fn is_entered_in_time(before: State, after: State, tx: Tx, key: OrderKey) -> Bool {
  evening = before.evenings.get(key.0) else return false
  is_marked = request_in(after.requests.get(key)).by_organizer
  may_enter = if is_marked { is_organizer(tx) } else { key.1 == tx.user_id }
  may_enter and evening.status is :open and tx.now < evening.closes_at
}

// From closing until midnight, the organizer may add a new order, with the mark and no ticks.
fn is_late_order(before: State, after: State, tx: Tx, key: OrderKey) -> Bool {
  (some(evening), some(order)) =
    (after.evenings.get(key.0), after.orders.get(key)) else return false
  is_organizer(tx)
    and evening.status is :closed
    and tx.now < evening.ends_at
    and not before.orders.has(key)
    and not (order.is_packed or order.is_collected)
    and request_in(after.requests.get(key)).by_organizer
}

fn is_own_and_called_off(state: State, tx: Tx, key: OrderKey) -> Bool {
  evening = state.evenings.get(key.0) else return false
  key.1 == tx.user_id and evening.status is :called_off and tx.now < evening.ends_at
}

pub fn order_changes_are_allowed(before: State, after: State, tx: Tx) -> Bool {
  after.orders.all_changes(before.orders, (key, old_row, new_row) => {
    is_lowered = (new_row?.meals else 0) < (old_row?.meals else 0)

    // Its family or the organizer places, changes or cancels it while orders are open.
    is_entered_in_time(before, after, tx, key)
      // The organizer takes it at the door.
      or is_late_order(before, after, tx, key)
      // Its family cancels it while the evening may still be brought back.
      or (is_own_and_called_off(before, tx, key) and new_row is none)
      // The organizer lowers or removes it, at any time.
      or (is_organizer(tx) and is_lowered)
      // A packer ticks its bag, or clears a tick.
      or (tx.role >= Role.packer.rank() and is_tick(old_row, new_row))
      // Its household is moved into an account.
      or is_moved(before, after, key)
  })
}

// Whether an order has left this key for another household's, or has come to it from one.
fn is_moved(before: State, after: State, key: OrderKey) -> Bool {
  claim result == facts.is_moved(before, after, key)

  if before.orders.has(key) {
    after.orders.all().under(key.0).keys().any(to => is_move(before, after, key, to))
  } else {
    before.orders.all().under(key.0).keys().any(from => is_move(before, after, from, key))
  }
}

// An order only moves from a household without an account, as that's removed, which takes an
// organizer. It keeps all that it had, down to its ticks and its cover.
pub fn is_move(before: State, after: State, from: OrderKey, to: OrderKey) -> Bool {
  from.0 == to.0
    and before.no_account.has(from.1)
    and not after.no_account.has(from.1)
    and before.orders.has(from)
    and not after.orders.has(from)
    and not before.orders.has(to)
    and after.orders.get(to) == before.orders.get(from)
    and request_in(after.requests.get(to)) == request_in(before.requests.get(from))
}

fn is_tick(old_row: Order?, new_row: Order?) -> Bool {
  (some(was), some(order)) = (old_row, new_row) else return false
  order == Order { ..was, is_packed: order.is_packed, is_collected: order.is_collected }
}

pub fn places_in_line_last(before: State, after: State, tx: Tx) -> Bool {
  after.orders.all_changes(before.orders, (key, old_row, new_row) => {
    order = new_row else return true
    order.placed_at == (old_row?.placed_at else tx.now) or is_moved(before, after, key)
  })
}

pub fn collected_orders_stand(before: State, after: State) -> Bool {
  after.orders.all_changes(before.orders, (key, old_row, new_row) => {
    was = old_row else return true
    not was.is_collected or new_row?.meals == was.meals or is_moved(before, after, key)
  })
}

pub fn request_changes_are_allowed(before: State, after: State, tx: Tx) -> Bool {
  after.requests.all_changes(before.requests, (key, old_row, new_row) => {
    (was, now) = (request_in(old_row), request_in(new_row))
    keeps_mark = now.by_organizer == was.by_organizer

    // It asks for the same, as when it's only covered. `cover_lasts` judges that.
    (keeps_mark and now.asked == was.asked)
      // Its family or the organizer saves or cancels its order while orders are open.
      or is_entered_in_time(before, after, tx, key)
      // It comes with an order that the organizer takes at the door.
      or is_late_order(before, after, tx, key)
      // Its family cancels while the evening may still be brought back.
      or (is_own_and_called_off(before, tx, key) and new_row is none)
      // The organizer removes it, or lowers it and leaves the mark as it is, at any time.
      or (is_organizer(tx) and (new_row is none or (keeps_mark and now.asked < was.asked)))
      // Its household is moved into an account.
      or is_moved(before, after, key)
  })
}

pub fn orders_add_up(before: State, after: State) -> Bool {
  claim if facts.keeps_meals(before, after) and identical(after.evenings, before.evenings) {
    result
  }

  claim if facts.counts_follow_orders(before, after) { result }

  after.orders.totals_match(
    before.orders,
    key: order => order.evening,
    amount: order => order.meals,
    totals: after.evenings,
    totals_before: before.evenings,
    total: evening => evening.ordered,
  )
}

// This skips a row that has only been ticked or covered, since neither can spoil the fit.
pub fn requests_fit_orders(before: State, after: State) -> Bool {
  orders_fit = after.orders.all_changes(before.orders, (key, old_row, new_row) => {
    is_tick(old_row, new_row) or request_fits_order(after, key)
  })

  orders_fit and after.requests.all_changes(before.requests, (key, old_row, new_row) => {
    is_same_ask(old_row, new_row) or request_fits_order(after, key)
  })
}

pub fn is_same_ask(one: Private<Request>?, other: Private<Request>?) -> Bool {
  one?.owner == other?.owner
    and request_in(one).asked == request_in(other).asked
    and request_in(one).by_organizer == request_in(other).by_organizer
}

pub fn request_fits_order(state: State, key: OrderKey) -> Bool {
  request = state.requests.get(key)
  order = state.orders.get(key) else return request is none
  order.evening == key.0 and request?.owner == key.1 and request_in(request).asked <= order.meals
}

// ## Gifts

pub fn organizer_confirms(before: State, after: State, tx: Tx) -> Bool {
  is_organizer(tx) or after.gifts.all_changes(before.gifts, (_, old_row, new_row) => {
    (new_row?.is_confirmed else false) == (old_row?.is_confirmed else false)
  })
}

// A gift is added by its giver, or by the organizer if it's in person. After that it's only
// confirmed, used or lowered, or else removed while it isn't confirmed.
pub fn gift_changes_are_allowed(before: State, after: State, tx: Tx) -> Bool {
  after.gifts.all_changes(before.gifts, (_, old_row, new_row) => match (old_row, new_row) {
    (some(was), some(gift)) => gift
        == Gift { ..was, is_confirmed: gift.is_confirmed, used: gift.used }
      or (is_organizer(tx) and is_lowered_in_person(was, gift))
    (some(was), none) => not was.is_confirmed and (is_own_gift(was, tx) or is_organizer(tx))
    (none, some(gift)) =>
      is_own_gift(gift, tx) or (gift.giver is :in_person(_) and is_organizer(tx))
    (none, none) => true
  })
}

fn is_lowered_in_person(was: Gift, gift: Gift) -> Bool {
  was.giver is :in_person(_) and gift.meals < was.meals and was == Gift { ..gift, meals: was.meals }
}

pub fn new_gifts_have_a_price(before: State, after: State) -> Bool {
  after.gifts.all_changes(before.gifts, (_, old_row, new_row) => {
    (none, some(gift)) = (old_row, new_row) else return true
    gift.price > 0 and after.evenings.get(gift.evening)?.plan.price == gift.price
  })
}

fn is_own_gift(gift: Gift, tx: Tx) -> Bool { gift.giver == :household(tx.user_id) }

// ## Payments

pub fn organizer_records_payments(before: State, after: State, tx: Tx) -> Bool {
  after.payments.all_changes(before.payments, (key, _, new_row) => {
    is_organizer(tx) and (new_row is none or new_row?.owner == key.0)
  })
}

// ## Matching

pub fn oldest_gifts_go_first(before: State, after: State) -> Bool {
  claim if facts.draws_oldest_first(before, after) { result }

  after.draws.all_changes(before.draws, ((date, id), old_row, new_row) => {
    if (new_row?.meals else 0) <= (old_row?.meals else 0) { return true }
    is_in_time = after.gifts.get(id) is some(gift) and gift.evening <= date
    is_in_time and after.gifts.all().before(id).values().all(older => {
      older.used == older.meals or not older.is_confirmed or date < older.evening
    })
  })
}

pub fn free_evenings_use_no_gifts(before: State, after: State) -> Bool {
  after.draws.all_changes(before.draws, ((date, _), old_row, new_row) => {
    (new_row?.meals else 0) <= (old_row?.meals else 0) or has_price(after, date)
  })
}

fn has_price(state: State, date: Date) -> Bool {
  state.evenings.get(date) is some(evening) and evening.plan.price > 0
}

pub fn cover_lasts(before: State, after: State) -> Bool {
  after.requests.all_changes(before.requests, (key, old_row, new_row) => {
    (was, now) = (request_in(old_row).covered, request_in(new_row).covered)
    status = after.evenings.get(key.0)?.status
    now == was
      or (now > was and status == :closed)
      or (now == 0 and status == :called_off)
      or is_moved(before, after, key)
  })
}

// So an evening that's called off has to give its gifts back.
pub fn only_closed_evenings_have_cover(before: State, after: State) -> Bool {
  claim if after.is_valid() { result }

  is_on_closed = after.requests.all_changes(before.requests, (key, _, new_row) => {
    request_in(new_row).covered == 0 or after.evenings.get(key.0)?.status == :closed
  })

  is_on_closed and after.evenings.all_changes(before.evenings, (date, old_row, new_row) => {
    old_row?.status != :closed
      or new_row?.status == :closed
      or requests_on(after, date).all(request => request.covered == 0)
  })
}

// A gift could begin to wait when an evening closes, or when a gift is confirmed or freed.
pub fn no_gift_is_left_waiting(before: State, after: State, tx: Tx) -> Bool {
  spec frees_no_gift = every id: Text {
    spare_meals(after.gifts.row(id)) <= spare_meals(before.gifts.row(id))
  }

  claim if facts.closes_with_no_gift_waiting(before, after)
      and (frees_no_gift or facts.no_gift_waits(after, tx.now)) {
    result
  }

  none_at_closing = after.evenings.all_changes(before.evenings, (date, old_row, new_row) => {
    old_row?.status == :closed or new_row?.status != :closed or not is_gift_waiting(after, date)
  })

  none_at_closing and after.gifts.all_changes(before.gifts, (_, old_row, new_row) => {
    spare_meals(new_row) <= spare_meals(old_row)
      or after.evenings.all().to_list().all(((date, evening)) => {
        evening.status is not :closed
          or evening.ends_at <= tx.now
          or not is_gift_waiting(after, date)
      })
  })
}

// Nobody counts as short on a free evening.
fn is_gift_waiting(state: State, date: Date) -> Bool {
  claim result == (has_price(state, date) and facts.is_gift_waiting(state, date))

  has_price(state, date)
    and requests_on(state, date).any(request => request.covered < request.asked)
    and state.gifts.all().values().any(gift => gift.evening <= date and spare_meals(gift) > 0)
}

fn spare_meals(row: Gift?) -> Int {
  if row is some(gift) and gift.is_confirmed { gift.meals - gift.used } else { 0 }
}

// A gift's own type says that no more of it is used than was given.
pub fn gifts_are_used_once(before: State, after: State) -> Bool {
  claim if after.is_valid() and facts.counts_follow_draws(before, after) { result }

  are_filed_by_gift = after.draws.all_changes(before.draws, (key, _, new_row) => {
    new_row is none or new_row?.gift_id == key.1
  })

  draws_add_up(before, after) and are_filed_by_gift and evenings_balance(before, after)
}

fn draws_add_up(before: State, after: State) -> Bool {
  claim if facts.counts_follow_draws(before, after) { result }

  after.draws.totals_match(
    before.draws,
    key: draw => draw.gift_id,
    amount: draw => draw.meals,
    totals: after.gifts,
    totals_before: before.gifts,
    total: gift => gift.used,
  )
}

fn evenings_balance(before: State, after: State) -> Bool {
  claim if facts.is_balanced(after.requests, after.draws) { result }

  evenings_touched(before, after).all(date => is_balanced(after, date))
}

fn is_balanced(state: State, date: Date) -> Bool {
  claim result == (facts.covered_on(state.requests, date) == facts.drawn_on(state.draws, date))

  households = state.requests.all().under(date).keys()
  gifts = state.draws.all().under(date).keys()
  proof totals.covered_on_is(state.requests, date, households)
  proof totals.drawn_on_is(state.draws, date, gifts)
  households.sum(key => Int(request_in(state.requests.get(key)).covered))
    == gifts.sum(key => Int(state.draws.get(key)?.meals else 0))
}

pub fn shares_are_fair(before: State, after: State) -> Bool {
  claim if after.is_valid() { result }

  evenings_touched(before, after).all(date => is_fair(after, date))
}

fn is_fair(state: State, date: Date) -> Bool {
  claim result == facts.is_fair(state.requests, date)

  requests = requests_on(state, date)
  most = requests.map(request => request.covered).max() else 0
  requests.all(request => request.covered == request.asked or request.covered + 1 >= most)
}

fn requests_on(state: State, date: Date) -> List<Request> {
  claim every request in result {
    any key: OrderKey {
      key.0 == date and request == request_in(state.requests.row(key))
    }
  }

  claim every key: OrderKey {
    if key.0 == date and state.requests.row(key) is not none {
      result.has(request_in(state.requests.row(key)))
    }
  }

  state.requests.all().under(date).to_list().map(((_, stored)) => request_in(stored))
}

// The evenings whose requests or draws have changed.
fn evenings_touched(before: State, after: State) -> List<Date> {
  var dates = List<Date>()
  _ = after.requests.all_changes(before.requests, (key, _, _) => add_once(edit dates, key.0))
  _ = after.draws.all_changes(before.draws, (key, _, _) => add_once(edit dates, key.0))
  dates
}

// This always returns true, so that `all_changes` goes on to the next row.
fn add_once(edit dates: List<Date>, date: Date) -> Bool {
  if not dates.has(date) { dates.push(date) }
  true
}

// ## Starting

// The rules above only look at what has changed. This reads every row, so that the proofs can rely
// on the rows that another release saved.
pub fn are_all_rows_valid(state: State) -> Bool {
  claim result == state.is_valid()

  has_request_for_each_order(state)
    and has_cover_only_when_closed(state)
    and state.evenings.all().keys().all(date => is_fair(state, date))
    and is_always_balanced(state)
    and state.draws.all().keys().all(key => state.draws.get(key)?.gift_id == key.1)
    and state.payments.all().keys().all(key => state.payments.get(key)?.owner == key.0)
}

fn is_always_balanced(state: State) -> Bool {
  claim result == facts.is_balanced(state.requests, state.draws)

  dates = dates_in(state.requests.all().keys() + state.draws.all().keys())
  prove every date: Date {
    if not dates.has(date) {
      facts.covered_on(state.requests, date) == facts.drawn_on(state.draws, date)
    }
  } by {
    totals.covered_on_is(state.requests, date, [])
    totals.drawn_on_is(state.draws, date, [])
  }

  dates.all(date => is_balanced(state, date))
}

fn dates_in(keys: [OrderKey]) -> List<Date> {
  claim every key in keys { result.has(key.0) }

  var dates = List<Date>()
  for key in keys { _ = add_once(edit dates, key.0) }
  dates
}

fn has_request_for_each_order(state: State) -> Bool {
  claim result == facts.has_request_for_each_order(state.orders, state.requests)

  state.requests.all().keys().all(key => state.orders.get(key) is not none)
    and state.orders.all().keys().all(key => {
      state.orders.get(key)?.evening == key.0 and state.requests.get(key)?.owner == key.1
    })
}

fn has_cover_only_when_closed(state: State) -> Bool {
  claim result == facts.has_cover_only_when_closed(state.evenings, state.requests)

  state.requests.all().keys().all(key => {
    request_in(state.requests.get(key)).covered == 0 or state.evenings.get(key.0)?.status == :closed
  })
}
