// Closing evenings, and matching their requests to gifts. sharing.stet does the arithmetic.
import time { Date }
import server/backend
import server/jobs
import server/private_rows { Private }
import ./calendar
import ./facts
import ./rows { Draw, Evening, Gift, OrderKey, Request }
import ./rules
import ./sharing
import ./state { database, State }
import ./totals

// How far back to look when deciding who has had the least help.
const days_remembered = 30

pub fn close_on_time(edit router: backend.Router) {
  router.background(
    () => jobs.when_due(
      database,
      db => db.evenings.times(it => it.closing),
      (db, tx, _) => settle(edit db, tx.now),
    )
  )
}

// Closes each evening that's due, and covers what it can on each that has closed and isn't over.
// Earlier evenings go first, even if several fell due while the server was down. A free evening
// closes without using any gifts.
pub fn settle(edit db: State, now: Moment) {
  claim only_closes(old db, db, now) and only_matches(old db, db)
  claim every date: Date { not is_overdue(db.evenings.row(date), now) }

  // Gifts go oldest first, the shares stay fair, the books add up, and no gift is held back.
  claim facts.draws_oldest_first(old db, db) and facts.only_covers_closed(old db, db)
  claim facts.only_draws_for_priced(old db, db)
  claim if (old db).is_valid() { db.is_valid() and facts.counts_follow_draws(old db, db) }
  claim if (old db).is_valid() {
    facts.no_gift_waits(db, now) and facts.closes_with_no_gift_waiting(old db, db)
  }

  claim if is_settled(old db, now) { has_same_cover(old db, db) }

  dates = db.evenings.all().keys()
  for done, date in dates {
    invariant if is_settled(old db, now) {
      has_same_cover(old db, db) and facts.no_gift_waits(db, now)
    }

    invariant only_closes(old db, db, now) and only_matches(old db, db)
    invariant every i in 0..done { not is_overdue(db.evenings.row(dates[i]), now) }
    invariant facts.draws_oldest_first(old db, db) and facts.only_covers_closed(old db, db)
    invariant facts.only_draws_for_priced(old db, db)
    invariant if (old db).is_valid() { db.is_valid() and facts.counts_follow_draws(old db, db) }
    invariant if (old db).is_valid() { facts.closes_with_no_gift_waiting(old db, db) }
    invariant if (old db).is_valid() {
      every i in 0..done {
        if db.evenings.row(dates[i]) is some(it) and it.status is :closed and now < it.ends_at {
          facts.is_free(db.evenings, dates[i]) or not facts.is_gift_waiting(db, dates[i])
        }
      }
    }

    evening = db.evenings.get(date) else panic("the date was just listed")
    is_due = evening.status is :open and evening.closes_at <= now
    if is_due {
      db.evenings.put(date, Evening { ..evening, status: :closed })
    }

    if evening.plan.is_free() { continue }
    if is_due or calendar.phase(evening, now) is :closed { cover_requests(edit db, date) }
  }
}

// Undoes an evening's matching, so that the gifts that it used can wait for another.
pub fn release_gifts(edit db: State, date: Date) {
  claim only_matches(old db, db) and keeps_books(old db, db)
  claim clears_cover(old db, db, date) and clears_draws(old db, db, date)

  clear_cover(edit db, date)
  return_draws(edit db, date)
  proof totals.covered_on_is(db.requests, date, [])
  proof totals.drawn_on_is(db.draws, date, [])
  proof totals.one_evening_stays_balanced(old db, db, date)
}

fn clear_cover(edit db: State, date: Date) {
  claim only_matches(old db, db) and clears_cover(old db, db, date)

  keys = db.requests.all().under(date).keys()
  for done, key in keys {
    invariant only_matches(old db, db)
    invariant every i in 0..done { facts.covered(db.requests, keys[i]) == 0 }
    invariant every other: OrderKey {
      other.0 == date or facts.covered(db.requests, other) == facts.covered(old db.requests, other)
    }

    set_covered(edit db, key, 0)
  }
}

fn return_draws(edit db: State, date: Date) {
  claim only_matches(old db, db) and clears_draws(old db, db, date)
  claim facts.counts_follow_draws(old db, db)

  keys = db.draws.all().under(date).keys()
  for done, key in keys {
    invariant only_matches(old db, db) and facts.counts_follow_draws(old db, db)
    invariant every i in 0..done { db.draws.row(keys[i]) is none }
    invariant every other: (Date, Text) {
      other.0 == date or db.draws.row(other) == (old db).draws.row(other)
    }

    draw = db.draws.get(key) else panic("the key was just listed")
    gift = gift_at(db, draw.gift_id)
    db.gifts.put(draw.gift_id, Gift { ..gift, used: gift.used - draw.meals })
    db.draws.remove(key)
  }
}

fn cover_requests(edit db: State, date: Date) {
  claim only_matches(old db, db) and only_uses_up(old db, db) and keeps_books(old db, db)
  claim facts.draws_oldest_first(old db, db) and shares_fairly(old db, db, date)
  claim every key: (Date, Text) {
    key.0 == date or facts.drawn(db.draws, key) == facts.drawn(old db.draws, key)
  }

  claim if facts.has_request_for_each_order(old db.orders, old db.requests) {
    not facts.is_gift_waiting(db, date)
  }

  claim every other: Date {
    if facts.is_gift_waiting(db, other) { facts.is_gift_waiting(old db, other) }
  }

  claim facts.is_gift_waiting(old db, date) or has_same_cover(old db, db)

  gifts = waiting_gifts(db, date)
  handed_out = share_among_requests(edit db, date, gifts.unused.sum())
  _ = draw_waiting(edit db, date, gifts, handed_out)
  proof totals.one_evening_stays_balanced(old db, db, date)
}

// The gifts that an evening could use, from the oldest, and how many meals each has left.
pub type WaitingGifts { ids: List<Text>, unused: List<Size> }

pub fn waiting_gifts(db: State, date: Date) -> WaitingGifts {
  claim are_waiting(db, date, result)

  ids = usable_gifts(db, date)
  unused = ids.map(id => gift_at(db, id).unused())
  WaitingGifts { ids, unused }
}

// Takes up to `wanted` meals from the gifts that are waiting, and returns how many that was. The
// caller has to cover that many of the evening's meals.
pub fn draw_waiting(edit db: State, date: Date, gifts: WaitingGifts, wanted: Size) -> Size {
  proved require are_waiting(db, date, gifts)
  claim result == min(wanted, gifts.unused.sum())
  claim result < gifts.unused.sum() or every id: Text { not facts.could_be_used(db, id, date) }
  claim result <= wanted
  claim result == wanted or every id: Text { not facts.could_be_used(db, id, date) }
  claim result == 0 or any id: Text { facts.could_be_used(old db, id, date) }
  claim facts.drawn_on(db.draws, date) == facts.drawn_on(old db.draws, date) + result
  claim only_matches(old db, db) and only_uses_up(old db, db)
  claim facts.draws_oldest_first(old db, db)
  claim every key: (Date, Text) {
    (key.0 == date and wanted > 0) or facts.drawn(db.draws, key) == facts.drawn(old db.draws, key)
  }

  claim if facts.is_filed_by_gift(old db.draws) {
    facts.is_filed_by_gift(db.draws) and facts.counts_follow_draws(old db, db)
  }

  WaitingGifts { ids, unused } = gifts
  draw_on_each(edit db, date, ids, sharing.draw_oldest_first(unused, wanted))

  // Either there were meals to spare, or every gift has been emptied.
  prove wanted < unused.sum()
    or every i in 0..ids.size { not facts.could_be_used(db, ids[i], date) }
  min(wanted, unused.sum())
}

// Takes `meals[i]` from the gift `ids[i]`.
fn draw_on_each(edit db: State, date: Date, ids: [Text], meals: [Size]) {
  proved require ids.size == meals.size and every j in 0..ids.size {
    every i in 0..j { ids[i] < ids[j] }
  }

  claim has_drawn(old db, db, date, ids, meals, ids.size)
  claim only_matches(old db, db) and only_uses_up(old db, db)
  claim facts.drawn_on(db.draws, date) == facts.drawn_on(old db.draws, date) + meals.sum()
  claim if facts.is_filed_by_gift(old db.draws) {
    facts.is_filed_by_gift(db.draws) and facts.counts_follow_draws(old db, db)
  }

  for i, id in ids {
    invariant has_drawn(old db, db, date, ids, meals, i)
    invariant only_matches(old db, db) and only_uses_up(old db, db)
    invariant facts.drawn_on(db.draws, date)
      == facts.drawn_on(old db.draws, date) + meals[..i].sum()
    invariant if facts.is_filed_by_gift(old db.draws) {
      facts.is_filed_by_gift(db.draws) and facts.counts_follow_draws(old db, db)
    }

    spec earlier = db.draws
    draw_on(edit db, date, id, meals[i])
    proof totals.drawn_on_moves(earlier, db.draws, date, [(date, id)])
  }
}

// Covers up to `available` more of the evening's meals, and returns how many that was.
fn share_among_requests(edit db: State, date: Date, available: Size) -> Size {
  claim only_matches(old db, db) and shares_fairly(old db, db, date)
  claim result <= available
  claim if available == 0 { has_same_cover(old db, db) }
  claim if result < available and facts.has_request_for_each_order(old db.orders, old db.requests) {
    every key: OrderKey { key.0 != date or not facts.is_short(db.requests, key) }
  }

  claim facts.covered_on(db.requests, date) == facts.covered_on(old db.requests, date) + result

  line = line_up(db, date)
  requests = line.map(key => request_at(db, key))
  shared = sharing.share_out(requests, available)
  for i, key in line {
    invariant only_matches(old db, db)
    invariant every j in 0..line.size {
      facts.covered(db.requests, line[j])
        == if j < i { shared[j].covered } else { requests[j].covered }
    }

    invariant every other: OrderKey {
      line.has(other) or facts.covered(db.requests, other) == facts.covered(old db.requests, other)
    }

    set_covered(edit db, key, shared[i].covered)
  }

  proof totals.covered_on_moves(old db.requests, db.requests, date, line)
  prove line.map(key => facts.covered(db.requests, key)) == shared.map(it => Int(it.covered))
  prove line.map(key => facts.covered(old db.requests, key)) == requests.map(it => Int(it.covered))
  shared.sum(it => Int(it.covered)) - requests.sum(it => Int(it.covered))
}

// The evening's orders, starting with the households that have had the least help lately, and then
// with those that ordered first.
fn line_up(db: State, date: Date) -> List<OrderKey> {
  claim every key: OrderKey {
    result.has(key) == (key.0 == date and db.orders.row(key) is not none)
  }

  claim result.all_distinct(key => key)

  helped = recent_help(db, date)
  var orders = db.orders.all().under(date).to_list()
  spec by_key = orders
  prove every row in by_key { row.0.0 == date and db.orders.row(row.0) is not none }
  orders.sort_by(((key, order)) => (helped.get(key.1) else 0, order.placed_at))
  proof permutation_map(orders, by_key, row => row.0)
  prove every row in orders { row.0.0 == date and db.orders.row(row.0) is not none }
  orders.map(row => copy row.0)
}

// How many meals each household has had covered lately.
fn recent_help(db: State, date: Date) -> Map<Text, Int> {
  var helped = Map<Text, Int>()
  since = date.plus_days(-days_remembered) else date
  for key in db.requests.all().from(since).before(date).keys() {
    helped.get_or_insert(key.1, 0) += request_at(db, key).covered
  }

  helped
}

// The ids of the confirmed gifts for this evening or an earlier one, from the oldest.
fn usable_gifts(db: State, date: Date) -> List<Text> {
  claim every id: Text { result.has(id) == facts.could_be_used(db, id, date) }
  claim every j in 0..result.size {
    every i in 0..j { result[i] < result[j] }
  }

  db.gifts.all().keys().filter(id => db.gifts.get(id) is some(gift) and gift.is_usable_on(date))
}

fn set_covered(edit db: State, key: OrderKey, covered: Int) {
  request = request_at(db, key)
  if covered != request.covered {
    db.requests.put(key, Private(key.1, Request { ..request, covered }))
  }
}

fn draw_on(edit db: State, date: Date, id: Str, meals: Int) {
  if meals == 0 { return }
  gift = gift_at(db, id)
  earlier = db.draws.get((date, id))?.meals else 0
  db.gifts.put(id, Gift { ..gift, used: gift.used + meals })
  db.draws.put((date, id), Draw { gift_id: id, meals: earlier + meals })
}

fn request_at(db: State, key: OrderKey) -> Request {
  stored = db.requests.get(key) else panic("every order has a request")
  stored.read(private_rows.read_as(key.1)) else panic("a request belongs to its household")
}

fn gift_at(db: State, id: Str) -> Gift { db.gifts.get(id) else panic("the id was just listed") }

// ## What matching does and leaves alone, which the proofs of the store's rules need to know

spec fn only_closes(before: State, after: State, now: Moment) -> Bool {
  every date: Date {
    after.evenings.row(date) == before.evenings.row(date)
      or (before.evenings.row(date) is some(was)
        and was.status is :open
        and was.closes_at <= now
        and after.evenings.row(date) == Evening { ..was, status: :closed })
  }
}

spec fn is_overdue(row: Evening?, now: Moment) -> Bool {
  row is some(evening) and evening.status is :open and evening.closes_at <= now
}

// No evening is due to close, and no gift is waiting that a closed one could use.
pub spec fn is_settled(db: State, now: Moment) -> Bool {
  facts.no_gift_waits(db, now) and every date: Date { not is_overdue(db.evenings.row(date), now) }
}

spec fn has_same_cover(before: State, after: State) -> Bool {
  every key: OrderKey {
    facts.covered(after.requests, key) == facts.covered(before.requests, key)
  }
}

spec fn only_matches(before: State, after: State) -> Bool {
  asks_stay = every key: OrderKey {
    rules.is_same_ask(before.requests.row(key), after.requests.row(key))
  }

  asks_stay and every id: Text {
    match (before.gifts.row(id), after.gifts.row(id)) {
      (some(was), some(gift)) => gift == Gift { ..was, used: gift.used }
      (was, gift) => was is none and gift is none
    }
  }
}

spec fn only_uses_up(before: State, after: State) -> Bool {
  every id: Text {
    (before.gifts.row(id)?.used else 0) <= (after.gifts.row(id)?.used else 0)
  }
}

// Cover only grows, and only on this evening, whose shares stay fair.
spec fn shares_fairly(before: State, after: State, date: Date) -> Bool {
  only_grows = every key: OrderKey {
    if key.0 == date {
      facts.covered(after.requests, key) >= facts.covered(before.requests, key)
    } else {
      facts.covered(after.requests, key) == facts.covered(before.requests, key)
    }
  }

  only_grows
    and if facts.has_request_for_each_order(before.orders, before.requests)
        and facts.is_fair(before.requests, date) {
          facts.is_fair(after.requests, date)
        }
}

// Gifts, draws and covered meals still add up.
spec fn keeps_books(before: State, after: State) -> Bool {
  if facts.is_balanced(before.requests, before.draws) and facts.is_filed_by_gift(before.draws) {
    facts.is_balanced(after.requests, after.draws)
      and facts.is_filed_by_gift(after.draws)
      and facts.counts_follow_draws(before, after)
  }
}

spec fn clears_cover(before: State, after: State, date: Date) -> Bool {
  every key: OrderKey {
    facts.covered(after.requests, key)
      == if key.0 == date { 0 } else { facts.covered(before.requests, key) }
  }
}

spec fn clears_draws(before: State, after: State, date: Date) -> Bool {
  every key: (Date, Text) {
    after.draws.row(key) == if key.0 == date { none } else { before.draws.row(key) }
  }
}

spec fn are_waiting(db: State, date: Date, gifts: WaitingGifts) -> Bool {
  WaitingGifts { ids, unused } = gifts
  ids.size == unused.size
    and (every id: Text { ids.has(id) == facts.could_be_used(db, id, date) })
    and every j in 0..ids.size {
      db.gifts.row(ids[j])?.unused() == unused[j] and every i in 0..j { ids[i] < ids[j] }
    }
}

// The first `done` of these gifts have been drawn on, and nothing else has.
spec fn has_drawn(
  before: State,
  after: State,
  date: Date,
  ids: [Text],
  meals: [Size],
  done: Int,
) -> Bool {
  gifts_follow = every i in 0..min(ids.size, meals.size) {
    (after.gifts.row(ids[i])?.used else 0)
      == (before.gifts.row(ids[i])?.used else 0) + (if i < done { meals[i] } else { 0 })
  }

  gifts_follow and every key: (Date, Text) {
    facts.drawn(after.draws, key) == facts.drawn(before.draws, key)
      or (key.0 == date
        and any i in 0..min(ids.size, meals.size) { ids[i] == key.1 and meals[i] > 0 })
  }
}
