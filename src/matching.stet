// Closing evenings, and matching their requests to gifts. sharing.stet does the arithmetic.
import time { Date }
import server/backend
import server/jobs
import server/private_rows { Private }
import ./calendar
import ./rows { Draw, Evening, Gift, OrderKey, Request }
import ./rules
import ./sharing
import ./state { database, State }

// How far back to look when deciding who has had the least help.
const days_remembered = 30

pub fn close_on_time(edit router: backend.Router) {
  router.background(
    () => jobs.when_due(
      database,
      db => db.evenings.times(it => it.closing),
      (db, tx, _) => settle(edit db, tx.now),
    )
  )
}

// Closes each evening that's due, and covers what it can on each that has closed and isn't over.
// Earlier evenings go first, even if several fell due while the server was down.
pub fn settle(edit db: State, now: Moment) {
  claim only_closes(old db, db, now) and only_matches(old db, db)

  for date in db.evenings.all().keys() {
    invariant only_closes(old db, db, now) and only_matches(old db, db)

    evening = db.evenings.get(date) else panic("the date was just listed")
    is_due = evening.status is :open and evening.closes_at <= now
    if is_due {
      db.evenings.put(date, Evening { ..evening, status: :closed })
    }

    if is_due or calendar.phase(evening, now) is :closed { cover_requests(edit db, date) }
  }
}

// Undoes an evening's matching, so that the gifts that it used can wait for another.
pub fn release_gifts(edit db: State, date: Date) {
  claim only_matches(old db, db)

  for key in db.requests.all().under(date).keys() {
    invariant only_matches(old db, db)

    set_covered(edit db, key, 0)
  }

  for (key, draw) in db.draws.all().under(date).to_list() {
    invariant only_matches(old db, db)

    gift = gift_at(db, draw.gift_id)
    db.gifts.put(draw.gift_id, Gift { ..gift, used: gift.used - draw.meals })
    db.draws.remove(key)
  }
}

fn cover_requests(edit db: State, date: Date) {
  claim only_matches(old db, db)

  line = line_up(db, date)
  requests = line.map(key => request_at(db, key))
  gift_ids = usable_gifts(db, date)
  unused = gift_ids.map(id => gift_at(db, id).unused())

  shared = sharing.share_out(requests, unused.sum())
  handed_out = shared.sum(it => Int(it.covered)) - requests.sum(it => Int(it.covered))
  drawn = sharing.draw_oldest_first(unused, handed_out)

  for i, key in line {
    invariant only_matches(old db, db)

    set_covered(edit db, key, shared[i].covered)
  }

  for i, id in gift_ids {
    invariant only_matches(old db, db)

    draw_on(edit db, date, id, drawn[i])
  }
}

// The evening's orders, starting with the households that have had the least help lately, and then
// with those that ordered first.
fn line_up(db: State, date: Date) -> List<OrderKey> {
  var helped = Map<Text, Int>()
  since = date.plus_days(-days_remembered) else date
  for key in db.requests.all().from(since).before(date).keys() {
    helped.get_or_insert(key.1, 0) += request_at(db, key).covered
  }

  var orders = db.orders.all().under(date).to_list()
  orders.sort_by(((key, order)) => (helped.get(key.1) else 0, order.placed_at))
  orders.map(((key, _)) => copy key)
}

// The ids of the confirmed gifts for this evening or an earlier one, from the oldest.
fn usable_gifts(db: State, date: Date) -> List<Text> {
  db.gifts.all().keys().filter(id => gift_at(db, id).is_usable_on(date))
}

fn set_covered(edit db: State, key: OrderKey, covered: Int) {
  request = request_at(db, key)
  if covered != request.covered {
    db.requests.put(key, Private(key.1, Request { ..request, covered }))
  }
}

fn draw_on(edit db: State, date: Date, id: Str, meals: Int) {
  if meals == 0 { return }
  gift = gift_at(db, id)
  earlier = db.draws.get((date, id))?.meals else 0
  db.gifts.put(id, Gift { ..gift, used: gift.used + meals })
  db.draws.put((date, id), Draw { gift_id: id, meals: earlier + meals })
}

fn request_at(db: State, key: OrderKey) -> Request {
  stored = db.requests.get(key) else panic("every order has a request")
  stored.read(private_rows.read_as(key.1)) else panic("a request belongs to its household")
}

fn gift_at(db: State, id: Str) -> Gift { db.gifts.get(id) else panic("the id was just listed") }

// ## What matching leaves alone, which the proofs of the store's rules need to know

spec fn only_closes(before: State, after: State, now: Moment) -> Bool {
  every date: Date {
    after.evenings.row(date) == before.evenings.row(date)
      or (before.evenings.row(date) is some(was)
        and was.status is :open
        and was.closes_at <= now
        and after.evenings.row(date) == Evening { ..was, status: :closed })
  }
}

spec fn only_matches(before: State, after: State) -> Bool {
  asks_stay = every key: OrderKey {
    rules.is_same_ask(before.requests.row(key), after.requests.row(key))
  }

  asks_stay and every id: Text {
    match (before.gifts.row(id), after.gifts.row(id)) {
      (some(was), some(gift)) => gift == Gift { ..was, used: gift.used }
      (was, gift) => was is none and gift is none
    }
  }
}
