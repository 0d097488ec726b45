// The organizer's reports on the evenings, which include who asked and who was covered, and the
// call that lowers one of their lines.
import calls { Seen }
import fields
import time { Date }
import server/backend { Now, Staff, Tx }
import ./access
import ./calendar
import ./calling_off { Reversal }
import ./evenings { Listing }
import ./facts
import ./gift_book
import ./namesakes { Labels }
import ./orders
import ./rows { Gift, MealsOrNone, Order, Request }
import ./state { State }

// With `saved_at`, a form notices even a change that has been changed back. `placed_at` tells the
// order from the household's next one.
pub data OrderLine {
  household: Text,
  name: Text,
  meals: Int,
  asked: Int,
  covered: Int,
  is_collected: Bool,
  by_organizer: Bool,
  placed_at: Moment,
  saved_at: Moment?,
}

pub OrderLine is fields.Fields

pub data Summary { listing: Listing, ordered: Int, asked: Int, covered: Int }

// `suggested` is the first and last of the evenings that the organizer is likely to add next.
pub data Schedule { today: Date, evenings: List<Summary>, suggested: (Date, Date) }

pub data GiftUsed { key id: Text, giver: Text, meals: Int }

// `gifts_waiting` is the confirmed gift meals that this evening could still use. If it's open,
// that leaves out those that the earlier open evenings would use if they closed now.
pub data Report {
  summary: Summary,
  lines: List<OrderLine>,
  gifts_used: List<GiftUsed>,
  gifts_waiting: Int,
  may_close: Bool,
  reversal: Reversal?,
}

export query schedule(staff: Staff, now: Now, db: State) -> Schedule {
  (today, dates) = (calendar.today(db, now), db.evenings.all().keys())
  first_fast = db.kitchen?.first_fast else today
  first = max(first_fast, max(today, dates.last() else today).plus_days(1) else today)
  last = max(first, first_fast.plus_days(29) else first)
  summaries = dates.map(date => summary(db, staff, date, now))
  Schedule { today, evenings: summaries, suggested: (first, last) }
}

export query report(staff: Staff, now: Now, request: backend.Request, date: Date) -> Report {
  namesakes.read(staff, request, (db, labels) => report_on(db, staff, labels, date, now))
}

fn report_on(db: State, staff: Staff, labels: Labels, date: Date, now: Moment) -> Report {
  Report {
    summary: summary(db, staff, date, now),
    lines: order_lines(db, staff, labels, date),
    gifts_used: gifts_used(db, labels, date),
    gifts_waiting: gifts_waiting(db, staff, date),
    may_close: calendar.is_next_to_close(db, date, now),
    reversal: calling_off.reversal(db, date, now),
  }
}

// For a family that rings up, even after orders have closed.
export mutation lower_order(
  staff: Staff,
  edit db: State,
  edit tx: Tx,
  date: Date,
  seen: Seen<OrderLine>,
  meals: MealsOrNone,
) {
  claim if succeeds { facts.only_asks_for_less(old db, db) }
  claim if succeeds {
    facts.changes_one_order(old db, db, (date, seen.value.household))
  }

  household = seen.value.household
  order =
    db.orders.get((date, household)) else fail calls.not_found("That order has been canceled.")
  orders.check_not_collected(order)
  seen.check_unchanged(
    order_line(db, staff, namesakes.labels(staff, db, tx.members), household, order)
  )
  orders.lower(edit db, staff, (date, household), order, meals)
}

fn summary(db: State, staff: Staff, date: Date, now: Moment) -> Summary {
  (evening, requests) = (calendar.evening(db, date), requests_on(db, staff, date))
  Summary {
    listing: evenings.listing(db, date, evening, now),
    ordered: evening.ordered,
    asked: requests.sum(request => Int(request.meals_wanted(evening.plan))),
    covered: requests.sum(request => Int(request.covered)),
  }
}

// Any gift that an earlier evening can use would do for a later one too, so it's enough to count.
fn gifts_waiting(db: State, staff: Staff, date: Date) -> Int {
  gifts = db.gifts.all().values()
  var spoken_for = 0
  if calendar.evening(db, date).status is :open {
    for (earlier, evening) in db.evenings.all().before(date).to_list() {
      if evening.status is not :open { continue }
      asked =
        requests_on(db, staff, earlier).sum(request => Int(request.meals_wanted(evening.plan)))
      spoken_for = min(spoken_for + asked, usable_meals(gifts, earlier))
    }
  }

  usable_meals(gifts, date) - spoken_for
}

fn usable_meals(gifts: [Gift], date: Date) -> Int {
  gifts.sum(gift => if gift.is_usable_on(date) { gift.unused() } else { 0 })
}

fn requests_on(db: State, staff: Staff, date: Date) -> List<Request> {
  db.orders.all().under(date).keys().map(key => access.request_of(db, staff, date, key.1))
}

fn order_lines(db: State, staff: Staff, labels: Labels, date: Date) -> List<OrderLine> {
  db.orders.all()
    .under(date)
    .to_list()
    .map(((key, order)) => order_line(db, staff, labels, key.1, order))
}

pub fn order_line(
  db: State,
  staff: Staff,
  labels: Labels,
  household: Str,
  order: Order,
) -> OrderLine {
  spec key = (order.evening, copy household)
  claim if succeeds { result.covered == facts.covered(db.requests, key) }
  claim if succeeds { result.by_organizer == facts.is_marked(db.requests, key) }

  claim if succeeds {
    result.asked
      == if facts.is_free(db.evenings, order.evening) {
        result.covered
      } else {
        facts.asked(db.requests, key)
      }
  }

  request = access.request_of(db, staff, order.evening, household)
  OrderLine {
    household,
    name: labels.of(household),
    meals: order.meals,
    asked: request.meals_wanted(calendar.evening(db, order.evening).plan),
    covered: request.covered,
    is_collected: order.is_collected,
    by_organizer: request.by_organizer,
    placed_at: order.placed_at,
    saved_at: request.saved_at,
  }
}

fn gifts_used(db: State, labels: Labels, date: Date) -> List<GiftUsed> {
  db.draws.all().under(date).values().map(draw => {
    gift = db.gifts.get(draw.gift_id) else panic("a gift that's been used is never removed")
    GiftUsed { id: draw.gift_id, giver: gift_book.giver_name(labels, gift), meals: draw.meals }
  })
}
