// The organizer's plans for the evenings.
import calls { Edit }
import time { Date }
import server/backend { Staff, Tx }
import ./calendar
import ./matching
import ./rows { Evening, Kitchen, Plan }
import ./state { State }

const longest_run = 31

// Adds each evening from `first` to `last` that isn't there yet, and returns how many that was.
export mutation add(
  _staff: Staff,
  edit db: State,
  edit tx: Tx,
  first: Date,
  last: Date,
  plan: Plan,
) -> Int {
  kitchen = kitchen_of(db)
  check_times(plan)
  if not (0 <= time.days_between(first, last) < longest_run) {
    fail calls.invalid("Choose a last evening within a month after the first.", field: "last")
  }

  var added = 0
  for date in first.through(last) {
    invariant only_adds(old db, db)

    if db.evenings.has(date) { continue }
    (closes_at, ends_at) = calendar.deadlines(kitchen, date, plan)
    if closes_at <= tx.now {
      fail calls.invalid("Orders for the first evening would have closed already.", field: "first")
    }

    db.evenings.put(date, Evening { plan, closes_at, ends_at })
    added += 1
  }

  if added == 0 {
    fail calls.invalid("Those evenings are already on the calendar.")
  }

  added
}

export mutation change(
  _staff: Staff,
  edit db: State,
  edit tx: Tx,
  date: Date,
  change: Edit<Plan>,
) -> Plan {
  evening = calendar.evening(db, date)
  plan = change.over(evening.plan)
  check_times(plan)
  check_suits_orders(db, date, plan, evening)
  var closes_at = evening.closes_at
  if plan.closes != evening.plan.closes {
    if calendar.has_closed(evening, tx.now) {
      fail calls.invalid("Orders have closed, so that time can't change.", field: "closes")
    }

    closes_at = calendar.deadlines(kitchen_of(db), date, plan).0
    if closes_at <= tx.now { fail calls.invalid("That time has passed.", field: "closes") }
  }

  db.evenings.put(date, Evening { ..evening, plan, closes_at })
  plan
}

// Closes orders ahead of time.
export mutation close(_staff: Staff, edit db: State, edit tx: Tx, date: Date) {
  evening = calendar.open_evening(db, date, tx.now)
  if not calendar.is_next_to_close(db, date, tx.now) {
    fail calls.invalid("An earlier evening is still open, and it has first call on the gifts.")
  }

  db.evenings.put(date, Evening { ..evening, closes_at: tx.now })
  matching.settle(edit db, tx.now)
}

// Moves every evening's deadlines to a new time zone, though orders that have closed stay closed,
// and a missed evening stays missed. That can bring an evening due, or put off its midnight, so
// gifts are then matched.
pub fn follow_time_zone(edit db: State, kitchen: Kitchen, now: Moment) {
  for date in db.evenings.all().keys() {
    invariant only_retimes(old db, db, now)

    evening = calendar.evening(db, date)
    if calendar.is_missed(evening, now) { continue }
    (closes_at, ends_at) = calendar.deadlines(kitchen, date, evening.plan)
    db.evenings.put(date, Evening {
      ..evening,
      closes_at: if calendar.has_closed(evening, now) { evening.closes_at } else { closes_at },
      ends_at,
    })
  }

  matching.settle(edit db, now)
}

spec fn only_adds(before: State, after: State) -> Bool {
  every date: Date {
    if before.evenings.row(date) is some(was) {
      after.evenings.row(date) == was
    } else {
      if after.evenings.row(date) is some(added) { added.ordered == 0 and added.status is :open }
    }
  }
}

spec fn only_retimes(before: State, after: State, now: Moment) -> Bool {
  every date: Date {
    match (before.evenings.row(date), after.evenings.row(date)) {
      (some(was), some(evening)) if calendar.is_missed(was, now) => evening == was
      (some(was), some(evening)) => evening
        == Evening { ..was, closes_at: evening.closes_at, ends_at: evening.ends_at }
      (was, evening) => was is none and evening is none
    }
  }
}

fn kitchen_of(db: State) -> Kitchen {
  db.kitchen else fail calls.invalid("Set up the kitchen first, under Settings.")
}

fn check_times(plan: Plan) {
  if plan.pickup < plan.closes {
    fail calls.invalid("Orders have to close before pickup begins.", field: "closes")
  }
}

fn check_suits_orders(db: State, date: Date, plan: Plan, evening: Evening) {
  if plan.capacity < evening.ordered {
    fail calls.invalid("Families have already ordered {evening.ordered}.", field: "capacity")
  }

  if calendar.has_orders(db, date, evening) and plan.price != evening.plan.price {
    fail calls.invalid("Families have ordered at the old price, so it stays.", field: "price")
  }
}
