// Where an evening stands in time, by the kitchen's clock.
import calls { CallError }
import time { Date, TimeOfDay }
import tzdata
import zone
import ./rows { Evening, Kitchen, Plan }
import ./state { State }

pub type Phase = open | closed | over | called_off

// This goes by the clock as well as the status, since the job that closes an evening may run late.
pub fn phase(evening: Evening, now: Moment) -> Phase {
  claim (result is :open) == (evening.status is :open and now < evening.closes_at)

  match evening.status {
    :called_off => :called_off
    :open if now < evening.closes_at => :open
    else => if now < evening.ends_at { :closed } else { :over }
  }
}

// Whether the time for orders is up. Unlike `phase`, this tells for an evening that's called off.
pub fn has_closed(evening: Evening, now: Moment) -> Bool {
  evening.status is :closed or evening.closes_at <= now
}

pub fn may_come_back(evening: Evening, now: Moment) -> Bool {
  evening.status is :called_off and now < evening.ends_at
}

pub fn may_cancel_orders(evening: Evening, now: Moment) -> Bool {
  phase(evening, now) is :open or may_come_back(evening, now)
}

// Whether it was called off, and its midnight has come.
pub fn is_missed(evening: Evening, now: Moment) -> Bool {
  evening.status is :called_off and evening.ends_at <= now
}

pub fn evening(db: State, date: Date) -> Evening {
  db.evenings.get(date) else fail calls.not_found("The kitchen isn't cooking that evening.")
}

// The count and the rows always agree, but `State.is_valid` doesn't say so, and the proofs can't
// assume it. The rule on prices goes by the count, and those on cover and ticks go by the rows, so
// this tests both.
pub fn has_orders(db: State, date: Date, evening: Evening) -> Bool {
  evening.ordered > 0 or db.orders.count_under(date) > 0
}

// Returns the evening if it's taking orders, and otherwise says why it isn't.
pub fn open_evening(
  db: State,
  date: Date,
  now: Moment,
  refers_to_organizer: Bool = true,
) -> Evening {
  found = evening(db, date)
  if phase(found, now) is not :open { fail why_not_open(found, refers_to_organizer) }
  found
}

// The refusal for an evening that isn't taking orders.
pub fn why_not_open(evening: Evening, refers_to_organizer: Bool = true) -> CallError {
  if evening.status is :called_off { return calls.invalid("That evening has been called off.") }
  advice = if refers_to_organizer { " Please talk to the organizer." } else { "" }
  calls.invalid("Orders for that evening have closed.{advice}")
}

// Returns the first evening that's still to be served.
pub fn next_evening(db: State, now: Moment) -> (Date, Evening)? {
  db.evenings.all().to_list().first_where(((_, it)) => phase(it, now) is :open | :closed)
}

pub fn next_priced_evening(db: State, now: Moment) -> (Date, Evening)? {
  db.evenings.all()
    .to_list()
    .first_where(((_, it)) => { phase(it, now) is :open | :closed and not it.plan.is_free() })
}

pub fn is_next_to_close(db: State, date: Date, now: Moment) -> Bool {
  db.evenings.all().to_list().first_where(((_, it)) => phase(it, now) is :open)?.0 == date
}

pub fn today(db: State, now: Moment) -> Date {
  kitchen = db.kitchen else return time.date(now)
  zone_of(kitchen).to_local(now).date
}

// As in "March 2", for a refusal that names an evening.
pub fn in_words(date: Date) -> Text { "{time.month_names[date.month - 1]} {date.day}" }

// Returns which day of Ramadan this is, or none if it's outside the month.
pub fn day_of_ramadan(db: State, date: Date) -> Int? {
  day = time.days_between(try db.kitchen?.first_fast, date) + 1
  if 1 <= day <= 30 { day } else { none }
}

// Returns when an evening's orders close, and when it ends.
pub fn deadlines(kitchen: Kitchen, date: Date, plan: Plan) -> (Moment, Moment) {
  local = zone_of(kitchen)
  next_day = date.plus_days(1) else fail calls.invalid("That date is too far away.")
  (moment_at(local, date, plan.closes), local.start_of_day(next_day))
}

fn zone_of(kitchen: Kitchen) -> zone.Zone {
  tzdata.load(kitchen.time_zone) else panic("the zone was checked when it was saved")
}

// If the clocks change just then, families get the later of the two possible moments.
fn moment_at(local: zone.Zone, date: Date, time_of_day: TimeOfDay) -> Moment {
  match local.to_moment(zone.LocalTime { date, time: time_of_day }) {
    :unique(moment) | :ambiguous(_, moment) | :skipped(_, moment) => moment
  }
}
