// What the organizer sees of the evenings.
import time { Date }
import server/backend { Now, Staff }
import ./calendar
import ./evenings { Listing }
import ./state { State }

pub data Summary { listing: Listing, ordered: Int }

fn summary(db: State, date: Date, now: Moment) -> Summary {
  evening = calendar.evening(db, date)
  Summary { listing: evenings.listing(db, date, evening, now), ordered: evening.ordered }
}

// `suggested` is the first and last of the evenings that the organizer is likely to add next.
pub data Schedule { today: Date, evenings: List<Summary>, suggested: (Date, Date) }

export query schedule(_staff: Staff, now: Now, db: State) -> Schedule {
  (today, dates) = (calendar.today(db, now), db.evenings.all().keys())
  first_fast = db.kitchen?.first_fast else today
  first = max(first_fast, max(today, dates.last() else today).plus_days(1) else today)
  last = max(first, first_fast.plus_days(29) else first)
  Schedule { today, evenings: dates.map(date => summary(db, date, now)), suggested: (first, last) }
}

export query one_evening(_staff: Staff, now: Now, db: State, date: Date) -> Summary {
  summary(db, date, now)
}
