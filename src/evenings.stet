// The evenings, as everyone who is signed in may see them.
import time { Date }
import server/backend { Now, User }
import ./calendar { Phase }
import ./rows { Evening, Plan }
import ./state { State }

pub data Listing {
  key date: Date,
  day_of_ramadan: Int?,
  is_today: Bool,
  plan: Plan,
  phase: Phase,
  may_come_back: Bool,
  meals_left: Int,
}

pub fn listing(db: State, date: Date, evening: Evening, now: Moment) -> Listing {
  Listing {
    date,
    day_of_ramadan: calendar.day_of_ramadan(db, date),
    is_today: date == calendar.today(db, now),
    plan: evening.plan,
    phase: calendar.phase(evening, now),
    may_come_back: calendar.may_come_back(evening, now),
    meals_left: evening.plan.capacity - evening.ordered,
  }
}

export query upcoming(_user: User, now: Now, db: State) -> List<Listing> {
  from_today = db.evenings.all().from(calendar.today(db, now))
  from_today.map(row => listing(db, row.key(), row.value(), now))
}
