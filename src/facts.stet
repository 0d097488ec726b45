// The gift rules as the proofs state them, about all the rows at once. rules.stet has the guards,
// which only look at what has changed. Nothing here is ever run.
import time { Date }
import ./state { State }

// ## Reading the rows

pub spec fn drawn(db: State, key: (Date, Text)) -> Int { db.draws.row(key)?.meals else 0 }

pub spec fn could_be_used(db: State, id: Text, date: Date) -> Bool {
  db.gifts.row(id) is some(gift)
    and gift.is_confirmed
    and gift.evening <= date
    and gift.used < gift.meals
}

// ## What a change may do

// An evening only draws on a gift that's for it or an earlier one, and only if that leaves no older
// gift that it could use.
pub spec fn draws_oldest_first(before: State, after: State) -> Bool {
  every key: (Date, Text) {
    if drawn(after, key) > drawn(before, key) { is_oldest(after, key.1, key.0) }
  }
}

pub spec fn is_oldest(db: State, id: Text, date: Date) -> Bool {
  db.gifts.row(id) is some(gift) and gift.evening <= date and every older: Text {
    if older < id { not could_be_used(db, older, date) }
  }
}
