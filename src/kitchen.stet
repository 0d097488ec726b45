// The kitchen's name, whereabouts and calendar, which the organizer sets up first.
import calls { Edit }
import text_search
import time
import tzdata
import server/backend { Staff, Tx, User }
import ./planning
import ./rows { Currency, Kitchen, Name, Note }
import ./state { State }

pub data Details {
  name: Name,
  pickup_place: Note,
  how_to_pay: Note,
  currency: Currency = "USD",
  time_zone: Text?,
  first_fast: time.Date,
}

fn Details.new(kitchen: Kitchen) -> Details {
  Kitchen { name, pickup_place, how_to_pay, currency, time_zone, first_fast } = kitchen
  Details { name, pickup_place, how_to_pay, currency, time_zone, first_fast }
}

// This is none until the organizer has set the kitchen up.
export query details(_user: User, db: State) -> Details? { db.kitchen.map(it => Details(it)) }

export query time_zones(_staff: Staff, search: Text) -> List<Text> {
  var found = tzdata.names().filter(name => text_search.contains(name.replace("_", " "), search))
  found.truncate(20)
  found
}

export mutation save(
  _staff: Staff,
  edit db: State,
  edit tx: Tx,
  change: Edit<Details?>,
) -> Details? {
  typed = change.over(db.kitchen.map(it => Details(it)))
    else fail calls.invalid("Fill in the kitchen's details.")
  Details { name, pickup_place, how_to_pay, currency, first_fast, .. } = typed
  time_zone = typed.time_zone else ""
  if tzdata.load(time_zone) is none {
    fail calls.invalid("Choose the kitchen's time zone.", field: "time_zone")
  }

  kitchen = Kitchen { name, pickup_place, how_to_pay, currency, time_zone, first_fast }
  is_new_zone = db.kitchen?.time_zone != time_zone
  db.kitchen = kitchen
  if is_new_zone { planning.follow_time_zone(edit db, kitchen, tx.now) }
  typed
}
