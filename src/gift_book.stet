// The organizer's book of everyone's gifts.
import calls
import fields
import time { Date }
import server/backend { Request, Staff, Tx }
import ../share/prices { Money }
import ./calendar
import ./matching
import ./namesakes { Labels }
import ./rows { Gift, GiftMeals, Name }
import ./state { State }

pub data Entry {
  key id: Text,
  giver: Text,
  is_in_person: Bool,
  given_on: Date,
  evening: Date,
  meals: Int,
  amount: Money,
  is_confirmed: Bool,
  used: Int,
}

pub Entry is fields.Fields

// The oldest comes first, which is the order in which they're used.
export query list(staff: Staff, request: Request) -> List<Entry> {
  namesakes.read(staff, request, (db, labels) => entries(db, labels))
}

fn entries(db: State, labels: Labels) -> List<Entry> {
  db.gifts.all().to_list().map(((id, gift)) => Entry {
    id,
    giver: giver_name(labels, gift),
    is_in_person: gift.giver is :in_person(_),
    given_on: calendar.today(db, gift.given_at),
    evening: gift.evening,
    meals: gift.meals,
    amount: gift.amount(),
    is_confirmed: gift.is_confirmed,
    used: gift.used,
  })
}

pub fn giver_name(labels: Labels, gift: Gift) -> Text {
  match gift.giver {
    :household(id) => labels.of(id)
    :in_person(name) => "{name} (in person)"
  }
}

// A gift's price never changes and its meals never rise, so this never confirms more than the
// organizer saw.
export mutation confirm(_staff: Staff, edit db: State, edit tx: Tx, id: Text) {
  db.gifts.put(id, Gift { ..saved_gift(db, id), is_confirmed: true })
  matching.settle(edit db, tx.now)
}

export mutation undo_confirming(_staff: Staff, edit db: State, id: Text) {
  gift = saved_gift(db, id)
  if gift.used > 0 {
    fail calls.invalid("Some of that gift has been used, so it stays confirmed.")
  }

  db.gifts.put(id, Gift { ..gift, is_confirmed: false })
}

export mutation remove(_staff: Staff, edit db: State, id: Text) {
  gift = db.gifts.get(id) else return
  if gift.is_confirmed {
    fail calls.invalid("That gift has been confirmed. Undo that first.")
  }

  db.gifts.remove(id)
}

// For money that was handed over in person. It's confirmed at once, and is for the next evening
// that has a price.
export mutation record(_staff: Staff, edit db: State, edit tx: Tx, name: Name, meals: GiftMeals) {
  (date, evening) = calendar.next_priced_evening(db, tx.now)
    else fail calls.invalid("There's no evening left to use it on. Add one with a price first.")
  gift = Gift {
    giver: :in_person(name),
    evening: date,
    meals,
    price: evening.plan.price,
    given_at: tx.now,
    is_confirmed: true,
  }

  db.gifts.insert(tx.new_id(), gift)
  matching.settle(edit db, tx.now)
}

// For a gift in person whose count was mistyped.
export mutation lower(_staff: Staff, edit db: State, id: Text, meals: Int) {
  spec was = (old db).gifts.row(id)
  claim succeeds
    == (was is some(gift)
      and gift.giver is :in_person(_)
      and max(1, gift.used) <= meals < gift.meals)
  claim if succeeds and was is some(gift) { db.gifts.row(id) == Gift { ..gift, meals } }

  // Nothing else changes, and so no cover or bill does.
  claim db.gifts.differs_only_at(old db.gifts, id)
  claim identical(db, State { ..old db, gifts: db.gifts })

  gift = saved_gift(db, id)
  if gift.giver is not :in_person(_) {
    fail calls.invalid("Only a gift that was recorded in person can be lowered.")
  }

  if meals >= gift.meals {
    fail calls.invalid("Enter fewer than {gift.meals}.", field: "meals")
  }

  if meals < 1 {
    fail calls.invalid("A gift has to keep at least 1 meal.", field: "meals")
  }

  if meals < gift.used {
    fail calls.invalid("{gift.used} have been used, so it can't go lower.", field: "meals")
  }

  db.gifts.put(id, Gift { ..gift, meals })
}

fn saved_gift(db: State, id: Str) -> Gift {
  db.gifts.get(id) else fail calls.not_found("That gift has been taken back.")
}
