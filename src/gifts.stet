// A family's own gifts.
import calls { Seen }
import time { Date }
import server/backend { Tx, User }
import ../share/prices { Money, Price }
import ./access
import ./calendar
import ./rows { Gift, GiftMeals }
import ./state { State }

// Anyone can join, so this keeps a stranger from burying the gift book in promises.
const most_unpaid_gifts = 60

// This says how many meals have been used, but not when or by whom. For a packer, `used` is none.
pub data OwnGift {
  key id: Text,
  evening: Date,
  meals: Int,
  amount: Money,
  is_confirmed: Bool,
  used: Int?,
}

// The newest comes first.
export query mine(user: User, db: State) -> List<OwnGift> {
  access.own_gifts(db, user).reversed().map(((id, gift)) => OwnGift {
    id,
    evening: gift.evening,
    meals: gift.meals,
    amount: gift.amount(),
    is_confirmed: gift.is_confirmed,
    used: if access.may_see_gift_use(user) { gift.used } else { none },
  })
}

export mutation give(
  edit db: State,
  edit tx: Tx,
  date: Date,
  price: Seen<Price>,
  meals: GiftMeals,
) {
  evening = calendar.evening(db, date)
  if calendar.phase(evening, tx.now) is :over | :called_off {
    fail calls.invalid("It's too late to give for that evening. Please choose a later one.")
  }

  price.check_unchanged(evening.plan.price, "The price has changed. Check it, and give again.")
  pledge(edit db, edit tx, date, evening.plan.price, meals)
}

export mutation take_back(user: User, edit db: State, id: Text) {
  if access.own_gift(db, user, id).is_confirmed {
    fail calls.invalid("The organizer has confirmed that gift, so please talk to them.")
  }

  db.gifts.remove(id)
}

// Saves a gift from the caller, which waits until the organizer has been paid.
pub fn pledge(edit db: State, edit tx: Tx, evening: Date, price: Price, meals: GiftMeals) {
  if prices.is_free(price) {
    fail calls.invalid("That evening is free, so it needs no gifts. Please choose another.")
  }

  if db.gifts.count_by(it => it.unpaid, tx.user_id) >= most_unpaid_gifts {
    fail calls.invalid("Thank you, but please pay the organizer for your earlier gifts first.")
  }

  gift = Gift { giver: :household(tx.user_id), evening, meals, price, given_at: tx.now }
  db.gifts.insert(tx.new_id(), gift)
}
