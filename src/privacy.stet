// Proofs that what was asked, covered or paid makes no difference to what an outsider is sent.
// Nothing calls these. Each gets a reply, changes the secret, and gets the reply again.
import time { Date }
import server/backend { Now, User }
import server/private_rows { Private }
import ./bills
import ./evenings
import ./gifts
import ./orders
import ./packing
import ./rows { OrderKey, Request }
import ./state { State }

type Outcome<T, E> = replied(T) | refused(E)

// A refusal could give a secret away too.
fn outcome<T, E>(ask: fn() -> T fails E) -> Outcome<T, E> {
  :replied(ask() catch refusal { return :refused(refusal) })
}

fn swap_secrets(edit db: State, other: State) {
  db.requests = copy other.requests
  db.draws = copy other.draws
  db.payments = copy other.payments
}

pub fn packing_list_tells_nothing(
  edit db: State,
  other: State,
  user: User,
  now: Now,
  date: Date?,
) -> ProofOnly<Bool> fails nothing {
  claim result

  before = outcome(() => packing.list(user, now, db, date))
  swap_secrets(edit db, other)
  db.gifts = copy other.gifts
  after = outcome(() => packing.list(user, now, db, date))
  proof_only(identical(before, after))
}

pub fn calendar_tells_nothing(edit db: State, other: State, user: User, now: Now) -> ProofOnly<Bool>
    fails nothing {
  claim result

  before = outcome(() => (evenings.upcoming(user, now, db), orders.meals_by_evening(user, db)))
  swap_secrets(edit db, other)
  db.gifts = copy other.gifts
  after = outcome(() => (evenings.upcoming(user, now, db), orders.meals_by_evening(user, db)))
  proof_only(identical(before, after))
}

// A giver's list has how many meals were used, but not when or for whom.
pub fn own_gifts_tell_nothing(edit db: State, other: State, user: User) -> ProofOnly<Bool>
    fails nothing {
  claim result

  before = outcome(() => gifts.mine(user, db))
  swap_secrets(edit db, other)
  after = outcome(() => gifts.mine(user, db))
  proof_only(identical(before, after))
}

pub fn own_order_tells_nothing(
  edit db: State,
  user: User,
  now: Now,
  date: Date,
  key: OrderKey,
  request: Request,
) -> ProofOnly<Bool> fails nothing {
  claim result

  if key.1 == user.id { return proof_only(true) }
  before = outcome(() => orders.for_evening(user, now, db, date))
  db.requests.put(key, Private(key.1, request))
  after = outcome(() => orders.for_evening(user, now, db, date))
  proof_only(identical(before, after))
}

pub fn own_bill_tells_nothing(
  edit db: State,
  user: User,
  key: OrderKey,
  request: Request,
) -> ProofOnly<Bool> fails nothing {
  claim result

  if key.1 == user.id { return proof_only(true) }
  before = outcome(() => bills.mine(user, db))
  db.requests.put(key, Private(key.1, request))
  after = outcome(() => bills.mine(user, db))
  proof_only(identical(before, after))
}
