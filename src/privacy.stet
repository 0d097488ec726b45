// Proofs that what was asked, covered or paid makes no difference to what an outsider is sent. Nor
// does a household's note, or an order's mark, which is in its request.
//
// Nothing calls these. Each gets a query's reply, changes the secret, and gets the reply again.
import time { Date }
import server/backend { Now, User }
import ./bills
import ./evenings
import ./facts
import ./gifts
import ./orders
import ./packing
import ./roles { Role }
import ./rows { Gift }
import ./state { State }

type Outcome<T, E> = replied(T) | refused(E)

// A refusal could give a secret away too.
fn outcome<T, E>(ask: fn() -> T fails E) -> Outcome<T, E> {
  :replied(ask() catch refusal { return :refused(refusal) })
}

fn swap_secrets(edit db: State, other: State) {
  db.no_account = copy other.no_account
  db.requests = copy other.requests
  db.gifts = copy other.gifts
  db.draws = copy other.draws
  db.payments = copy other.payments
}

pub fn packing_list_tells_nothing(
  edit db: State,
  other: State,
  user: User,
  now: Now,
  date: Date?,
) -> ProofOnly<Bool> fails nothing {
  claim result

  before = outcome(() => packing.list(user, now, db, date))
  swap_secrets(edit db, other)
  after = outcome(() => packing.list(user, now, db, date))
  proof_only(identical(before, after))
}

pub fn calendar_tells_nothing(edit db: State, other: State, user: User, now: Now) -> ProofOnly<Bool>
    fails nothing {
  claim result

  before = outcome(() => (evenings.upcoming(user, now, db), orders.meals_by_evening(user, db)))
  swap_secrets(edit db, other)
  after = outcome(() => (evenings.upcoming(user, now, db), orders.meals_by_evening(user, db)))
  proof_only(identical(before, after))
}

// A giver's list has how many meals were used, but not when or for whom, and nothing about
// anyone else's gifts.
pub fn own_gifts_tell_nothing(edit db: State, other: State, user: User) -> ProofOnly<Bool>
    fails nothing {
  claim result

  spec is_same_for_them =
    identical(facts.gifts_of(db.gifts, user.id), facts.gifts_of(other.gifts, user.id))
  before = outcome(() => gifts.mine(user, db))
  swap_secrets(edit db, other)
  after = outcome(() => gifts.mine(user, db))
  proof_only(if is_same_for_them { identical(before, after) })
}

// A packer's list doesn't depend on how many were used either.
pub fn packers_gifts_tell_nothing(edit db: State, other: State, user: User) -> ProofOnly<Bool>
    fails nothing {
  claim result

  spec gave_the_same = identical(
    facts.gifts_of(db.gifts, user.id).map(row => (row.0, as_given(row.1))),
    facts.gifts_of(other.gifts, user.id).map(row => (row.0, as_given(row.1))),
  )
  before = outcome(() => gifts.mine(user, db))
  swap_secrets(edit db, other)
  after = outcome(() => gifts.mine(user, db))
  proof_only(if user.role == Role.packer.rank() and gave_the_same { identical(before, after) })
}

pub fn as_given(gift: Gift) -> Gift { Gift { ..gift, used: 0 } }

// Whether the two states agree on this household's own requests and payments. They may differ in
// everyone else's, and in all the notes, gifts and draws.
pub spec fn agree_on_own(db: State, other: State, household: Str) -> Bool {
  (every date: Date {
    identical(db.requests.row((date, household)), other.requests.row((date, household)))
  })
    and identical(
      facts.payments_of(db.payments, household),
      facts.payments_of(other.payments, household),
    )
}

pub fn own_order_tells_nothing(
  edit db: State,
  other: State,
  user: User,
  now: Now,
  date: Date,
) -> ProofOnly<Bool> fails nothing {
  claim result

  spec is_same_for_them = agree_on_own(db, other, user.id)
  before = outcome(() => orders.for_evening(user, now, db, date))
  swap_secrets(edit db, other)
  after = outcome(() => orders.for_evening(user, now, db, date))
  proof_only(if is_same_for_them { identical(before, after) })
}

pub fn own_bill_tells_nothing(edit db: State, other: State, user: User) -> ProofOnly<Bool>
    fails nothing {
  claim result

  spec is_same_for_them = agree_on_own(db, other, user.id)
  before = outcome(() => bills.mine(user, db))
  swap_secrets(edit db, other)
  after = outcome(() => bills.mine(user, db))
  proof_only(if is_same_for_them { identical(before, after) })
}
