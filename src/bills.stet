// What a family owes for its own meals. Gifts are paid for apart from these.
import fields
import time { Date }
import server/backend { User }
import ../share/prices { Money, Price }
import ./access
import ./calendar
import ./facts
import ./households
import ./rows { Meals, MealsOrNone, Order, OrderKey, Status }
import ./state { State }

pub data Charge {
  evening: Date,
  status: Status,
  meals: Int,
  covered: Int,
  amount: Money,
  by_organizer: Bool,
}

pub Charge is fields.Fields

pub data Receipt { key id: Text, date: Date, amount: Money }

pub data Bill {
  name: Text,
  charges: List<Charge>,
  receipts: List<Receipt>,
  charged: Money,
  paid: Money,
  owed: Money,
}

export query mine(user: User, db: State) -> Bill {
  claim if db.is_valid() { succeeds and is_bill_of(result, db, user.id) }

  bill_of(db, user, user.id)
}

pub fn bill_of(db: State, user: User, household: Str) -> Bill {
  spec is_theirs = db.is_valid() and (household == user.id or access.may_organize(user))
  claim if is_theirs { is_bill_of(result, db, household) }

  charges = access.orders_of(db, user, household).map(order => charge(db, user, household, order))
  receipts = access.payments_of(db, user, household).map(((id, payment)) => Receipt {
    id,
    date: calendar.today(db, payment.paid_at),
    amount: payment.amount,
  })

  prove if is_theirs {
    charges.map(it => it.amount.units)
      == facts.orders_of(db.orders, household).map(row => cents_due(db, row.0, row.1))
  }

  (charged, paid) = (charges.sum(it => it.amount), receipts.sum(it => it.amount))
  Bill {
    name: households.name_of(db, household),
    charges,
    receipts,
    charged,
    paid,
    owed: charged - paid,
  }
}

fn charge(db: State, user: User, household: Str, order: Order) -> Charge {
  evening = db.evenings.get(order.evening) else panic("an evening that has orders is never removed")
  request =
    access.request(db, user, order.evening, household) else panic("every order has a request")
  Charge {
    evening: order.evening,
    status: evening.status,
    meals: order.meals,
    covered: request.covered,
    amount: amount_due(evening.status, evening.plan.price, order.meals, request.covered),
    by_organizer: request.by_organizer,
  }
}

// An order goes on the bill when its evening closes, since only then is its cover known.
fn amount_due(status: Status, price: Price, meals: Meals, covered: MealsOrNone) -> Money {
  require covered <= meals

  // Each meal that's served is paid for once, by the family or by a gift.
  claim if status is :closed { result.units + covered * price.units == meals * price.units }
  claim if status is not :closed or covered == meals { result == 0 }
  claim result >= 0

  if status is :closed { Money(price) * (meals - covered) } else { 0 }
}

// ## What a bill has to say, in cents

// It has a line for each of the household's orders and payments and for nothing else, and its
// totals are the sums of those.
pub spec fn is_bill_of(bill: Bill, db: State, household: Str) -> Bool {
  due = facts.orders_of(db.orders, household).map(row => cents_due(db, row.0, row.1))
  paid = facts.payments_of(db.payments, household).map(row => facts.cents_paid(row.1))
  bill.charges.map(it => it.amount.units) == due
    and bill.receipts.map(it => it.amount.units) == paid
    and bill.charged.units == due.sum()
    and bill.paid.units == paid.sum()
    and bill.owed.units == cents_owed(db, household)
}

pub spec fn cents_owed(db: State, household: Str) -> Int {
  due = facts.orders_of(db.orders, household).map(row => cents_due(db, row.0, row.1))
  paid = facts.payments_of(db.payments, household).map(row => facts.cents_paid(row.1))
  due.sum() - paid.sum()
}

pub spec fn cents_due(db: State, key: OrderKey, order: Order) -> Int {
  evening = db.evenings.row(key.0) else return 0
  if evening.status is :closed {
    evening.plan.price.units * (order.meals - facts.covered(db.requests, key))
  } else {
    0
  }
}
