// The organizer's record of what each family owes and has paid.
import calls { Seen }
import fields
import server/backend { Staff, Tx, User }
import server/private_rows { Private }
import ./access
import ./bills { Bill }
import ./rows { Amount, Money, Payment }
import ./state { State }

pub data Balance { household: Text, name: Text, meals: Int, covered: Int, paid: Money, owed: Money }

pub Balance is fields.Fields

// This leaves out the households that have neither ordered nor paid.
export query balances(staff: Staff, db: State) -> List<Balance> {
  db.names.all().keys().filter_map(household => {
    bill = bills.bill_of(db, User.of_staff(staff), household)
    if bill.charges.is_empty() and bill.receipts.is_empty() { return none }
    billed = bill.charges.filter(charge => charge.status is :closed)
    Balance {
      household,
      name: bill.name,
      meals: billed.sum(charge => charge.meals),
      covered: billed.sum(charge => charge.covered),
      paid: bill.paid,
      owed: bill.owed,
    }
  })
}

export query bill(staff: Staff, db: State, household: Text) -> Bill {
  claim if succeeds and db.is_valid() and access.may_organize(User.of_staff(staff)) {
    bills.is_bill_of(result, db, household)
  }

  known_bill(db, staff, household)
}

// `paid_so_far` keeps two organizers from both writing down the same payment.
export mutation record_payment(
  staff: Staff,
  edit db: State,
  edit tx: Tx,
  household: Text,
  paid_so_far: Seen<Money>,
  amount: Amount,
) {
  paid = known_bill(db, staff, household).paid
  paid_so_far.check_unchanged(
    paid,
    "Their payments have just changed. Check that this one isn't there already.",
  )
  db.payments.insert((household, tx.new_id()), Private(household, Payment {
    amount,
    paid_at: tx.now,
  }))
}

export mutation remove_payment(_staff: Staff, edit db: State, household: Text, id: Text) {
  db.payments.remove((household, id))
}

fn known_bill(db: State, staff: Staff, household: Str) -> Bill {
  if not db.names.has(household) { fail calls.not_found("There's no such household.") }
  bills.bill_of(db, User.of_staff(staff), household)
}
