// The organizer's record of what each family owes and has paid.
import calls { Seen }
import fields
import server/backend { Request, Staff, Tx, User }
import server/private_rows { Private }
import ../share/prices { Money }
import ./access
import ./bills { Bill }
import ./namesakes { Labels }
import ./rows { Amount, Payment }
import ./state { State }

pub data Balance { household: Text, name: Text, meals: Int, covered: Int, paid: Money, owed: Money }

pub Balance is fields.Fields

// This leaves out the households that have neither ordered nor paid.
export query balances(staff: Staff, request: Request) -> List<Balance> {
  namesakes.read(staff, request, (db, labels) => balances_in(db, staff, labels))
}

fn balances_in(db: State, staff: Staff, labels: Labels) -> List<Balance> {
  db.names.all().keys().filter_map(household => {
    bill = bills.bill_of(db, User.of_staff(staff), household)
    if bill.charges.is_empty() and bill.receipts.is_empty() { return none }
    billed = bill.charges.filter(charge => charge.status is :closed)
    Balance {
      household,
      name: labels.of(household),
      meals: billed.sum(charge => charge.meals),
      covered: billed.sum(charge => charge.covered),
      paid: bill.paid,
      owed: bill.owed,
    }
  })
}

export query bill(staff: Staff, request: Request, household: Text) -> Bill {
  namesakes.read(staff, request, (db, labels) => labeled_bill(db, staff, labels, household))
}

fn labeled_bill(db: State, staff: Staff, labels: Labels, household: Str) -> Bill {
  claim if succeeds and db.is_valid() and access.may_organize(User.of_staff(staff)) {
    bills.is_bill_of(result, db, household)
  }

  Bill { ..known_bill(db, staff, household), name: labels.of(household) }
}

// `paid_so_far` keeps two organizers from both writing down the same payment.
export mutation record_payment(
  staff: Staff,
  edit db: State,
  edit tx: Tx,
  household: Text,
  paid_so_far: Seen<Money>,
  amount: Amount,
) {
  paid = known_bill(db, staff, household).paid
  paid_so_far.check_unchanged(
    paid,
    "Their payments have just changed. Check that this one isn't there already.",
  )
  db.payments.insert((household, tx.new_id()), Private(household, Payment {
    amount,
    paid_at: tx.now,
  }))
}

export mutation remove_payment(_staff: Staff, edit db: State, household: Text, id: Text) {
  db.payments.remove((household, id))
}

fn known_bill(db: State, staff: Staff, household: Str) -> Bill {
  if not db.names.has(household) { fail calls.not_found("There's no such household.") }
  bills.bill_of(db, User.of_staff(staff), household)
}
