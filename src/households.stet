// Households without an account, which phone or walk in, and then what's asked of any household.
// The organizer does everything for the first kind, and people.stet lists and disables them along
// with the accounts.
import calls { Edit }
import unicode
import server/backend { Staff, Tx, User }
import server/members { Members }
import server/private_rows { Private }
import ./access
import ./rows { Contact, Name, Note }
import ./state { State }

pub data Details { name: Name, note: Note = "" }

// Returns the new household's id.
export mutation add(_staff: Staff, edit db: State, edit tx: Tx, details: Details) -> Text {
  check_name_is_free(db, details.name)

  // An account's id has this form too. Packers are sent the ids, and any difference would tell them
  // whose orders the organizer enters.
  id = "m{tx.new_id()}"
  db.names.insert(id, details.name)
  db.no_account.insert(id, Private(id, Contact { note: details.note }))
  id
}

export mutation change(staff: Staff, edit db: State, id: Text, change: Edit<Details>) -> Details {
  saved = details_of(db, staff, id)
  details = change.over(saved)

  // It may keep its own name, even if an account has taken that since.
  if unicode.name_key(details.name) != unicode.name_key(saved.name) {
    check_name_is_free(db, details.name)
  }

  db.names.put(id, details.name)
  db.no_account.put(id, Private(id, Contact { ..contact_of(db, staff, id), note: details.note }))
  details
}

export mutation remove(staff: Staff, edit db: State, id: Text) {
  _ = contact_of(db, staff, id)
  check_has_no_records(db, id)
  db.no_account.remove(id)
  db.names.remove(id)
}

pub fn set_disabled(edit db: State, staff: Staff, id: Str, is_disabled: Bool) {
  db.no_account.put(id, Private(id, Contact { ..contact_of(db, staff, id), is_disabled }))
}

pub fn details_of(db: State, staff: Staff, id: Str) -> Details {
  note = contact_of(db, staff, id).note
  Details { name: name_of(db, id), note }
}

pub fn contact_of(db: State, staff: Staff, id: Str) -> Contact {
  access.contact(db, User.of_staff(staff), id)
    else fail calls.not_found("That household isn't there any more.")
}

fn check_name_is_free(db: State, name: Str) {
  wanted = unicode.name_key(name)
  if db.names.all().values().any(other => unicode.name_key(other) == wanted) {
    fail calls.invalid("Another household already has that name.", field: "name")
  }
}

// ## Any household, with or without an account

pub fn name_of(db: State, household: Str) -> Text { db.names.get(household) else "" }

pub fn is_enabled(db: State, staff: Staff, accounts: Members, id: Str) -> Bool {
  if access.contact(db, User.of_staff(staff), id) is some(contact) {
    return not contact.is_disabled
  }

  accounts.get(id) is some(account) and not account.disabled
}

pub fn check_enabled(db: State, staff: Staff, tx: Tx, id: Str) {
  if not db.names.has(id) { fail calls.not_found("That household isn't there any more.") }
  if not is_enabled(db, staff, tx.members, id) {
    fail calls.invalid("That household is disabled. Enable it first, under People.")
  }
}

// The packing list and the Bills screen go by the names, so a household that has an order or a
// payment has to keep its own. That goes for an invitation too.
pub fn check_has_no_records(db: State, id: Str) {
  if db.orders.count_by(it => it.household, id) > 0 {
    fail calls.invalid("They have orders. Cancel those first, or disable them instead.")
  }

  if db.payments.count_under(id) > 0 {
    fail calls.invalid("A payment has been recorded for them. Remove that first, under Bills.")
  }
}
