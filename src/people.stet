// What an organizer does to other people's accounts. Organizers can demote or disable each other,
// but nobody can change their own account, so one is always left.
//
// Nothing here sets a password or an address, since whoever can do that can sign in as anyone, and
// read what's private to them. People choose their own passwords, by a link that's mailed to them.
import fields
import server/backend { After, Staff, Tx }
import server/members
import server/password_reset
import ./account_mail
import ./facts
import ./households
import ./orders
import ./roles
import ./roles { Role }
import ./rows { Name, OrderKey }
import ./state { database, State }

// If the role went to whoever joined first, a stranger could take over a new server. If no
// organizer can sign in, a new ADMIN_EMAIL adds another, who can then disable the old ones.
pub fn add_first_admin() {
  members.add_admin_from_env_with(
    "ADMIN_EMAIL",
    "ADMIN_PASSWORD",
    database,
    Role.organizer.rank(),
    (draft, admin) => { draft.state.names.insert(admin.id, "Organizer") },
  )
}

// A household without an account has no email and no role, and only such a one has a note.
pub data Person {
  key id: Text,
  name: Text,
  email: Text?,
  role: Role?,
  note: Text = "",
  is_invited: Bool,
  is_disabled: Bool,
  may_change: Bool,
}

pub Person is fields.Fields

export query list(staff: Staff) -> List<Person> {
  (accounts, db) = (database.members().list().items, database.state())
  without_accounts(db, staff) + accounts.map(member => Person {
    id: member.id,
    name: households.name_of(db, member.id),
    email: member.name,
    role: roles.with_rank(member.role),
    is_invited: member.invited,
    is_disabled: member.disabled,
    may_change: member.id != staff.id,
  })
}

fn without_accounts(db: State, staff: Staff) -> List<Person> {
  db.no_account.all().keys().map(id => {
    contact = households.contact_of(db, staff, id)
    Person {
      id,
      name: households.name_of(db, id),
      email: none,
      role: none,
      note: contact.note,
      is_invited: false,
      is_disabled: contact.is_disabled,
      may_change: true,
    }
  })
}

// Adds a member, and mails them a link. Until they've used it, inviting them again sends a new one.
// Checking the mail settings needs a port, which a transaction can't use. So this returns `After`,
// and Invitation's `save` is the transaction.
export mutation invite(_: Staff, name: Name, email: Text, role: Role) -> After<Invitation, ()> {
  account_mail.check_can_send()
  After(Invitation { name, email, role })
}

data Invitation { name: Name, email: Text, role: Role }

Invitation is backend.Change {
  fn save(self, staff: Staff, edit db: State, edit tx: Tx) {
    member = password_reset.invite(edit tx, @email, members.as_staff(staff), database)
    members.set_role(edit tx, member.id, @role.rank(), members.as_staff(staff), database)
    db.names.put(member.id, @name)
  }
}

// Removes someone who hasn't accepted, which ends their link and frees their address.
export mutation withdraw(staff: Staff, edit db: State, edit tx: Tx, id: Text) {
  households.check_has_no_records(db, id)
  members.withdraw_invitation(edit tx, id, members.as_staff(staff), database)
  db.names.remove(id)
}

export mutation set_role(staff: Staff, edit _db: State, edit tx: Tx, id: Text, role: Role) {
  members.set_role(edit tx, id, role.rank(), members.as_staff(staff), database)
}

// For someone who has left. An account is signed out and can't sign in. The orders that could be
// canceled are canceled, and their other rows stay.
export mutation set_disabled(
  staff: Staff,
  edit db: State,
  edit tx: Tx,
  id: Text,
  is_disabled: Bool,
) {
  claim if succeeds and (old db).is_valid() {
    every key: OrderKey {
      if is_disabled and key.1 == id and facts.is_undecided(old db.evenings, key.0, tx.now) {
        db.orders.row(key) is none and db.requests.row(key) is none
      } else {
        facts.has_same_order(old db, db, key)
      }
    }
  }

  claim identical(db.gifts, old db.gifts) and identical(db.payments, old db.payments)

  if db.no_account.has(id) {
    households.set_disabled(edit db, staff, id, is_disabled)
  } else if is_disabled {
    members.disable(edit tx, id, members.as_staff(staff), database)
  } else {
    members.enable(edit tx, id, members.as_staff(staff), database)
  }

  if is_disabled { orders.cancel_all(edit db, id, tx.now) }
}
