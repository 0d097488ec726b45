// What the organizer's screens call each household, so that two with one name can be told apart.
import unicode
import server/backend { Request, Staff }
import server/members { Members }
import ./state { database, State }

pub type Labels { by_household: Map<Text, Text> }

// This takes `Staff` since a label may have an email address, which only organizers may see.
pub fn labels(_staff: Staff, db: State, accounts: Members) -> Labels {
  names = db.names.all().to_list()
  var bearers = Map<Text, Int>()
  for (_, name) in names { bearers.get_or_insert(unicode.name_key(name), 0) += 1 }

  var by_household = Map<Text, Text>()
  for (id, name) in names {
    // A query reads the accounts just before the names, so one that's brand new may be missing.
    by_household[id] = if bearers.get(unicode.name_key(name)) == 1 {
      name
    } else if db.no_account.has(id) {
      "{name} (no account)"
    } else if accounts.get(id) is some(account) {
      "{name} ({account.name})"
    } else {
      name
    }
  }

  Labels { by_household }
}

pub fn Labels.of(self, household: Str) -> Text { @by_household.get(household) else "" }

// The emails aren't in the State, so a query that needs labels reads through this in place of `db`.
pub fn read<T: Copy + Owned, E: Copy>(
  staff: Staff,
  request: Request,
  query: pure fn(State, Labels) -> T fails E,
) -> T {
  accounts = database.members()
  database.read(request, db => query(db, labels(staff, db, accounts)))
}
