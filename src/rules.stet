// The rules that every change has to follow. state.stet names each one, and runs it on the State
// as it was `before` and `after` the change. None of them calls the code that it judges.
import server/saved_state { Tx }
import ./roles { Role }
import ./rows { Evening }
import ./state { State }

fn is_organizer(tx: Tx) -> Bool { tx.role >= Role.organizer.rank() }

pub fn names_are_own(before: State, after: State, tx: Tx) -> Bool {
  is_organizer(tx) or after.names.all_changes(before.names, (id, _, _) => id == tx.user_id)
}

pub fn organizer_runs_kitchen(before: State, after: State, tx: Tx) -> Bool {
  is_organizer(tx) or after.kitchen == before.kitchen
}

// ## Evenings

pub fn organizer_plans(before: State, after: State, tx: Tx) -> Bool {
  is_organizer(tx) or after.evenings.all_changes(before.evenings, (_, old_row, new_row) => {
    (some(was), some(evening)) = (old_row, new_row) else return false
    evening == Evening { ..was, ordered: evening.ordered }
  })
}
