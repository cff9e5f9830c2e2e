// The rules that every change has to follow, whichever mutation, job or sign-up made it. If one is
// broken, nothing is saved.
import server/saved_state { Tx }
import ./roles { Role }
import ./state { State }

pub fn names_are_their_owners(before: State, after: State, tx: Tx) -> Bool {
  tx.role >= Role.staff.rank()
    or after.names.all_changes(before.names, (account_id, _, _) => account_id == tx.user_id)
}

pub fn households_are_their_keepers(before: State, after: State, tx: Tx) -> Bool {
  after.households.all_changes(before.households, (id, _, _) => may_keep(before, after, tx, id))
    and after.contacts.all_changes(before.contacts, (id, _, _) => may_keep(before, after, tx, id))
}

fn may_keep(before: State, after: State, tx: Tx, id: Str) -> Bool {
  is_keeper(before, tx.user_id, id) and is_keeper(after, tx.user_id, id)
}

fn is_keeper(db: State, account_id: Str, household_id: Str) -> Bool {
  household = db.households.get(household_id) else return true
  household.account_id == account_id
}
