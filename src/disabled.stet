// Keeps `State.disabled` in step with the accounts, which a query or a claim can't read.
import server/backend { Tx }
import ./state { State }

// Call this in each change that disables, enables or removes an account.
pub fn update(edit db: State, tx: Tx, account_id: Str) {
  if tx.members.get(account_id)?.disabled == true {
    db.disabled.put(account_id, ())
  } else {
    db.disabled.remove(account_id)
  }
}
