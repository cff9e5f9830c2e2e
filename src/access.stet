// Who may see and do what. Queries and mutations get their rows from these functions, and don't
// test the user themselves.
import server/backend { User }
import server/private_rows
import ./household { Contact, Household }
import ./state { State }

// Returns the user's household and its id, or none if they haven't described it yet.
pub fn own_household(db: State, user: User) -> (Text, Household)? {
  db.households.find(it => it.account, user.id)
}

// This is the only way to read an address or a phone number, as the claim in main.stet says.
pub fn contact(db: State, user: User, household_id: Str) -> Contact? {
  (own_id, _) = try own_household(db, user)
  if own_id != household_id { return none }
  stored = try db.contacts.get(household_id)
  copy try stored.read(private_rows.read_as(household_id))
}
