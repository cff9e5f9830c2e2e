// Describing your own household.
import calls { Edit }
import server/backend { Tx, User }
import server/private_rows { Private }
import ./access
import ./household { Contact, Household }
import ./state { State }

// A household, as its form has it.
pub data Details {
  name: household.HouseholdName,
  neighborhood: household.Neighborhood,
  people: household.People,
  guest_room: household.GuestRoom,
  address: household.Address,
  phone: household.Phone,
}

export query mine(user: User, db: State) -> Details? {
  (id, _) = try access.own_household(db, user)
  details_of(db, user, id)
}

export mutation create(user: User, edit db: State, edit tx: Tx, details: Details) {
  if access.own_household(db, user) is not none {
    fail calls.invalid("You've already described your household.")
  }

  id = tx.new_id()
  if db.households.has(id) { panic("a new id is never in use") }
  save(edit db, id, user.id, details)
}

export mutation update(user: User, edit db: State, change: Edit<Details>) -> Details {
  (id, _) = access.own_household(db, user) else fail calls.invalid("Describe your household first.")
  details = change.over(details_of(db, user, id))
  save(edit db, id, user.id, details)
  details
}

// Fails unless the user may see this household's address.
pub fn details_of(db: State, user: User, id: Str) -> Details {
  contact = access.contact(db, user, id) else fail calls.not_found()
  as_details(db.household(id), contact)
}

pub fn as_details(saved: Household, contact: Contact) -> Details {
  Household { name, neighborhood, people, guest_room, .. } = saved
  Contact { address, phone } = contact
  Details { name, neighborhood, people, guest_room, address, phone }
}

pub fn save(edit db: State, id: Str, account_id: Text?, details: Details) {
  Details { name, neighborhood, people, guest_room, address, phone } = details
  db.households.put(id, Household { account_id, name, neighborhood, people, guest_room })
  db.contacts.put(id, Private(id, Contact { address, phone }))
}
