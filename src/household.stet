// A household, as it's saved.
import server/store
import ./fit { Home }

// A form shows the message that follows each `where`.
pub type HouseholdName = Text
  where not it.is_blank() and it.char_count() <= 60, "Enter a name of up to 60 characters."

pub type Neighborhood = Text
  where not it.is_blank() and it.char_count() <= 60, "Enter a neighborhood of up to 60 characters."

pub type People = Int where 1 <= it <= 30, "Enter a number from 1 to 30."
pub type GuestRoom = Int where 0 <= it <= 200, "Enter a number from 0 to 200."
pub type Address = Text where it.char_count() <= 200, "Keep the address to 200 characters."
pub type Phone = Text where it.char_count() <= 30, "Keep the phone number to 30 characters."

pub data Household {
  account_id: Text?,  // This is none for a household that a leader has listed.
  name: HouseholdName,
  neighborhood: Neighborhood,
  people: People,
  guest_room: GuestRoom,  // This doesn't count the people who live there.
}

pub fn Household.as_home(self, is_host: Bool = true) -> Home {
  Home { people: @people, guest_room: @guest_room, is_host }
}

// This is kept apart from the Household, since fewer people may see it.
pub data Contact { address: Address, phone: Phone }

pub data HouseholdIndexes { account: store.Index<Text> }

pub HouseholdIndexes is store.Indexes<Text, Household> {
  fn add_keys(edit self, _id: Text, household: Household) {
    if household.account_id is some(account_id) { @account.add_unique(account_id) }
  }
}
