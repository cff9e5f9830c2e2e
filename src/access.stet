// Who may see and do what. Queries and mutations get their rows from these functions, and don't
// test the user themselves.
import calls
import zone { LocalTime }
import server/backend { User }
import server/private_rows { Private }
import ./brief
import ./circle { Circle }
import ./household { Contact, Household }
import ./request { Request }
import ./roles { Role }
import ./state { State }

// ## Households

// Returns the user's household and its id, or none if they haven't described it yet.
pub fn own_household(db: State, user: User) -> (Text, Household)? {
  db.households.find(it => it.account, user.id)
}

pub fn required_household(db: State, user: User) -> (Text, Household) {
  own_household(db, user) else fail calls.forbidden("Describe your household first.")
}

// This is the only way to read an address or a phone number, as the claim in main.stet says.
pub fn contact(db: State, user: User, household_id: Str) -> Contact? {
  claim (result is not none)
    == (brief.may_see_address(db, user.id, household_id)
      and db.contacts.row(household_id)?.owner == household_id)
  claim if result is some(found) {
    db.contacts.row(household_id) == Private(household_id, found)
  }

  (own_id, _) = try own_household(db, user)
  if own_id != household_id {
    (_, circle) = try db.circle_of(own_id)
    if not circle.members.has(household_id) { return none }
  }

  stored = try db.contacts.get(household_id)
  copy try stored.read(private_rows.read_as(household_id))
}

// ## Circles

const only_the_leader = "Only a circle's leader can do that."

// The user's place in a circle. `circle` has only the gatherings that are still to come.
pub data Place { household_id: Text, circle_id: Text, circle: Circle, clock: LocalTime }

pub fn Place.is_leader(self) -> Bool { @circle.leader_id == @household_id }

// Whether this is the user's own household, and their own circle as it stands now.
pub spec fn is_place_of(db: State, user: User, now: Moment, found: Place) -> Bool {
  brief.owns(db, user.id, found.household_id)
    and db.circles.row(found.circle_id) is some(saved)
    and saved.members.has(found.household_id)
    and found.clock == db.clock(now)
    and found.circle == saved.as_of(found.clock)
}

pub fn place(db: State, user: User, now: Moment) -> Place? {
  claim if result is some(found) { is_place_of(db, user, now, found) }
  claim every id: Text {
    if brief.leads(db, user.id, id) {
      result is some(found) and found.circle_id == id and found.is_leader()
    }
  }

  (household_id, _) = try own_household(db, user)
  (circle_id, saved) = try db.circle_of(household_id)
  clock = db.clock(now)
  Place { household_id, circle_id, circle: saved.as_of(clock), clock }
}

pub fn leaders_place(db: State, user: User, now: Moment) -> Place {
  claim if succeeds {
    is_place_of(db, user, now, result) and brief.leads(db, user.id, result.circle_id)
  }

  claim every id: Text {
    if brief.leads(db, user.id, id) { succeeds and result.circle_id == id }
  }

  if place(db, user, now) is some(found) and found.is_leader() { return found }
  fail calls.forbidden(only_the_leader)
}

// For a write, which names the circle that its page was showing.
pub fn place_in(db: State, user: User, now: Moment, circle_id: Str) -> Place {
  claim if succeeds {
    is_place_of(db, user, now, result) and result.circle_id == circle_id
  }

  if place(db, user, now) is some(found) and found.circle_id == circle_id { return found }
  fail calls.forbidden("You aren't in that circle.")
}

pub fn leaders_place_in(db: State, user: User, now: Moment, circle_id: Text) -> Place {
  claim if succeeds {
    is_place_of(db, user, now, result)
      and result.circle_id == circle_id
      and brief.leads(db, user.id, circle_id)
  }

  found = place_in(db, user, now, circle_id)
  if found.is_leader() { return found }
  fail calls.forbidden(only_the_leader)
}

// Returns the user's place if they lead the circle that this household is in.
pub fn leader_of(db: State, user: User, now: Moment, household_id: Str) -> Place {
  found = leaders_place(db, user, now)
  if found.circle.members.has(household_id) { return found }
  fail calls.forbidden("That household isn't in your circle.")
}

// If anyone could, a stranger might start a circle to collect newcomers' addresses.
pub fn may_start_circle(user: User) -> Bool { user.role >= Role.leader.rank() }

// ## Requests

pub fn request_to_answer(db: State, leader: Place, household_id: Str) -> Request {
  request = db.requests.get((household_id, leader.circle_id))
  if request is some(found) and found.status is :waiting and not db.is_disabled(household_id) {
    return found
  }

  fail calls.not_found("That request has been answered or withdrawn, or its account is disabled.")
}
