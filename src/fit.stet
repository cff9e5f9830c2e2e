// Whether a circle's people fit in its homes.
import ./brief
import ./circle { Circle }
import ./household { GuestRoom, People }
import ./state { State }

// All that matters here about one of a circle's households.
pub data Home { people: People, guest_room: GuestRoom, is_host: Bool }

pub type Fit = fits | own_home_too_small | circle_is_full

// The brief's rule. No code calls this, so the claims below have something to be judged by.
pub spec fn everyone_fits(homes: [Home]) -> Bool {
  every home in homes {
    if home.is_host { homes.sum(it => it.people) - home.people <= home.guest_room }
  }
}

pub fn headcount(homes: [Home]) -> Int { homes.sum(it => it.people) }

// For each of these, `people` is everyone who would come, including this home's own household.
pub fn Home.guests(self, people: Int) -> Int { people - @people }
fn Home.spare_room(self, people: Int) -> Int { @guest_room - @guests(people) }
fn Home.holds(self, people: Int) -> Bool { @spare_room(people) >= 0 }

pub fn is_roomy(homes: [Home]) -> Bool {
  claim result == everyone_fits(homes)

  people = headcount(homes)
  homes.all(home => not home.is_host or home.holds(people))
}

// How many more people the tightest hosting home could hold. It's negative in a crowded circle.
pub fn spare_room(homes: [Home]) -> Int {
  people = headcount(homes)
  homes.filter(home => home.is_host).map(home => home.spare_room(people)).min()
    else panic("a circle always has a host")
}

// Says whether a household could be added to these homes.
pub fn with_newcomer(homes: [Home], newcomer: Home) -> Fit {
  claim (result is :fits) == everyone_fits(homes + [newcomer])

  // No newcomer is led toward a day when more guests come than their home can hold.
  claim if result is :fits and newcomer.is_host {
    homes.sum(it => it.people) <= newcomer.guest_room
  }

  people = headcount(homes) + newcomer.people
  if homes.any(home => home.is_host and not home.holds(people)) { return :circle_is_full }
  if newcomer.is_host and not newcomer.holds(people) { :own_home_too_small } else { :fits }
}

// ## A circle's saved homes

// The hosting homes that can't hold everyone, by name.
pub fn names_too_small(db: State, circle: Circle) -> List<Text> {
  people = headcount(db.homes(circle))
  circle.rotation.order
    .filter(id => not db.household(id).as_home().holds(people))
    .map(id => Text(db.household(id).name))
}

// Whether this member's home holds everyone, even if they're excused.
pub fn could_host(db: State, circle: Circle, id: Text) -> Bool {
  claim if result { brief.everyone_fits(db.households, circle.members, [id]) }

  db.household(id).as_home().holds(headcount(db.homes(circle)))
}
