// Starting a circle, and what its members see of it.
import calls { Edit }
import time { Date }
import server/backend { Now, Tx, User }
import ./access
import ./asking
import ./brief
import ./circle { Circle, Profile, Turn }
import ./fit
import ./household { Contact }
import ./households { Details }
import ./rotation { Rotation }
import ./state { State }

pub data Member {
  key id: Text,
  details: Details,
  is_me: Bool,
  is_leader: Bool,
  has_account: Bool,
  next_turn: Turn?,  // This is none if they're excused from hosting.
  guests: Int,       // how many would come to their home
}

pub data Gathering { key date: Date, host: Member }

pub data MyCircle {
  id: Text,
  profile: Profile,
  today: Date,
  members: List<Member>,  // in the order of their next turns, with the excused last
  gatherings: List<Gathering>,
  people: Int,
  spare_room: Int,
  too_small: List<Text>,  // the hosting homes that can't hold everyone, by name
}

export query mine(user: User, db: State, now: Now) -> MyCircle? {
  // A member is shown their own circle's coming dates, each with the host whose turn it is.
  claim if succeeds and result is some(shown) {
    any circle_id: Text {
      db.circles.row(circle_id) is some(saved)
        and saved.members.any(id => brief.owns(db, user.id, id))
        and shown.gatherings.map(it => it.date) == brief.coming_dates(saved, db.today(now))
        and every turn, gathering in shown.gatherings {
          gathering.host.id == brief.coming_host(saved, db.today(now), turn)
        }
    }
  }

  place = try access.place(db, user, now)
  contacts = place.circle.members.map(id => access.contact(db, user, id))
  describe(db, user, place, contacts)
}

// `contacts` has each member's, in the same order. privacy.stet needs them to be read beforehand.
fn describe(db: State, user: User, place: access.Place, contacts: [Contact?]) -> MyCircle {
  claim if succeeds {
    result.gatherings.map(it => it.date) == place.circle.dates
      and every turn, gathering in result.gatherings {
        gathering.host.id == place.circle.rotation.host(turn)
      }
  }

  circle = place.circle
  homes = db.homes(circle)
  people = fit.headcount(homes)
  members = circle.members
    .map(id => member(db, user, circle, contacts, id, people))
    .sorted_by(it => it.next_turn?.gatherings_before else Int.max_value())

  var gatherings = List<Gathering>()
  for turn, date in circle.dates {
    host = member(db, user, circle, contacts, circle.rotation.host(turn), people)
    gatherings.push(Gathering { date, host })
  }

  MyCircle {
    id: place.circle_id,
    profile: circle.profile,
    today: place.today,
    members,
    gatherings,
    people,
    spare_room: fit.spare_room(homes),
    too_small: names_too_small(db, circle),
  }
}

fn member(
  db: State,
  user: User,
  circle: Circle,
  contacts: [Contact?],
  id: Str,
  people: Int,
) -> Member {
  household = db.household(id)
  at = circle.members.find(id) else panic("each host is a member")
  Member {
    id,
    details: households.as_details(
      household,
      contacts[at] else panic("each member has a contact that the others may see"),
    ),
    is_me: household.account_id == user.id,
    is_leader: id == circle.leader_id,
    has_account: household.account_id is not none,
    next_turn: circle.rotation.next_turn_of(id).map(number => circle.turn(number)),
    guests: people - household.people,
  }
}

pub fn names_too_small(db: State, circle: Circle) -> List<Text> {
  people = fit.headcount(db.homes(circle))
  circle.rotation.order
    .filter(id => db.household(id).as_home().spare_room(people) < 0)
    .map(id => Text(db.household(id).name))
}

export mutation start(user: User, edit db: State, edit tx: Tx, profile: Profile) {
  if not access.may_start_circle(user) {
    fail calls.forbidden("To start a circle, ask the parish office to make you a leader.")
  }

  (id, _) = access.required_household(db, user)
  asking.check_is_unattached(db, id)
  rotation = Rotation { order: [id] }
  db.circles.insert(tx.new_id(), Circle { profile, leader_id: id, members: [id], rotation })
}

export mutation update(user: User, edit db: State, now: Now, change: Edit<Profile>) -> Profile {
  claim every circle_id: Text {
    if succeeds and brief.leads(old db, user.id, circle_id) {
      brief.keeps_hosts(old db, db, circle_id, (old db).today(now))
    }
  }

  place = access.leaders_place(db, user, now)
  profile = change.over(place.circle.profile)
  db.circles.put(place.circle_id, Circle { ..place.circle, profile })
  profile
}

// This says which of a leader's links the page should offer.
pub type Leadership = follows | may_start | leads(waiting: Int)

export query leadership(user: User, db: State, now: Now) -> Leadership {
  if access.place(db, user, now) is some(place) {
    return if place.is_leader() { :leads(db.waiting_for(place.circle_id).size) } else { :follows }
  }

  has_household = access.own_household(db, user) is not none
  if has_household and access.may_start_circle(user) { :may_start } else { :follows }
}
