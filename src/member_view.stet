// What a member is shown of their own circle.
part proofs/member_view

import time { Date }
import ./access { Place }
import ./circle { Circle, Profile, Turn }
import ./fit
import ./household { Contact }
import ./households { Details }
import ./state { State }

pub data Member {
  key id: Text,
  details: Details,
  is_me: Bool,
  is_leader: Bool,
  has_account: Bool,
  is_disabled: Bool,  // Only the leader is told.
  next_turn: Turn?,   // This is none if they're excused from hosting.
  guests: Int,        // how many would come to their home
}

// One that's held has begun. It comes first, and is no longer one of the turns. It's today's,
// unless a new time zone has turned the date back since.
pub data Gathering { key date: Date, host: Member, is_held: Bool }

pub data HostsTurn { host_id: Text, turn: Turn }

pub data MyCircle {
  id: Text,
  profile: Profile,
  today: Date,
  is_too_late_for_today: Bool,  // whether it would be refused as a new date
  members: List<Member>,        // in the order of their next turns, with the excused last
  gatherings: List<Gathering>,
  turns: List<HostsTurn>,  // from the next, and enough for every host to have one
  people: Int,
  spare_room: Int,
  too_small: List<Text>,  // the hosting homes that can't hold everyone, by name
}

// `contacts` has each member's, in the same order. privacy.stet needs them to be read beforehand.
pub fn describe(db: State, place: Place, contacts: [Contact?]) -> MyCircle {
  claim every saved: Circle {
    if succeeds and place.circle == saved.as_of(place.clock) {
      is_schedule_of(result.gatherings, saved, place.clock)
    }
  }

  (circle, today) = (place.circle, place.clock.date)
  homes = db.homes(circle)
  people = fit.headcount(homes)
  members = circle.members.map(id => member(db, place, contacts, id, people))
  MyCircle {
    id: place.circle_id,
    profile: circle.profile,
    today,
    is_too_late_for_today: circle.stage_of(today, place.clock) is not :ahead,
    gatherings: held_gatherings(place, members) + coming_gatherings(circle, members),
    members: members.sorted_by(it => it.next_turn?.gatherings_before else Int.max_value()),
    turns: turns_through_first_round(circle),
    people,
    spare_room: fit.spare_room(homes),
    too_small: fit.names_too_small(db, circle),
  }
}

fn member(db: State, place: Place, contacts: [Contact?], id: Str, people: Int) -> Member {
  circle = place.circle
  household = db.household(id)
  at = circle.members.find(id) else panic("the id is from this list")
  contact = contacts[at] else panic("each member has a contact that the others may see")
  Member {
    id,
    details: households.as_details(household, contact),
    is_me: id == place.household_id,
    is_leader: id == circle.leader_id,
    has_account: household.account_id is not none,
    is_disabled: place.is_leader() and db.is_disabled(id),
    next_turn: circle.rotation.next_turn_of(id).map(number => circle.turn(number)),
    guests: household.as_home().guests(people),
  }
}

fn held_gatherings(place: Place, members: [Member]) -> List<Gathering> {
  claim every saved: Circle {
    if place.circle == saved.as_of(place.clock) { are_still_shown(result, saved, place.clock) }
  }

  place.circle.still_shown(place.clock)
    .map(held => Gathering { date: held.date, host: with_id(members, held.host_id), is_held: true })
}

fn coming_gatherings(circle: Circle, members: [Member]) -> List<Gathering> {
  claim result.size == circle.dates.size and every turn, it in result {
    it.date == circle.dates[turn] and it.host.id == circle.rotation.host(turn) and not it.is_held
  }

  List.filled_by(circle.dates.size, turn => Gathering {
    date: circle.dates[turn],
    host: with_id(members, circle.rotation.host(turn)),
    is_held: false,
  })
}

fn with_id(members: [Member], id: Str) -> Member {
  members.first_where(it => it.id == id) else panic("each host is a member")
}

fn turns_through_first_round(circle: Circle) -> List<HostsTurn> {
  List.filled_by(circle.rotation.lead_in.size + circle.rotation.order.size, number => HostsTurn {
    host_id: circle.rotation.host(number),
    turn: circle.turn(number),
  })
}
