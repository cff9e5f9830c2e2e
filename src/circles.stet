// Starting a circle, and what its members see of it.
import calls { Edit }
import time { Date }
import zone { LocalTime }
import server/backend { Now, Tx, User }
import ../share/refusals
import ./access
import ./asking
import ./brief
import ./circle { Circle, Profile, Turn }
import ./fit
import ./household { Contact }
import ./households { Details }
import ./rotation { Rotation }
import ./state { State }

pub data Member {
  key id: Text,
  details: Details,
  is_me: Bool,
  is_leader: Bool,
  has_account: Bool,
  is_disabled: Bool,  // Only the leader is told.
  next_turn: Turn?,   // This is none if they're excused from hosting.
  guests: Int,        // how many would come to their home
}

// One that's held has begun. It comes first, and is no longer one of the turns. It's today's,
// unless a new time zone has turned the date back since.
pub data Gathering { key date: Date, host: Member, is_held: Bool }

pub data HostsTurn { host_id: Text, turn: Turn }

pub data MyCircle {
  id: Text,
  profile: Profile,
  today: Date,
  is_too_late_for_today: Bool,  // whether it would be refused as a new date
  members: List<Member>,        // in the order of their next turns, with the excused last
  gatherings: List<Gathering>,
  turns: List<HostsTurn>,  // from the next, and enough for every host to have one
  people: Int,
  spare_room: Int,
  too_small: List<Text>,  // the hosting homes that can't hold everyone, by name
}

export query mine(user: User, db: State, now: Now) -> MyCircle? {
  claim if succeeds and result is some(shown) {
    any circle_id: Text {
      db.circles.row(circle_id) is some(saved)
        and saved.members.any(id => brief.owns(db, user.id, id))
        and is_schedule_of(shown.gatherings, saved, db.clock(now))
    }
  }

  place = try access.place(db, user, now)
  contacts = place.circle.members.map(id => access.contact(db, user, id))
  describe(db, user, place, contacts)
}

// Whether these are the gatherings that have begun and are still shown, and then the coming dates,
// each with the host whose turn it is.
spec fn is_schedule_of(shown: [Gathering], circle: Circle, clock: LocalTime) -> Bool {
  held = shown.size - brief.coming_dates(circle, clock).size
  held >= 0 and are_still_shown(shown[..held], circle, clock) and every turn, it in shown[held..] {
    not it.is_held
      and it.date == brief.coming_dates(circle, clock)[turn]
      and it.host.id == brief.coming_host(circle, clock, turn)
  }
}

// One that has begun is shown once, until its midnight, as long as its host is a member.
spec fn are_still_shown(shown: [Gathering], circle: Circle, clock: LocalTime) -> Bool {
  shown.all_distinct(it => it.date)
    and shown.all(it => it.is_held and it.host.id == brief.held_by(circle, it.date, clock))
    and every date: Date {
      shown.any(it => it.date == date)
        == (clock.date <= date
          and brief.held_by(circle, date, clock) is some(id)
          and circle.members.has(id))
    }
}

// `contacts` has each member's, in the same order. privacy.stet needs them to be read beforehand.
fn describe(db: State, user: User, place: access.Place, contacts: [Contact?]) -> MyCircle {
  claim every saved: Circle {
    if succeeds and place.circle == saved.as_of(place.clock) {
      is_schedule_of(result.gatherings, saved, place.clock)
    }
  }

  circle = place.circle
  today = place.clock.date
  homes = db.homes(circle)
  people = fit.headcount(homes)
  members = circle.members
    .map(id => member(db, user, place, contacts, id, people))
    .sorted_by(it => it.next_turn?.gatherings_before else Int.max_value())

  var gatherings = List<Gathering>()
  for turn, date in circle.dates {
    host = member(db, user, place, contacts, circle.rotation.host(turn), people)
    gatherings.push(Gathering { date, host, is_held: false })
  }

  prove gatherings.size == circle.dates.size and every turn, it in gatherings {
    it.date == circle.dates[turn] and it.host.id == circle.rotation.host(turn) and not it.is_held
  }

  held = held_gatherings(db, user, place, contacts, people)
  MyCircle {
    id: place.circle_id,
    profile: circle.profile,
    today,
    is_too_late_for_today: circle.stage_of(today, place.clock) is not :ahead,
    members,
    gatherings: held + gatherings,
    turns: turns_through_first_round(circle),
    people,
    spare_room: fit.spare_room(homes),
    too_small: fit.names_too_small(db, circle),
  }
}

fn turns_through_first_round(circle: Circle) -> List<HostsTurn> {
  List.filled_by(circle.rotation.lead_in.size + circle.rotation.order.size, number => HostsTurn {
    host_id: circle.rotation.host(number),
    turn: circle.turn(number),
  })
}

fn held_gatherings(
  db: State,
  user: User,
  place: access.Place,
  contacts: [Contact?],
  people: Int,
) -> List<Gathering> {
  claim every saved: Circle {
    if place.circle == saved.as_of(place.clock) { are_still_shown(result, saved, place.clock) }
  }

  place.circle.still_shown(place.clock).map(held => Gathering {
    date: held.date,
    host: member(db, user, place, contacts, held.host_id, people),
    is_held: true,
  })
}

fn member(
  db: State,
  user: User,
  place: access.Place,
  contacts: [Contact?],
  id: Str,
  people: Int,
) -> Member {
  circle = place.circle
  household = db.household(id)
  at = circle.members.find(id) else panic("each host is a member")
  Member {
    id,
    details: households.as_details(
      household,
      contacts[at] else panic("each member has a contact that the others may see"),
    ),
    is_me: household.account_id == user.id,
    is_leader: id == circle.leader_id,
    has_account: household.account_id is not none,
    is_disabled: place.is_leader() and db.is_disabled(id),
    next_turn: circle.rotation.next_turn_of(id).map(number => circle.turn(number)),
    guests: household.as_home().guests(people),
  }
}

export mutation start(user: User, edit db: State, edit tx: Tx, profile: Profile) {
  if not access.may_start_circle(user) {
    fail calls.forbidden("To start a circle, ask the parish office to make you a leader.")
  }

  (id, _) = access.required_household(db, user)
  asking.check_is_unattached(db, id)
  rotation = Rotation { order: [id] }
  db.circles.insert(tx.new_id(), Circle { profile, leader_id: id, members: [id], rotation })
}

// `may_begin` says that the leader has agreed to a starting time that begins today's gathering. The
// server decides whether to ask, since a page may be behind.
export mutation update(
  user: User,
  edit db: State,
  now: Now,
  change: Edit<Profile>,
  may_begin: Bool = false,
) -> Profile {
  claim every circle_id: Text {
    if succeeds and brief.leads(old db, user.id, circle_id) {
      brief.keeps_hosts(old db, db, circle_id, (old db).clock(now))
    }
  }

  // A gathering that has begun can't be brought back, so a slip mustn't begin one.
  claim every circle_id: Text {
    if succeeds and not may_begin and brief.leads(old db, user.id, circle_id) {
      brief.keeps_dates(old db, db, circle_id, (old db).clock(now))
    }
  }

  place = access.leaders_place(db, user, now)
  profile = change.over(place.circle.profile)
  changed = Circle { ..place.circle, profile }
  if not may_begin and changed.dates.any(date => changed.stage_of(date, place.clock) is :over) {
    fail calls.invalid("That time has already come, so it would begin today's gathering.")
      .with_code(refusals.would_begin_gathering)
  }

  db.circles.put(place.circle_id, changed)
  profile
}

// This says which of a leader's links the page should offer.
pub type Leadership = follows | may_start | leads(waiting: Int)

export query leadership(user: User, db: State, now: Now) -> Leadership {
  if access.place(db, user, now) is some(place) {
    return if place.is_leader() { :leads(db.waiting_for(place.circle_id).size) } else { :follows }
  }

  has_household = access.own_household(db, user) is not none
  if has_household and access.may_start_circle(user) { :may_start } else { :follows }
}
