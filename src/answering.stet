// A leader's side of a request to join.
import calls { Seen }
import time { Date }
import zone { LocalTime }
import server/backend { Now, User }
import ./access
import ./brief
import ./circle { Circle, Turn }
import ./circles
import ./fit
import ./household { Household }
import ./notices
import ./request { Note, Request }
import ./state { State }

// What a leader decides on. If any of it changes before they answer, they're asked to look again.
pub data Applicant {
  key id: Text,
  name: Text,
  neighborhood: Text,
  people: Int,
  guest_room: Int,
  note: Text,
}

pub data Application {
  applicant: Applicant,
  asked_on: Date,
  first_turn: Turn,  // at the end of the order
  shown_at: LocalTime,
  people_after: Int,
  too_small: List<Text>,  // the hosting homes that couldn't then hold everyone, by name
}

// The oldest come first. Only the day is saved, so one day's are in the order that the households
// were first described.
export query applications(user: User, db: State, now: Now) -> List<Application> {
  place = access.leaders_place(db, user, now)
  db.waiting_for(place.circle_id).map(id => application(db, place, id)).sorted_by(it => it.asked_on)
}

fn application(db: State, place: access.Place, id: Str) -> Application {
  claim succeeds == is_open_to_answer(db, id, place.circle_id)
  claim if succeeds { is_shown_as(db, id, place.circle_id, result.applicant) }

  request = access.request_to_answer(db, place, id)
  Household { name, neighborhood, people, guest_room, .. } = db.household(id)
  larger = place.circle.with_member(id, place.clock)
  Application {
    applicant: Applicant { id, name, neighborhood, people, guest_room, note: request.note },
    asked_on: request.asked_on,
    first_turn: place.circle.turn(place.circle.newcomers_turn(place.clock)),
    shown_at: place.clock,
    people_after: fit.headcount(db.homes(larger)),
    too_small: circles.names_too_small(db, larger),
  }
}

// A host whom a newcomer could follow, with the first turn that the newcomer would then get.
pub data HostToFollow {
  key id: Text,
  name: Text,
  first_turn: Turn,
  is_put_off: Bool,  // whether the turn after this host's next one is already promised
}

// These are the same for every request. They come in the order of their next turns.
export query hosts_to_follow(
  user: User,
  db: State,
  now: Now,
  circle_id: Text,
) -> List<HostToFollow> {
  place = access.leaders_place_in(db, user, now, circle_id)
  place.circle.rotation.hosts_by_next_turn().map(id => host_to_follow(db, place, id))
}

fn host_to_follow(db: State, place: access.Place, id: Text) -> HostToFollow {
  turn = place.circle.followers_turn(id, place.clock)
  HostToFollow {
    id,
    name: db.household(id).name,
    first_turn: place.circle.turn(turn),
    is_put_off: place.circle.rotation.next_turn_of(id) != turn - 1,
  }
}

spec fn is_open_to_answer(db: State, id: Text, circle_id: Text) -> Bool {
  db.requests.row((id, circle_id))?.status == :waiting and not brief.is_disabled(db, id)
}

spec fn is_shown_as(db: State, id: Text, circle_id: Text, shown: Applicant) -> Bool {
  db.requests.row((id, circle_id)) is some(Request { note, .. })
    and db.households.row(id) is some(Household { name, neighborhood, people, guest_room, .. })
    and shown == Applicant { id, name, neighborhood, people, guest_room, note }
}

// Whether they're still waiting, are as the leader saw them, and would fit.
spec fn may_be_welcomed(db: State, circle_id: Text, seen: Applicant) -> Bool {
  is_open_to_answer(db, seen.id, circle_id)
    and is_shown_as(db, seen.id, circle_id, seen)
    and db.circles.row(circle_id) is some(circle)
    and brief.would_fit(db, seen.id, circle)
}

// `follows` is the id of the host that they come after. With none, they go at the end. `shown_at`
// is that of the application on the leader's screen.
export mutation welcome(
  user: User,
  edit db: State,
  now: Now,
  seen: Seen<Applicant>,
  follows: Text? = none,
  shown_at: LocalTime? = none,
) {
  claim if succeeds {
    any circle_id: Text {
      brief.leads(old db, user.id, circle_id)
        and brief.admits(old db, db, circle_id, seen.value.id, true, (old db).clock(now))
    }
  }

  // A server that welcomed nobody would keep every rule, so this says when it has to.
  claim every circle_id: Text {
    if brief.leads(old db, user.id, circle_id) and may_be_welcomed(old db, circle_id, seen.value) {
      succeeds
    }
  }

  place = access.leaders_place(db, user, now)
  id = seen.value.id
  seen.check_unchanged(application(db, place, id).applicant)
  if follows is none
      and shown_at is some(then)
      and db.circle(place.circle_id).has_end_moved(then, place.clock) {
    fail calls.invalid(
      "A gathering has begun since you saw this request, so their first turn has moved. Look again."
    )
  }

  db.settle_request(id, place.circle_id, :welcomed)
  larger = match follows {
    none => place.circle.with_member(id, place.clock)
    some(host) if place.circle.is_host(host) => place.circle.with_follower(id, host, place.clock)

    // This gives no name, since the id could be anyone's.
    some(_) => fail calls.invalid("The household that you chose is no longer one of the hosts.")
  }

  spec (saved, clock) = (db.circle(place.circle_id), (old db).clock(now))
  proof circle.joining_keeps_turns(saved, larger, id, true, clock)
  proof circle.joining_fits_as_foreseen(old db, saved, larger, id, clock)
  admit(edit db, place.circle_id, larger)
  prove brief.admits(old db, db, place.circle_id, id, true, (old db).clock(now))
}

// Saves a circle that has a new member, or fails if anyone wouldn't fit. There may have been room
// when they asked, and none now.
pub fn admit(edit db: State, circle_id: Str, larger: Circle) {
  claim succeeds == brief.everyone_fits(old db.households, larger.members, larger.rotation.order)

  db.circles.put(circle_id, larger)
  if not fit.is_roomy(db.homes(larger)) {
    names = circles.names_too_small(db, larger).join(", or of ")
    fail calls.invalid("Not everyone would fit in the home of {names}.")
  }
}

export mutation decline(user: User, edit db: State, now: Now, seen: Seen<Applicant>, reply: Note) {
  place = access.leaders_place(db, user, now)
  id = seen.value.id
  seen.check_unchanged(application(db, place, id).applicant)
  db.settle_request(id, place.circle_id, :declined(place.clock.date, reply))
  notices.add(edit db, id, place.circle_id, :declined(place.clock.date, reply))
}
