// A leader's side of a request to join.
import calls { Seen }
import time { Date }
import zone { LocalTime }
import server/backend { Now, User }
import server/http
import server/members { Members }
import ./access
import ./brief
import ./circle { Circle, Turn }
import ./circles
import ./fit
import ./household { Household }
import ./notices
import ./request { Note, Request }
import ./state { database, State }
import ./valid

// What a leader decides on. If any of it changes before they answer, they're asked to look again.
pub data Applicant {
  key id: Text,
  name: Text,
  neighborhood: Text,
  people: Int,
  guest_room: Int,
  note: Text,
}

pub data Application {
  applicant: Applicant,
  email: Text,  // their account's, which is all that the app has checked of who they are
  asked_on: Date,
  first_turn: Turn,  // at the end of the order
  shown_at: LocalTime,
  people_after: Int,
  too_small: List<Text>,  // the hosting homes that couldn't then hold everyone, by name
}

// A query that takes the State can't read the accounts, so this one reads both itself.
export query applications(user: User, call: http.Request, now: Now) -> List<Application> {
  accounts = database.members()
  database.read(call, db => applications_to(user, db, accounts, now))
}

// The oldest come first. Only the day is saved, so one day's are in the order that the households
// were first described.
pub fn applications_to(user: User, db: State, accounts: Members, now: Now) -> List<Application> {
  claim every circle_id: Text {
    if succeeds
        and brief.leads(db, user.id, circle_id)
        and db.circles.row(circle_id) is some(circle) {
      result.all(
        it => it.shown_at == db.clock(now)
          and brief.is_newcomers_turn(it.first_turn, circle, it.shown_at)
      )
    }
  }

  // Each has the email address of the account that asked, and is waiting for this user's answer.
  claim if succeeds {
    any circle_id: Text {
      brief.leads(db, user.id, circle_id) and result.all(it => {
        is_open_to_answer(db, it.applicant.id, circle_id) and has_own_email(db, accounts, it)
      })
    }
  }

  place = access.leaders_place(db, user, now)
  waiting = db.waiting_for(place.circle_id).map(id => application(db, accounts, place, id))
  prove every it in waiting {
    it.shown_at == place.clock
      and brief.is_newcomers_turn(it.first_turn, db.circle(place.circle_id), place.clock)
  }

  waiting.sorted_by(it => it.asked_on)
}

spec fn has_own_email(db: State, accounts: Members, shown: Application) -> Bool {
  db.households.row(shown.applicant.id)?.account_id is some(id)
    and accounts.get(id)?.name == shown.email
}

fn application(db: State, accounts: Members, place: access.Place, id: Str) -> Application {
  claim if succeeds {
    is_open_to_answer(db, result.applicant.id, place.circle_id)
      and has_own_email(db, accounts, result)
  }

  claim if succeeds
      and db.circles.row(place.circle_id) is some(saved)
      and place.circle == saved.as_of(place.clock) {
    result.shown_at == place.clock
      and brief.is_newcomers_turn(result.first_turn, saved, place.clock)
  }

  request = access.request_to_answer(db, place, id)
  account_id = db.household(id).account_id else panic("only an account can ask")
  larger = place.circle.with_member(id, place.clock)
  Application {
    applicant: applicant(db, place, id),
    email: accounts.get(account_id)?.name else panic("a household's account exists"),
    asked_on: request.asked_on,
    first_turn: place.circle.turn(place.circle.newcomers_turn(place.clock)),
    shown_at: place.clock,
    people_after: fit.headcount(db.homes(larger)),
    too_small: circles.names_too_small(db, larger),
  }
}

fn applicant(db: State, place: access.Place, id: Str) -> Applicant {
  claim succeeds == is_open_to_answer(db, id, place.circle_id)
  claim if succeeds { is_shown_as(db, id, place.circle_id, result) }

  request = access.request_to_answer(db, place, id)
  Household { name, neighborhood, people, guest_room, .. } = db.household(id)
  Applicant { id, name, neighborhood, people, guest_room, note: request.note }
}

// A host whom a newcomer could follow, with the first turn that the newcomer would then get.
pub data HostToFollow {
  key id: Text,
  name: Text,
  first_turn: Turn,
  is_put_off: Bool,  // whether the turn after this host's next one is already promised
}

// These are the same for every request. They come in the order of their next turns.
export query hosts_to_follow(
  user: User,
  db: State,
  now: Now,
  circle_id: Text,
) -> List<HostToFollow> {
  claim if succeeds {
    db.circles.row(circle_id) is some(circle)
      and (every id: Text {
        result.any(it => it.id == id) == circle.rotation.order.has(id)
      })
      and result.all(it => shows_followers_turn(it, circle, db.clock(now)))
  }

  place = access.leaders_place_in(db, user, now, circle_id)
  prove every id: Text { place.circle.is_host(id) == db.circle(circle_id).is_host(id) }
  place.circle.rotation.hosts_by_next_turn().map(id => host_to_follow(db, place, id))
}

fn host_to_follow(db: State, place: access.Place, id: Text) -> HostToFollow {
  claim result.id == id
  claim if db.circles.row(place.circle_id) is some(saved)
      and place.circle == saved.as_of(place.clock) {
    shows_followers_turn(result, saved, place.clock)
  }

  turn = place.circle.followers_turn(id, place.clock)
  HostToFollow {
    id,
    name: db.household(id).name,
    first_turn: place.circle.turn(turn),
    is_put_off: place.circle.rotation.next_turn_of(id) != turn - 1,
  }
}

spec fn shows_followers_turn(shown: HostToFollow, circle: Circle, clock: LocalTime) -> Bool {
  brief.is_followers_turn(shown.first_turn.gatherings_before, circle, shown.id, clock)
    and brief.has_its_date(shown.first_turn, circle, clock)
}

spec fn is_open_to_answer(db: State, id: Text, circle_id: Text) -> Bool {
  db.requests.row((id, circle_id))?.status == :waiting and not brief.is_disabled(db, id)
}

spec fn is_shown_as(db: State, id: Text, circle_id: Text, shown: Applicant) -> Bool {
  db.requests.row((id, circle_id)) is some(Request { note, .. })
    and db.households.row(id) is some(Household { name, neighborhood, people, guest_room, .. })
    and shown == Applicant { id, name, neighborhood, people, guest_room, note }
}

// Whether they're still waiting, are as the leader saw them, and would fit.
spec fn may_be_welcomed(db: State, circle_id: Text, seen: Applicant) -> Bool {
  is_open_to_answer(db, seen.id, circle_id)
    and is_shown_as(db, seen.id, circle_id, seen)
    and db.circles.row(circle_id) is some(circle)
    and brief.would_fit(db, seen.id, circle)
}

// Whether they'd follow one of the circle's hosts, or go at the end and the turn shown still
// stands.
spec fn may_be_placed(
  circle: Circle,
  follows: Text?,
  shown_at: LocalTime?,
  clock: LocalTime,
) -> Bool {
  if follows is some(host) { return circle.rotation.order.has(host) }
  then = shown_at else return true
  not brief.coming_dates(circle, then).has(then.date)
    or brief.newcomers_turn(circle, then) - brief.coming_dates(circle, then).size
      == brief.newcomers_turn(circle, clock) - brief.coming_dates(circle, clock).size
}

spec fn is_placed(
  earlier: Circle,
  later: Circle,
  id: Text,
  follows: Text?,
  shown_at: LocalTime?,
  clock: LocalTime,
) -> Bool {
  brief.keeps_sequence(earlier, later, id, clock)
    and (if follows is some(host) {
      earlier.rotation.order.has(host) and brief.follows_host(later, id, host, clock)
    })
    and if shown_at is some(then) and brief.no_day_has_come(earlier, then, clock) {
      brief.gets_turn_shown(earlier, later, id, follows, then, clock)
    }
}

// `follows` is the id of the host that they come after. With none, they go at the end. `shown_at`
// is that of the application on the leader's screen.
export mutation welcome(
  user: User,
  edit db: State,
  now: Now,
  seen: Seen<Applicant>,
  follows: Text? = none,
  shown_at: LocalTime? = none,
) {
  claim if succeeds {
    any circle_id: Text {
      brief.leads(old db, user.id, circle_id)
        and brief.admits(old db, db, circle_id, seen.value.id, follows is none, (old db).clock(now))
    }
  }

  // They go where the leader chose, and get the turn that was shown. The others keep their
  // sequence.
  claim every circle_id: Text {
    if succeeds
        and valid.is_valid(old db)
        and brief.leads(old db, user.id, circle_id)
        and (old db).circles.row(circle_id) is some(earlier) {
      db.circles.row(circle_id) is some(later)
        and is_placed(earlier, later, seen.value.id, follows, shown_at, (old db).clock(now))
    }
  }

  // A server that welcomed nobody would keep every rule, so this says when it has to.
  claim every circle_id: Text {
    if brief.leads(old db, user.id, circle_id)
        and may_be_welcomed(old db, circle_id, seen.value)
        and (old db).circles.row(circle_id) is some(earlier) {
      succeeds == may_be_placed(earlier, follows, shown_at, (old db).clock(now))
    }
  }

  place = access.leaders_place(db, user, now)
  id = seen.value.id
  seen.check_unchanged(applicant(db, place, id))
  larger = with_newcomer(db.circle(place.circle_id), id, follows, shown_at, place.clock)
  proof circle.joining_fits_as_foreseen(db, db.circle(place.circle_id), larger, id)
  db.settle_request(id, place.circle_id, :welcomed)
  admit(edit db, place.circle_id, larger)
  prove brief.admits(old db, db, place.circle_id, id, follows is none, (old db).clock(now))
}

fn with_newcomer(
  saved: Circle,
  id: Text,
  follows: Text?,
  shown_at: LocalTime?,
  clock: LocalTime,
) -> Circle {
  claim succeeds == may_be_placed(saved, follows, shown_at, clock)
  claim if succeeds {
    result == Circle { ..saved.as_of(clock), members: result.members, rotation: result.rotation }
      and result.members == saved.members + [id]
      and (every host: Text { result.is_host(host) == (saved.is_host(host) or host == id) })
      and brief.keeps_next_three(saved, result, clock)
      and if follows is none { brief.hosts_after_everyone(saved, result, id, clock) }
  }

  claim if succeeds and saved.is_sound() and not saved.members.has(id) {
    result.is_sound() and is_placed(saved, result, id, follows, shown_at, clock)
  }

  if follows is some(host) {
    // This gives no name, since the id could be anyone's.
    if not saved.is_host(host) {
      fail calls.invalid("The household that you chose is no longer one of the hosts.")
    }

    larger = saved.as_of(clock).with_follower(id, host, clock)
    proof circle.following_keeps_turns(saved, larger, id, host, clock)
    proof circle.turn_shown_stands(saved, larger, id, follows, shown_at else clock, clock)
    return larger
  }

  if shown_at is some(then) and saved.has_end_moved(then, clock) {
    fail calls.invalid(
      "A gathering has begun since you saw this request, so their first turn has moved. Look again."
    )
  }

  larger = saved.as_of(clock).with_member(id, clock)
  proof circle.joining_keeps_turns(saved, larger, id, true, clock)
  proof circle.the_end_is_as_shown(saved, larger, id, clock)
  proof circle.turn_shown_stands(saved, larger, id, follows, shown_at else clock, clock)
  larger
}

// Saves a circle that has a new member, or fails if anyone wouldn't fit. There may have been room
// when they asked, and none now.
pub fn admit(edit db: State, circle_id: Str, larger: Circle) {
  claim succeeds == brief.everyone_fits(old db.households, larger.members, larger.rotation.order)

  db.circles.put(circle_id, larger)
  if not fit.is_roomy(db.homes(larger)) {
    names = circles.names_too_small(db, larger).join(", or of ")
    fail calls.invalid("Not everyone would fit in the home of {names}.")
  }
}

export mutation decline(user: User, edit db: State, now: Now, seen: Seen<Applicant>, reply: Note) {
  place = access.leaders_place(db, user, now)
  id = seen.value.id
  seen.check_unchanged(applicant(db, place, id))
  db.settle_request(id, place.circle_id, :declined(place.clock.date, reply))
  notices.add(edit db, id, place.circle_id, :declined(place.clock.date, reply))
}
