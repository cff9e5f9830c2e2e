// The routes that start a circle, change its details, and show it to its members.
import calls { Edit }
import server/backend { Now, Tx, User }
import ../share/refusals
import ./access
import ./asking
import ./brief
import ./circle { Circle, Profile }
import ./member_view { MyCircle }
import ./rotation { Rotation }
import ./state { State }

export query mine(user: User, db: State, now: Now) -> MyCircle? {
  claim if succeeds and result is some(shown) {
    any circle_id: Text {
      db.circles.row(circle_id) is some(saved)
        and saved.members.any(id => brief.owns(db, user.id, id))
        and member_view.is_schedule_of(shown.gatherings, saved, db.clock(now))
    }
  }

  place = try access.place(db, user, now)
  contacts = place.circle.members.map(id => access.contact(db, user, id))
  member_view.describe(db, place, contacts)
}

export mutation start(user: User, edit db: State, edit tx: Tx, profile: Profile) {
  if not access.may_start_circle(user) {
    fail calls.forbidden("To start a circle, ask the parish office to make you a leader.")
  }

  (id, _) = access.required_household(db, user)
  asking.check_is_unattached(db, id)
  rotation = Rotation { order: [id] }
  db.circles.insert(tx.new_id(), Circle { profile, leader_id: id, members: [id], rotation })
}

// `may_begin` says that the leader has agreed to a starting time that begins today's gathering. The
// server decides whether to ask, since a page may be behind.
export mutation update(
  user: User,
  edit db: State,
  now: Now,
  change: Edit<Profile>,
  may_begin: Bool = false,
) -> Profile {
  claim every circle_id: Text {
    if succeeds and brief.leads(old db, user.id, circle_id) {
      brief.keeps_hosts(old db, db, circle_id, (old db).clock(now))
    }
  }

  // A gathering that has begun can't be brought back, so a slip mustn't begin one.
  claim every circle_id: Text {
    if succeeds and not may_begin and brief.leads(old db, user.id, circle_id) {
      brief.keeps_dates(old db, db, circle_id, (old db).clock(now))
    }
  }

  place = access.leaders_place(db, user, now)
  profile = change.over(place.circle.profile)
  changed = Circle { ..place.circle, profile }
  if not may_begin and changed.dates.any(date => changed.stage_of(date, place.clock) is :over) {
    fail calls.invalid("That time has already come, so it would begin today's gathering.")
      .with_code(refusals.would_begin_gathering)
  }

  db.circles.put(place.circle_id, changed)
  profile
}

// This says which of a leader's links the page should offer.
pub type Leadership = follows | may_start | leads(waiting: Int)

export query leadership(user: User, db: State, now: Now) -> Leadership {
  if access.place(db, user, now) is some(place) {
    return if place.is_leader() { :leads(db.waiting_for(place.circle_id).size) } else { :follows }
  }

  has_household = access.own_household(db, user) is not none
  if has_household and access.may_start_circle(user) { :may_start } else { :follows }
}
