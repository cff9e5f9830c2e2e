// Changes to who is in a circle, who leads it, and the order in which they host.
import calls { Seen }
import server/backend { Now, User }
import ./access
import ./brief
import ./circle { Circle }
import ./fit
import ./listing
import ./notices
import ./rotation { Rotation }
import ./state { State }

// Both lists have the hosts' ids, starting with the next one.
export mutation reorder(
  user: User,
  edit db: State,
  now: Now,
  seen: Seen<List<Text>>,
  order: List<Text>,
) {
  // The order is saved as it was given, and gains or loses no host.
  claim if succeeds {
    any circle_id: Text {
      (old db).circles.row(circle_id) is some(earlier)
        and db.circles.row(circle_id)?.rotation == Rotation { order }
        and every id: Text { order.has(id) == earlier.is_host(id) }
    }
  }

  place = access.leaders_place(db, user, now)
  current = place.circle.rotation.hosts_by_next_turn()
  seen.check_unchanged(current, message: "The hosting order has changed since you saw it.")
  if order.is_empty() or order.sorted() != current.sorted() {
    fail calls.invalid("The order has to have each host once.")
  }

  prove is_permutation(order, place.circle.rotation.order)
  prove every id: Text { order.has(id) == place.circle.is_host(id) }
  db.circles.put(place.circle_id, place.circle.with_order(order))
}

export mutation excuse(user: User, edit db: State, now: Now, id: Text) {
  claim if succeeds {
    any circle_id: Text {
      brief.ends_turns(old db, db, circle_id, id, (old db).clock(now))
        and db.circles.row(circle_id)?.members == (old db).circles.row(circle_id)?.members
    }
  }

  place = access.leader_of(db, user, now, id)
  rotation = place.circle.rotation.without_host(id)
    else fail calls.invalid("A circle needs at least one host.")

  spec saved = db.circle(place.circle_id)
  excused = Circle { ..place.circle, rotation }
  prove excused.members == saved.members
  prove if saved.is_sound() { excused.is_sound() }
  db.circles.put(place.circle_id, excused)
}

// They go to the end of the order, as a newcomer would.
export mutation resume_hosting(user: User, edit db: State, now: Now, id: Text) {
  claim every circle_id: Text {
    if succeeds
        and brief.leads(old db, user.id, circle_id)
        and (old db).circles.row(circle_id) is some(earlier)
        and not earlier.rotation.order.has(id) {
      db.circles.row(circle_id) is some(later)
        and brief.everyone_fits(db.households, later.members, [id])
        and brief.keeps_next_three(earlier, later, (old db).clock(now))
        and brief.hosts_after_everyone(earlier, later, id, (old db).clock(now))
    }
  }

  place = access.leader_of(db, user, now, id)
  if place.circle.is_host(id) { return }
  if not fit.could_host(db, place.circle, id) {
    fail calls.invalid("Not everyone would fit in the home of {db.household(id).name}.")
  }

  resumed = place.circle.with_host(id, place.clock)
  proof circle.hosting_keeps_turns(db.circle(place.circle_id), resumed, id, place.clock)
  db.circles.put(place.circle_id, resumed)
}

export mutation hand_over(user: User, edit db: State, now: Now, id: Text) {
  place = access.leader_of(db, user, now, id)
  set_leader(edit db, place.circle_id, id)
}

pub fn set_leader(edit db: State, circle_id: Str, id: Text) {
  // The new leader has an account, and nothing else about the circle changes.
  claim if succeeds {
    db.households.row(id) is some(household)
      and household.account_id is not none
      and (old db).circles.row(circle_id) is some(earlier)
      and db.circles.row(circle_id) == Circle { ..earlier, leader_id: id }
  }

  circle = db.circle(circle_id)
  if not circle.members.has(id) or db.household(id).account_id is none {
    fail calls.invalid("A leader has to be a member who has an account.")
  }

  if db.is_disabled(id) { fail calls.invalid("That household's account is disabled.") }
  db.circles.put(circle_id, Circle { ..circle, leader_id: id })
}

export mutation remove(user: User, edit db: State, now: Now, id: Text) {
  claim if succeeds {
    any circle_id: Text {
      brief.ends_turns(old db, db, circle_id, id, (old db).clock(now))
        and brief.takes_out(old db, db, circle_id, id)
    }
  }

  take_out(edit db, access.leader_of(db, user, now, id), id)
}

export mutation leave(user: User, edit db: State, now: Now, circle_id: Text) {
  claim every id: Text {
    if succeeds and brief.owns(old db, user.id, id) {
      brief.ends_turns(old db, db, circle_id, id, (old db).clock(now))
        and brief.takes_out(old db, db, circle_id, id)
    }
  }

  place = access.place_in(db, user, now, circle_id)
  prove every id: Text {
    if brief.owns(db, user.id, id) { id == place.household_id }
  }

  take_out(edit db, place, place.household_id)
}

fn take_out(edit db: State, place: access.Place, id: Str) {
  if id == place.circle.leader_id {
    fail calls.invalid("Hand the circle over to another member before you leave it.")
  }

  db.circles.put(place.circle_id, place.circle.without_member(id))
  listing.forget_if_listed(edit db, id)
}

export mutation close(user: User, edit db: State, now: Now, circle_id: Text) {
  disband(edit db, access.leaders_place_in(db, user, now, circle_id).circle_id)
}

spec fn is_listed_in(db: State, circle_id: Text, id: Text) -> Bool {
  db.circles.row(circle_id) is some(circle)
    and circle.members.has(id)
    and db.households.row(id) is some(household)
    and household.account_id is none
}

pub fn disband(edit db: State, circle_id: Str) {
  claim identical(db, State {
    ..old db,
    circles: db.circles,
    requests: db.requests,
    notices: db.notices,
    households: db.households,
    contacts: db.contacts,
  })

  claim every id: Text {
    db.circles.row(id) == if id == circle_id { none } else { (old db).circles.row(id) }
  }

  claim every key: (Text, Text) {
    db.requests.row(key) == if key.1 == circle_id { none } else { (old db).requests.row(key) }
  }

  claim every key: (Text, Text) {
    if key.1 == circle_id and (old db).requests.row(key)?.status == :waiting {
      db.notices.row(key)?.ending == :closed
    } else {
      db.notices.row(key) == (old db).notices.row(key)
    }
  }

  claim every id: Text {
    if is_listed_in(old db, circle_id, id) {
      db.households.row(id) is none and db.contacts.row(id) is none
    } else {
      db.households.row(id) == (old db).households.row(id)
        and db.contacts.row(id) == (old db).contacts.row(id)
    }
  }

  notices.tell_of_closing(edit db, circle_id)
  members = db.circle(circle_id).members
  db.circles.remove(circle_id)
  for done, id in members {
    invariant every other: Text {
      if members[..done].has(other) and is_listed_in(old db, circle_id, other) {
        db.households.row(other) is none and db.contacts.row(other) is none
      } else {
        db.households.row(other) == (old db).households.row(other)
          and db.contacts.row(other) == (old db).contacts.row(other)
      }
    }

    listing.forget_if_listed(edit db, id)
  }

  db.remove_requests_to(circle_id)
}
