// How the saved rows agree with one another. Every route is proved to keep `is_valid`, and
// `has_valid_rows` tests it of the rows that a server starts with.
import ./brief
import ./state { State }

pub spec fn is_valid(db: State) -> Bool {
  circles_are_sound(db) and circles_are_apart(db) and waiting_is_sound(db) and waits_for_one(db)
}

pub proof fn new_state_is_valid() { claim is_valid(State {}) }

pub spec fn circles_are_sound(db: State) -> Bool {
  every id: Text {
    if db.circles.row(id) is some(circle) {
      circle.is_sound() and every member in circle.members { db.households.row(member) is not none }
    }
  }
}

// A household is in at most one circle.
pub spec fn circles_are_apart(db: State) -> Bool {
  every a: Text {
    every b: Text {
      if a != b and db.circles.row(a) is some(first) and db.circles.row(b) is some(second) {
        every member in first.members { not second.members.has(member) }
      }
    }
  }
}

spec fn is_waiting(db: State, key: (Text, Text)) -> Bool {
  db.requests.row(key)?.status == :waiting
}

// If a member's request were still waiting, their leader could add them again after they'd left.
pub spec fn waiting_is_sound(db: State) -> Bool {
  every key: (Text, Text) {
    if is_waiting(db, key) {
      db.households.row(key.0) is some(household)
        and household.account_id is not none
        and db.circles.row(key.1) is not none
        and brief.has_no_circle(db, key.0)
    }
  }
}

pub spec fn waits_for_one(db: State) -> Bool {
  every a: (Text, Text) {
    every b: (Text, Text) {
      if is_waiting(db, a) and is_waiting(db, b) and a.0 == b.0 { a.1 == b.1 }
    }
  }
}

pub fn has_valid_rows(db: State) -> Bool {
  claim if result { is_valid(db) }

  db.circles.all().keys().all(id => is_valid_circle(db, id))
    and db.requests.all()
      .keys()
      .all(key => not db.is_waiting(key.0, key.1) or is_valid_wait(db, key))
}

fn is_valid_circle(db: State, circle_id: Text) -> Bool {
  circle = db.circle(circle_id)
  circle.is_well_formed()
    and circle.members.all(id => db.households.has(id) and db.circle_of(id)?.0 == circle_id)
}

fn is_valid_wait(db: State, key: (Text, Text)) -> Bool {
  (household_id, circle_id) = key
  db.households.get(household_id) is some(household)
    and household.account_id is not none
    and db.circles.has(circle_id)
    and db.circle_of(household_id) is none
    and db.waiting_request(household_id)?.0 == key
}
