// A newcomer's side of a request to join.
import calls
import time { Date }
import server/backend { Now, User }
import ./access
import ./brief
import ./matching { Obstacle, Suggestion }
import ./notices
import ./request { Note, Request }
import ./state { State }

// `obstacle` says why there's no longer room, if the circle or the household has changed since.
pub data Waiting { circle: Suggestion, asked_on: Date, obstacle: Obstacle?, can_answer: Bool }

export query waiting(user: User, db: State, now: Now) -> Waiting? {
  (id, household) = try access.own_household(db, user)
  ((_, circle_id), request) = try db.waiting_request(id)
  clock = db.clock(now)
  circle = db.circle(circle_id).as_of(clock)
  Waiting {
    circle: matching.suggestion(db, household, circle_id, circle, clock),
    asked_on: request.asked_on,
    obstacle: matching.lack_of_room(db, id, circle),
    can_answer: not db.is_disabled(circle.leader_id),
  }
}

export mutation ask(user: User, edit db: State, now: Now, circle_id: Text, note: Note) {
  // A request can't get around the suggestions.
  claim every id: Text {
    if succeeds and brief.owns(old db, user.id, id) {
      brief.may_ask(old db, id, circle_id, (old db).today(now))
    }
  }

  (id, _) = access.required_household(db, user)
  check_is_unattached(db, id)
  if not db.circles.has(circle_id) { fail calls.not_found("That circle no longer meets.") }
  today = db.today(now)
  if matching.obstacle(db, id, circle_id, today) is some(found) {
    fail calls.invalid(explain(found))
  }

  db.requests.put((id, circle_id), Request { asked_on: today, note })
  notices.clear(edit db, id, today)
}

pub fn check_is_unattached(db: State, household_id: Str) {
  claim if succeeds {
    brief.has_no_circle(db, household_id) and every circle_id: Text {
      db.requests.row((household_id, circle_id))?.status != :waiting
    }
  }

  if db.circle_of(household_id) is not none { fail calls.invalid("You're already in a circle.") }
  if db.waiting_request(household_id) is not none {
    fail calls.invalid("You're already waiting for an answer. Withdraw that request first.")
  }
}

table explain(obstacle: Obstacle) -> Text {
  :closed                => "That circle isn't taking requests just now."
  :cannot_answer         => "That circle can't answer just now."
  :circle_is_full        => "That circle no longer has room for your household."
  :own_home_too_small(_) => "That circle has more people than your home can hold."
  :declined(_)           => "You can ask that circle again {matching.days_before_asking_again} days after its answer."
}

export mutation withdraw(user: User, edit db: State, circle_id: Text) {
  (id, _) = access.required_household(db, user)
  if not db.is_waiting(id, circle_id) {
    fail calls.invalid("That request has already been answered or withdrawn.")
  }

  db.settle_request(id, circle_id, :withdrawn)
}
