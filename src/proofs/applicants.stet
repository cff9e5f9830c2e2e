// What the claims say of all that a leader is shown. Only claims call these.
part of applicants

import ../circle { Circle }
import ../request { Request }

spec fn has_own_email(db: State, accounts: Members, shown: Application) -> Bool {
  db.households.row(shown.applicant.id)?.account_id is some(id)
    and accounts.get(id)?.name == shown.email
}

pub spec fn shows_followers_turn(shown: HostToFollow, circle: Circle, clock: LocalTime) -> Bool {
  brief.is_followers_turn(shown.first_turn.gatherings_before, circle, shown.id, clock)
    and brief.has_its_date(shown.first_turn, circle, clock)
}

spec fn is_shown_as(db: State, id: Text, circle_id: Text, shown: Applicant) -> Bool {
  db.requests.row((id, circle_id)) is some(Request { note, .. })
    and db.households.row(id) is some(Household { name, neighborhood, people, guest_room, .. })
    and shown == Applicant { id, name, neighborhood, people, guest_room, note }
}

// Whether they're still waiting, are as the leader saw them, and would fit.
pub spec fn may_be_welcomed(db: State, circle_id: Text, seen: Applicant) -> Bool {
  brief.is_open_to_answer(db, seen.id, circle_id)
    and is_shown_as(db, seen.id, circle_id, seen)
    and db.circles.row(circle_id) is some(circle)
    and brief.would_fit(db, seen.id, circle)
}
