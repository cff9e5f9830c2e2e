// The brief's rules, in terms of the saved rows. Only claims call these, and they call none of the
// code that they judge, so one slip can't change both.
import time { Date }
import ./circle { Circle }
import ./state { State }

pub spec fn owns(db: State, account_id: Str, household_id: Str) -> Bool {
  db.households.row(household_id) is some(household) and household.account_id == account_id
}

pub spec fn has_no_circle(db: State, household_id: Text) -> Bool {
  every id: Text {
    if db.circles.row(id) is some(circle) { not circle.members.has(household_id) }
  }
}

// ## Fit

spec fn people_in(db: State, ids: [Text]) -> Int {
  ids.sum(id => db.households.row(id)?.people else 0)
}

// Whether each member who hosts has room for the people of all the others.
pub spec fn everyone_fits(db: State, members: [Text], hosts: [Text]) -> Bool {
  every id in members {
    db.households.row(id) is some(household)
      and if hosts.has(id) {
        people_in(db, members) - household.people <= household.guest_room
      }
  }
}

// Whether everyone would fit in every hosting home, if this household joined as a host.
pub spec fn would_fit(db: State, household_id: Text, circle: Circle) -> Bool {
  everyone_fits(db, circle.members + [household_id], circle.rotation.order + [household_id])
}

// ## Suggestions

pub spec fn may_ask(db: State, household_id: Text, circle_id: Text, today: Date) -> Bool {
  db.circles.row(circle_id) is some(circle)
    and circle.profile.is_open
    and would_fit(db, household_id, circle)
    and if db.requests.row((household_id, circle_id))?.status is some(:declined(day, _)) {
      time.days_between(day, today) >= 30
    }
}
