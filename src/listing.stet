// Households that have no account, which their circle's leader keeps for them.
import calls { Edit }
import server/backend { Now, Tx, User }
import ./access
import ./admission
import ./brief
import ./circle
import ./households { Details }
import ./state { State }

// This is an admission like any other, so everyone has to fit.
export mutation add(
  user: User,
  edit db: State,
  edit tx: Tx,
  circle_id: Text,
  is_host: Bool,
  details: Details,
) {
  claim if succeeds {
    brief.leads(old db, user.id, circle_id) and any id: Text {
      brief.admits(old db, db, circle_id, id, is_host, (old db).clock(old tx.now))
    }
  }

  place = access.leaders_place_in(db, user, tx.now, circle_id)
  id = tx.new_id()
  if db.households.has(id) { panic("a new id is never in use") }
  households.save(edit db, id, none, details)
  larger = place.circle.with_member(id, place.clock, is_host: is_host)
  spec (saved, clock) = (db.circle(circle_id), (old db).clock(old tx.now))
  proof circle.joining_keeps_turns(saved, larger, id, is_host, clock)
  admission.admit(edit db, circle_id, larger)
  prove brief.admits(old db, db, circle_id, id, is_host, (old db).clock(old tx.now))
}

export mutation update(
  user: User,
  edit db: State,
  now: Now,
  id: Text,
  change: Edit<Details>,
) -> Details {
  _ = access.leader_of(db, user, now, id)
  if db.household(id).account_id is not none {
    fail calls.forbidden("That household has an account, so only they can change it.")
  }

  details = change.over(households.details_of(db, user, id))
  households.save(edit db, id, none, details)
  details
}

// Call this when a household leaves its circle. If it has no account, nobody could reach it again.
pub fn forget_if_listed(edit db: State, id: Str) {
  if db.household(id).account_id is not none { return }
  db.households.remove(id)
  db.contacts.remove(id)
}
