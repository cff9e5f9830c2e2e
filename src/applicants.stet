// What a leader is shown of the households that are waiting, and of the places that they could
// take.
part proofs/applicants

import time { Date }
import zone { LocalTime }
import server/backend { Now, User }
import server/members { Members }
import ./access
import ./brief
import ./circle { Turn }
import ./fit
import ./household { Household }
import ./state { State }

// What a leader decides on. If any of it changes before they answer, they're asked to look again.
pub data Applicant {
  key id: Text,
  name: Text,
  neighborhood: Text,
  people: Int,
  guest_room: Int,
  note: Text,
}

// A request as the leader sees it: who is asking, and the outlook if they were welcomed.
pub data Application {
  applicant: Applicant,
  email: Text,  // their account's, which is all that the app has checked of who they are
  asked_on: Date,
  first_turn: Turn,  // at the end of the order
  shown_at: LocalTime,
  people_after: Int,
  too_small: List<Text>,  // the hosting homes that couldn't then hold everyone, by name
}

// The oldest come first. Only the day is saved, so one day's are in the order that the households
// were first described.
pub fn list_for_leader(user: User, db: State, accounts: Members, now: Now) -> List<Application> {
  claim every circle_id: Text {
    if succeeds
        and brief.leads(db, user.id, circle_id)
        and db.circles.row(circle_id) is some(circle) {
      result.all(
        it => it.shown_at == db.clock(now)
          and brief.is_newcomers_turn(it.first_turn, circle, it.shown_at)
      )
    }
  }

  // Each has the email address of the account that asked, and is waiting for this user's answer.
  claim if succeeds {
    any circle_id: Text {
      brief.leads(db, user.id, circle_id) and result.all(it => {
        brief.is_open_to_answer(db, it.applicant.id, circle_id) and has_own_email(db, accounts, it)
      })
    }
  }

  place = access.leaders_place(db, user, now)
  waiting = db.waiting_for(place.circle_id).map(id => with_outlook(db, accounts, place, id))
  prove every it in waiting {
    it.shown_at == place.clock
      and brief.is_newcomers_turn(it.first_turn, db.circle(place.circle_id), place.clock)
  }

  waiting.sorted_by(it => it.asked_on)
}

fn with_outlook(db: State, accounts: Members, place: access.Place, id: Str) -> Application {
  claim if succeeds {
    brief.is_open_to_answer(db, result.applicant.id, place.circle_id)
      and has_own_email(db, accounts, result)
  }

  claim if succeeds
      and db.circles.row(place.circle_id) is some(saved)
      and place.circle == saved.as_of(place.clock) {
    result.shown_at == place.clock
      and brief.is_newcomers_turn(result.first_turn, saved, place.clock)
  }

  request = access.request_to_answer(db, place, id)
  account_id = db.household(id).account_id else panic("only an account can ask")
  larger = place.circle.with_member(id, place.clock)
  Application {
    applicant: facts_of(db, place, id),
    email: accounts.get(account_id)?.name else panic("a household's account exists"),
    asked_on: request.asked_on,
    first_turn: place.circle.turn(place.circle.newcomers_turn(place.clock)),
    shown_at: place.clock,
    people_after: fit.headcount(db.homes(larger)),
    too_small: fit.names_too_small(db, larger),
  }
}

// Fails unless they're waiting for this leader's answer.
pub fn facts_of(db: State, place: access.Place, id: Str) -> Applicant {
  claim succeeds == brief.is_open_to_answer(db, id, place.circle_id)
  claim if succeeds { is_shown_as(db, id, place.circle_id, result) }

  request = access.request_to_answer(db, place, id)
  Household { name, neighborhood, people, guest_room, .. } = db.household(id)
  Applicant { id, name, neighborhood, people, guest_room, note: request.note }
}

// A host whom a newcomer could follow, with the first turn that the newcomer would then get.
pub data HostToFollow {
  key id: Text,
  name: Text,
  first_turn: Turn,
  is_put_off: Bool,  // whether the turn after this host's next one is already promised
}

pub fn host_to_follow(db: State, place: access.Place, id: Text) -> HostToFollow {
  claim result.id == id
  claim if db.circles.row(place.circle_id) is some(saved)
      and place.circle == saved.as_of(place.clock) {
    shows_followers_turn(result, saved, place.clock)
  }

  turn = place.circle.followers_turn(id, place.clock)
  HostToFollow {
    id,
    name: db.household(id).name,
    first_turn: place.circle.turn(turn),
    is_put_off: place.circle.rotation.next_turn_of(id) != turn - 1,
  }
}
