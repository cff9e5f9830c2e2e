// Proves that an address or a phone number makes no difference to what an outsider is sent. Nothing
// calls this code.
import calls { Edit }
import server/backend { Now, Staff, User }
import server/members { Members }
import server/private_rows { Private }
import ./access
import ./answering
import ./applicants
import ./asking
import ./brief
import ./circles
import ./household { Contact }
import ./households { Details }
import ./listing
import ./matching
import ./notices
import ./parish
import ./state { State }

// Every query that a user can make of the parish's rows. Add a case for each new one.
pub type Query =
  | household
  | circle
  | leadership
  | matches
  | neighborhoods
  | waiting
  | notices
  | applications
  | hosts_to_follow(circle_id: Text)

pub fn no_query_tells_an_outsider(
  db: State,
  accounts: Members,
  user: User,
  now: Now,
  query: Query,
  id: Text,
  other: Contact,
) -> ProofOnly<Bool> fails nothing {
  claim if not brief.may_see_address(db, user.id, id) { result }

  moved = with_contact(db, id, other)
  prove if not brief.may_see_address(db, user.id, id) {
    every member: Text {
      access.contact(db, user, member) == access.contact(moved, user, member)
    }
  }

  match query {
    :household => agree(db, moved, it => households.mine(user, it))
    :circle => agree(db, moved, it => circles.mine(user, it, now))
    :leadership => agree(db, moved, it => circles.leadership(user, it, now))
    :matches => agree(db, moved, it => matching.matches(user, it, now))
    :neighborhoods => agree(db, moved, it => matching.neighborhoods(user, it))
    :waiting => agree(db, moved, it => asking.waiting(user, it, now))
    :notices => agree(db, moved, it => notices.mine(user, it))
    :applications => agree(db, moved, it => applicants.list_for_leader(user, it, accounts, now))
    :hosts_to_follow(circle_id) => {
      agree(db, moved, it => answering.hosts_to_follow(user, it, now, circle_id))
    }
  }
}

// This holds even if the clerk is in that household's circle.
pub fn the_office_is_told_nothing(
  db: State,
  staff: Staff,
  now: Now,
  id: Text,
  other: Contact,
) -> ProofOnly<Bool> fails nothing {
  claim result

  agree(db, with_contact(db, id, other), it => parish.overview(staff, it, now))
}

// These two writes compare what the caller sent with a saved address, so they could confirm a
// guess.
pub type Update = own | listed(id: Text)

pub fn no_update_tells_an_outsider(
  db: State,
  user: User,
  now: Now,
  update: Update,
  change: Edit<Details>,
  id: Text,
  other: Contact,
) -> ProofOnly<Bool> fails nothing {
  claim if not brief.may_see_address(db, user.id, id) { result }

  agree(db, with_contact(db, id, other), it => reply_to_update(copy it, user, now, update, change))
}

fn reply_to_update(
  take db: State,
  user: User,
  now: Now,
  update: Update,
  change: Edit<Details>,
) -> Details {
  match update {
    // allow(lost-edit): only the reply is compared
    :own => households.update(user, edit db, change)
    :listed(id) => listing.update(user, edit db, now, id, change)
  }
}

fn with_contact(db: State, id: Text, contact: Contact) -> State {
  var moved = copy db
  moved.contacts.put(id, Private(id, contact))
  moved
}

// Whether the call ends in just the same way on both, with a reply or with a refusal.
fn agree<T, E>(first: State, second: State, call: fn(State) -> T fails E) -> ProofOnly<Bool> {
  (a, b) = (outcome(() => call(first)), outcome(() => call(second)))
  proof_only(identical(a, b))
}

type Outcome<T, E> = replied(T) | refused(E)

fn outcome<T, E>(call: fn() -> T fails E) -> Outcome<T, E> {
  :replied(call() catch failure { return :refused(failure) })
}
