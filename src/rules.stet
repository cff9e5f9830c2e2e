// The rules that every change has to follow, whichever mutation, job or sign-up made it. If one is
// broken, nothing is saved.
import time { Date }
import zone { LocalTime }
import server/saved_state { Tx }
import ./roles { Role }
import ./state { State }
import ./brief
import ./circle { Circle }
import ./request { Request }

// ## Admissions

pub fn admissions_fit(before: State, after: State) -> Bool {
  after.circles.all_changes(before.circles, (_, old_circle, new_circle) => {
    (some(earlier), some(later)) = (old_circle, new_circle) else return true
    not has_new_member(earlier, later) or holds_everyone(after, later)
  })
}

// This reads the rows itself, so that a slip in `State.homes` or in fit.stet can't fool it too.
fn holds_everyone(db: State, circle: Circle) -> Bool {
  claim result == brief.everyone_fits(db.households, circle.members, circle.rotation.order)

  people = circle.members.sum(id => db.households.get(id)?.people else 0)
  circle.members.all(id => {
    household = db.households.get(id) else return false
    not circle.rotation.order.has(id) or people - household.people <= household.guest_room
  })
}

pub fn admissions_keep_next_hosts(before: State, after: State, clock: LocalTime) -> Bool {
  after.circles.all_changes(before.circles, (_, old_circle, new_circle) => {
    (some(earlier), some(later)) = (old_circle, new_circle) else return true
    not has_new_member(earlier, later) or has_same_next_hosts(earlier, later, clock)
  })
}

fn has_same_next_hosts(earlier: Circle, later: Circle, clock: LocalTime) -> Bool {
  claim result == brief.keeps_next_three(earlier, later, clock)

  (planned, saved) = (earlier.as_of(clock), later.as_of(clock))
  saved.dates == planned.dates
    and [0, 1, 2].all(turn => saved.rotation.host(turn) == planned.rotation.host(turn))
    and (not planned.dates.has(clock.date) or saved.rotation.host(3) == planned.rotation.host(3))
}

// Otherwise a leader could read anyone's address, by adding them. A household that's new in this
// change is one that the leader has just typed in.
pub fn admissions_were_asked_for(before: State, after: State) -> Bool {
  after.circles.all_changes(before.circles, (circle_id, old_circle, new_circle) => {
    (some(earlier), some(later)) = (old_circle, new_circle) else return true
    later.members.all(id => {
      earlier.members.has(id) or before.is_waiting(id, circle_id) or not before.households.has(id)
    })
  })
}

fn has_new_member(earlier: Circle, later: Circle) -> Bool {
  later.members.any(id => not earlier.members.has(id))
}

// ## Gatherings

pub fn held_gatherings_keep_their_hosts(before: State, after: State, clock: LocalTime) -> Bool {
  after.circles.all_changes(before.circles, (_, old_circle, new_circle) => {
    (some(earlier), some(later)) = (old_circle, new_circle) else return true
    if later == Circle { ..earlier, leader_id: later.leader_id } { return true }
    keeps_what_has_begun(earlier.as_of(clock), later, clock)
  })
}

// A saved date that has begun uses up a turn, which has to be that of the host who was due.
fn keeps_what_has_begun(planned: Circle, later: Circle, clock: LocalTime) -> Bool {
  claim if later.held == planned.held and brief.has_none_begun(later, clock) { result }

  later.held == planned.held and later.dates.all(date => {
    (clock.date, clock.time) < (date, later.profile.starts_at)
      or host_on(later, date) == host_on(planned, date)
  })
}

fn host_on(circle: Circle, date: Date) -> Text? {
  circle.rotation.host(try circle.dates.find(date))
}

// A date that goes is mailed as off, so one only goes if the leader changes nothing but the dates.
pub fn dates_go_only_by_canceling(before: State, after: State, tx: Tx, clock: LocalTime) -> Bool {
  after.circles.all_changes(before.circles, (_, old_circle, new_circle) => {
    (some(earlier), some(later)) = (old_circle, new_circle) else return true
    planned = earlier.as_of(clock)
    planned.dates.all(date => later.dates.has(date))
      or (leads(before, tx.user_id, earlier) and later == Circle { ..planned, dates: later.dates })
  })
}

// ## Disabled accounts

pub fn the_disabled_gain_no_place(before: State, after: State) -> Bool {
  after.circles.all_changes(before.circles, (_, old_circle, new_circle) => {
    (some(earlier), some(later)) = (old_circle, new_circle) else return true
    later.members.all(id => earlier.members.has(id) or not after.is_disabled(id))
      and (later.leader_id == earlier.leader_id or not after.is_disabled(later.leader_id))
  })
}

pub fn requests_rest_while_disabled(before: State, after: State) -> Bool {
  after.requests.all_changes(before.requests, (key, _, request) => match request?.status {
    some(:waiting) => after.circles.get(key.1) is some(it) and not after.is_disabled(it.leader_id)
    some(:welcomed | :declined(_, _)) => not after.is_disabled(key.0)
    some(:withdrawn) | none => true
  })
}

// ## Who may change what

pub fn names_are_their_owners(before: State, after: State, tx: Tx) -> Bool {
  tx.role >= Role.staff.rank()
    or after.names.all_changes(before.names, (account_id, _, _) => account_id == tx.user_id)
}

pub fn reminders_are_switched_by_their_owners(before: State, after: State, tx: Tx) -> Bool {
  after.reminders_off.all_changes(before.reminders_off, (id, _, _) => id == tx.user_id)
}

pub fn disabled_list_matches_accounts(before: State, after: State, tx: Tx) -> Bool {
  after.disabled.all_changes(before.disabled, (account_id, _, row) => {
    (row is not none) == (tx.members.get(account_id)?.disabled == true)
  })
}

pub fn households_are_their_keepers(before: State, after: State, tx: Tx) -> Bool {
  after.households.all_changes(before.households, (id, _, _) => may_keep(before, after, tx, id))
    and after.contacts.all_changes(before.contacts, (id, _, _) => may_keep(before, after, tx, id))
}

fn may_keep(before: State, after: State, tx: Tx, id: Str) -> Bool {
  // When the office closes a circle, the households that its leader listed are deleted.
  was_listed = before.households.get(id) is some(household) and household.account_id is none
  if was_listed and not after.households.has(id) and tx.role >= Role.staff.rank() { return true }
  is_keeper(before, tx.user_id, id) and is_keeper(after, tx.user_id, id)
}

fn is_keeper(db: State, account_id: Str, household_id: Str) -> Bool {
  household = db.households.get(household_id) else return true
  if household.account_id is some(owner) { return owner == account_id }
  db.circle_of(household_id) is some((_, circle)) and leads(db, account_id, circle)
}

pub fn circles_are_started_by_leaders(before: State, after: State, tx: Tx) -> Bool {
  after.circles.all_changes(before.circles, (_, old_circle, new_circle) => {
    (none, some(circle)) = (old_circle, new_circle) else return true
    tx.role >= Role.leader.rank()
      and leads(after, tx.user_id, circle)
      and circle.members == [circle.leader_id]
  })
}

pub fn circles_are_run_by_leaders(before: State, after: State, tx: Tx) -> Bool {
  after.circles.all_changes(before.circles, (_, old_circle, new_circle) => {
    earlier = old_circle else return true
    leads(before, tx.user_id, earlier)
      or is_leaving(before, tx, earlier, new_circle)
      or is_office_work(tx, earlier, new_circle)
  })
}

// The office may close a circle, or name its leader.
fn is_office_work(tx: Tx, earlier: Circle, later: Circle?) -> Bool {
  if tx.role < Role.staff.rank() { return false }
  changed = later else return true
  changed == Circle { ..earlier, leader_id: changed.leader_id }
}

fn is_leaving(db: State, tx: Tx, earlier: Circle, later: Circle?) -> Bool {
  (own_id, _) = db.households.find(it => it.account, tx.user_id) else return false
  later == earlier.as_of(db.clock(tx.now)).without_member(own_id)
}

fn leads(db: State, account_id: Str, circle: Circle) -> Bool {
  is_account_of(db, account_id, circle.leader_id)
}

fn is_account_of(db: State, account_id: Str, household_id: Str) -> Bool {
  db.households.get(household_id) is some(household) and household.account_id == account_id
}

// ## Requests

pub fn requests_are_their_askers(before: State, after: State, tx: Tx) -> Bool {
  after.requests.all_changes(before.requests, (key, _, request) => {
    if request?.status is not some(:waiting | :withdrawn) { return true }
    is_account_of(before, tx.user_id, key.0)
  })
}

pub fn requests_are_answered_by_leaders(before: State, after: State, tx: Tx) -> Bool {
  after.requests.all_changes(before.requests, (key, _, request) => {
    if request?.status is not some(:welcomed | :declined(_, _)) { return true }
    before.circles.get(key.1) is some(circle) and leads(before, tx.user_id, circle)
  })
}

pub fn requests_are_settled_once(before: State, after: State) -> Bool {
  after.requests.all_changes(before.requests, (_, old_request, new_request) => {
    later = new_request else return true
    later.status is :waiting or old_request == Request { ..later, status: :waiting }
  })
}

pub fn requests_last_as_long_as_their_circles(before: State, after: State) -> Bool {
  after.requests.all_changes(before.requests, (key, _, request) => {
    request is not none or not after.circles.has(key.1)
  })
}

// A decline has to have today's date, or a leader could make it last for more or fewer days.
pub fn declines_stand(before: State, after: State, today: Date) -> Bool {
  after.requests.all_changes(before.requests, (_, old_request, new_request) => {
    later = new_request else return true
    if later.status is :declined(day, _) { return day == today }
    if old_request?.status is some(:declined(day, _)) {
      time.days_between(day, today) >= 30
    } else {
      true
    }
  })
}

// ## Notices

pub fn endings_are_told(before: State, after: State) -> Bool {
  after.requests.all_changes(before.requests, (key, old_request, new_request) => {
    if old_request?.status != :waiting { return true }
    match new_request?.status {
      some(:declined(day, reply)) => after.notices.get(key)?.ending == :declined(day, reply)
      none => after.notices.get(key)?.ending == :closed
      some(:waiting | :withdrawn | :welcomed) => true
    }
  })
}

// A notice may also give way to that of a later request to the same circle.
pub fn notices_stay_until_the_next_request(before: State, after: State, today: Date) -> Bool {
  after.notices.all_changes(before.notices, (key, old_notice, new_notice) => {
    earlier = old_notice else return true
    if new_notice is not none { return before.is_waiting(key.0, key.1) }
    if earlier.ending is :declined(day, _) and time.days_between(day, today) < 30 { return false }
    before.waiting_request(key.0) is none and after.waiting_request(key.0) is not none
  })
}
