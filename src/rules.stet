// The rules that every change has to follow, whichever mutation, job or sign-up made it. If one is
// broken, nothing is saved. `State.rules` calls each `on_…` here, and state.tests breaks the rules
// on purpose.
//
// `keeps_rule` checks a rule at each save. The `proved require kept_…` after it never runs, but has
// `stet prove` show that no route or job can break that rule. `guard_rule` only checks.
import time { Date }
import zone { LocalTime }
import server/saved_state { Tx }
import ./roles { Role }
import ./state { State }
import ./brief
import ./circle { Circle }
import ./request { Request }
import ./valid

// ## Admissions

pub fn on_admissions(before: State, after: State, edit tx: Tx, clock: LocalTime) {
  everyone_fits = admissions_fit(before, after)
  kept_everyone_fits = tx.keeps_rule("nobody is admitted unless everyone fits", everyone_fits)
  proved require kept_everyone_fits

  same_hosts = admissions_keep_next_hosts(before, after, clock)
  kept_same_hosts = tx.keeps_rule("an admission doesn't change the next three hosts", same_hosts)
  proved require kept_same_hosts

  was_asked = admissions_were_asked_for(before, after)
  kept_was_asked = tx.keeps_rule("a household is only admitted if it asked", was_asked)
  proved require kept_was_asked
}

fn admissions_fit(before: State, after: State) -> Bool {
  after.circles.all_changes(before.circles, (_, old_circle, new_circle) => {
    (some(earlier), some(later)) = (old_circle, new_circle) else return true
    not has_new_member(earlier, later) or holds_everyone(after, later)
  })
}

// This reads the rows itself, so that a slip in `State.homes` or in fit.stet can't fool it too.
fn holds_everyone(db: State, circle: Circle) -> Bool {
  claim result == brief.everyone_fits(db.households, circle.members, circle.rotation.order)

  people = circle.members.sum(id => db.households.get(id)?.people else 0)
  circle.members.all(id => {
    household = db.households.get(id) else return false
    not circle.rotation.order.has(id) or people - household.people <= household.guest_room
  })
}

fn admissions_keep_next_hosts(before: State, after: State, clock: LocalTime) -> Bool {
  after.circles.all_changes(before.circles, (_, old_circle, new_circle) => {
    (some(earlier), some(later)) = (old_circle, new_circle) else return true
    not has_new_member(earlier, later) or has_same_next_hosts(earlier, later, clock)
  })
}

fn has_same_next_hosts(earlier: Circle, later: Circle, clock: LocalTime) -> Bool {
  claim result == brief.keeps_next_three(earlier, later, clock)

  (planned, saved) = (earlier.as_of(clock), later.as_of(clock))
  saved.dates == planned.dates
    and [0, 1, 2].all(turn => saved.rotation.host(turn) == planned.rotation.host(turn))
    and (not planned.dates.has(clock.date) or saved.rotation.host(3) == planned.rotation.host(3))
}

// Otherwise a leader could read anyone's address, by adding them. A household that's new in this
// change is one that the leader has just typed in.
fn admissions_were_asked_for(before: State, after: State) -> Bool {
  after.circles.all_changes(before.circles, (circle_id, old_circle, new_circle) => {
    (some(earlier), some(later)) = (old_circle, new_circle) else return true
    later.members.all(id => {
      earlier.members.has(id) or before.is_waiting(id, circle_id) or not before.households.has(id)
    })
  })
}

fn has_new_member(earlier: Circle, later: Circle) -> Bool {
  later.members.any(id => not earlier.members.has(id))
}

// ## Gatherings

pub fn on_gatherings(before: State, after: State, edit tx: Tx, clock: LocalTime) {
  held_stay = held_gatherings_keep_their_hosts(before, after, clock)
  kept_held_stay = tx.keeps_rule("a gathering that has begun keeps its host", held_stay)
  proved require kept_held_stay

  dates_stay = dates_go_only_by_canceling(before, after, tx, clock)
  kept_dates_stay = tx.keeps_rule("a date only goes if it's canceled or moved", dates_stay)
  proved require kept_dates_stay
}

fn held_gatherings_keep_their_hosts(before: State, after: State, clock: LocalTime) -> Bool {
  after.circles.all_changes(before.circles, (_, old_circle, new_circle) => {
    (some(earlier), some(later)) = (old_circle, new_circle) else return true
    if later == Circle { ..earlier, leader_id: later.leader_id } { return true }
    keeps_what_has_begun(earlier.as_of(clock), later, clock)
  })
}

// A saved date that has begun uses up a turn, which has to be that of the host who was due.
fn keeps_what_has_begun(planned: Circle, later: Circle, clock: LocalTime) -> Bool {
  claim if later.held == planned.held and brief.has_none_begun(later, clock) { result }

  later.held == planned.held and later.dates.all(date => {
    (clock.date, clock.time) < (date, later.profile.starts_at)
      or host_on(later, date) == host_on(planned, date)
  })
}

fn host_on(circle: Circle, date: Date) -> Text? {
  circle.rotation.host(try circle.dates.find(date))
}

// A date that goes is mailed as off, so one only goes if the leader changes nothing but the dates.
fn dates_go_only_by_canceling(before: State, after: State, tx: Tx, clock: LocalTime) -> Bool {
  after.circles.all_changes(before.circles, (_, old_circle, new_circle) => {
    (some(earlier), some(later)) = (old_circle, new_circle) else return true
    planned = earlier.as_of(clock)
    planned.dates.all(date => later.dates.has(date))
      or (leads(before, tx.user_id, earlier) and later == Circle { ..planned, dates: later.dates })
  })
}

// ## Disabled accounts

pub fn on_disabled_accounts(before: State, after: State, edit tx: Tx) {
  none_disabled = the_disabled_gain_no_place(before, after)
  kept_none_disabled = tx.keeps_rule("nobody disabled is admitted or made leader", none_disabled)
  proved require kept_none_disabled

  requests_rest = requests_rest_while_disabled(before, after)
  kept_requests_rest = tx.keeps_rule("nobody disabled is asked or answered", requests_rest)
  proved require kept_requests_rest

  // A proof doesn't know what the library does to an account, so this is only checked.
  matches_accounts = disabled_list_matches_accounts(before, after, tx)
  tx.guard_rule("the list of disabled accounts is true", matches_accounts)
}

fn the_disabled_gain_no_place(before: State, after: State) -> Bool {
  after.circles.all_changes(before.circles, (_, old_circle, new_circle) => {
    (some(earlier), some(later)) = (old_circle, new_circle) else return true
    later.members.all(id => earlier.members.has(id) or not after.is_disabled(id))
      and (later.leader_id == earlier.leader_id or not after.is_disabled(later.leader_id))
  })
}

fn requests_rest_while_disabled(before: State, after: State) -> Bool {
  after.requests.all_changes(before.requests, (key, _, request) => match request?.status {
    some(:waiting) => after.circles.get(key.1) is some(it) and not after.is_disabled(it.leader_id)
    some(:welcomed | :declined(_, _)) => not after.is_disabled(key.0)
    some(:withdrawn) | none => true
  })
}

fn disabled_list_matches_accounts(before: State, after: State, tx: Tx) -> Bool {
  after.disabled.all_changes(before.disabled, (account_id, _, row) => {
    (row is not none) == (tx.members.get(account_id)?.disabled == true)
  })
}

// ## Settings and accounts

pub fn on_settings_and_accounts(before: State, after: State, edit tx: Tx) {
  is_by_office = settings_are_the_offices(before, after, tx)
  kept_is_by_office =
    tx.keeps_rule("only the office can change the parish's settings", is_by_office)
  proved require kept_is_by_office

  own_names = names_are_their_owners(before, after, tx)
  kept_own_names = tx.keeps_rule("only staff can set someone else's name", own_names)
  proved require kept_own_names

  own_switches = reminders_are_switched_by_their_owners(before, after, tx)
  kept_own_switches = tx.keeps_rule("nobody turns another's reminders off or on", own_switches)
  proved require kept_own_switches

  // A proof doesn't know that a change starts with no new roles, so this is only checked.
  tx.guard_rule("only an admin sets a role", roles_are_set_by_admins(tx))
}

fn settings_are_the_offices(before: State, after: State, tx: Tx) -> Bool {
  after.parish == before.parish or tx.role >= Role.staff.rank()
}

fn names_are_their_owners(before: State, after: State, tx: Tx) -> Bool {
  tx.role >= Role.staff.rank()
    or after.names.all_changes(before.names, (account_id, _, _) => account_id == tx.user_id)
}

fn reminders_are_switched_by_their_owners(before: State, after: State, tx: Tx) -> Bool {
  after.reminders_off.all_changes(before.reminders_off, (id, _, _) => id == tx.user_id)
}

fn roles_are_set_by_admins(tx: Tx) -> Bool {
  tx.members.new_roles().is_empty() or tx.role >= Role.admin.rank()
}

// ## Households

pub fn on_households(before: State, after: State, edit tx: Tx) {
  own_households = households_are_their_keepers(before, after, tx)
  tx.guard_rule("only its keeper can change a household", own_households)

  // This is proved too, but only of a change that starts from valid rows, which is every change.
  // `keeps_rule` can't assume that.
  if not tx.skips_proof {
    proved require if valid.is_valid(before) { own_households }
  }
}

fn households_are_their_keepers(before: State, after: State, tx: Tx) -> Bool {
  after.households.all_changes(before.households, (id, _, _) => may_keep(before, after, tx, id))
    and after.contacts.all_changes(before.contacts, (id, _, _) => may_keep(before, after, tx, id))
}

fn may_keep(before: State, after: State, tx: Tx, id: Str) -> Bool {
  // When the office closes a circle, the households that its leader listed are deleted.
  was_listed = before.households.get(id) is some(household) and household.account_id is none
  if was_listed and not after.households.has(id) and tx.role >= Role.staff.rank() { return true }
  is_keeper(before, tx.user_id, id) and is_keeper(after, tx.user_id, id)
}

fn is_keeper(db: State, account_id: Str, household_id: Str) -> Bool {
  household = db.households.get(household_id) else return true
  if household.account_id is some(owner) { return owner == account_id }
  db.circle_of(household_id) is some((_, circle)) and leads(db, account_id, circle)
}

// ## Circles

pub fn on_circles(before: State, after: State, edit tx: Tx) {
  started_by_leaders = circles_are_started_by_leaders(before, after, tx)
  kept_started_by_leaders =
    tx.keeps_rule("a circle starts with just its leader", started_by_leaders)
  proved require kept_started_by_leaders

  run_by_leaders = circles_are_run_by_leaders(before, after, tx)
  kept_run_by_leaders = tx.keeps_rule("only its leader can change a circle", run_by_leaders)
  proved require kept_run_by_leaders
}

fn circles_are_started_by_leaders(before: State, after: State, tx: Tx) -> Bool {
  after.circles.all_changes(before.circles, (_, old_circle, new_circle) => {
    (none, some(circle)) = (old_circle, new_circle) else return true
    tx.role >= Role.leader.rank()
      and leads(after, tx.user_id, circle)
      and circle.members == [circle.leader_id]
  })
}

fn circles_are_run_by_leaders(before: State, after: State, tx: Tx) -> Bool {
  after.circles.all_changes(before.circles, (_, old_circle, new_circle) => {
    earlier = old_circle else return true
    leads(before, tx.user_id, earlier)
      or is_leaving(before, tx, earlier, new_circle)
      or is_office_work(tx, earlier, new_circle)
  })
}

// The office may close a circle, or name its leader.
fn is_office_work(tx: Tx, earlier: Circle, later: Circle?) -> Bool {
  if tx.role < Role.staff.rank() { return false }
  changed = later else return true
  changed == Circle { ..earlier, leader_id: changed.leader_id }
}

fn is_leaving(db: State, tx: Tx, earlier: Circle, later: Circle?) -> Bool {
  (own_id, _) = db.households.find(it => it.account, tx.user_id) else return false
  later == earlier.as_of(db.clock(tx.now)).without_member(own_id)
}

fn leads(db: State, account_id: Str, circle: Circle) -> Bool {
  is_account_of(db, account_id, circle.leader_id)
}

fn is_account_of(db: State, account_id: Str, household_id: Str) -> Bool {
  db.households.get(household_id) is some(household) and household.account_id == account_id
}

// ## Requests

pub fn on_requests(before: State, after: State, edit tx: Tx, today: Date) {
  own_requests = requests_are_their_askers(before, after, tx)
  kept_own_requests = tx.keeps_rule("nobody asks or withdraws in another's name", own_requests)
  proved require kept_own_requests

  answered_by_leaders = requests_are_answered_by_leaders(before, after, tx)
  kept_answered_by_leaders =
    tx.keeps_rule("only a circle's leader answers its requests", answered_by_leaders)
  proved require kept_answered_by_leaders

  settled_once = requests_are_settled_once(before, after)
  kept_settled_once = tx.keeps_rule("a request is settled once, as it was written", settled_once)
  proved require kept_settled_once

  requests_last = requests_last_as_long_as_their_circles(before, after)
  kept_requests_last = tx.keeps_rule("a request is only deleted with its circle", requests_last)
  proved require kept_requests_last

  declines_last = declines_stand(before, after, today)
  kept_declines_last = tx.keeps_rule("a decline stands for 30 days", declines_last)
  proved require kept_declines_last
}

fn requests_are_their_askers(before: State, after: State, tx: Tx) -> Bool {
  after.requests.all_changes(before.requests, (key, _, request) => {
    if request?.status is not some(:waiting | :withdrawn) { return true }
    is_account_of(before, tx.user_id, key.0)
  })
}

fn requests_are_answered_by_leaders(before: State, after: State, tx: Tx) -> Bool {
  after.requests.all_changes(before.requests, (key, _, request) => {
    if request?.status is not some(:welcomed | :declined(_, _)) { return true }
    before.circles.get(key.1) is some(circle) and leads(before, tx.user_id, circle)
  })
}

fn requests_are_settled_once(before: State, after: State) -> Bool {
  after.requests.all_changes(before.requests, (_, old_request, new_request) => {
    later = new_request else return true
    later.status is :waiting or old_request == Request { ..later, status: :waiting }
  })
}

fn requests_last_as_long_as_their_circles(before: State, after: State) -> Bool {
  after.requests.all_changes(before.requests, (key, _, request) => {
    request is not none or not after.circles.has(key.1)
  })
}

// A decline has to have today's date, or a leader could make it last for more or fewer days.
fn declines_stand(before: State, after: State, today: Date) -> Bool {
  after.requests.all_changes(before.requests, (_, old_request, new_request) => {
    later = new_request else return true
    if later.status is :declined(day, _) { return day == today }
    if old_request?.status is some(:declined(day, _)) {
      time.days_between(day, today) >= 30
    } else {
      true
    }
  })
}

// ## Notices

pub fn on_notices(before: State, after: State, edit tx: Tx, today: Date) {
  are_told = endings_are_told(before, after)
  kept_are_told = tx.keeps_rule("a decline or a closing leaves a notice", are_told)
  proved require kept_are_told

  notices_stay = notices_stay_until_the_next_request(before, after, today)
  kept_notices_stay = tx.keeps_rule("a notice stays until the next request", notices_stay)
  proved require kept_notices_stay
}

fn endings_are_told(before: State, after: State) -> Bool {
  after.requests.all_changes(before.requests, (key, old_request, new_request) => {
    if old_request?.status != :waiting { return true }
    match new_request?.status {
      some(:declined(day, reply)) => after.notices.get(key)?.ending == :declined(day, reply)
      none => after.notices.get(key)?.ending == :closed
      some(:waiting | :withdrawn | :welcomed) => true
    }
  })
}

// A notice may also give way to that of a later request to the same circle.
fn notices_stay_until_the_next_request(before: State, after: State, today: Date) -> Bool {
  after.notices.all_changes(before.notices, (key, old_notice, new_notice) => {
    earlier = old_notice else return true
    if new_notice is not none { return before.is_waiting(key.0, key.1) }
    if earlier.ending is :declined(day, _) and time.days_between(day, today) < 30 { return false }
    before.waiting_request(key.0) is none and after.waiting_request(key.0) is not none
  })
}

// ## Mail

pub fn on_mail(before: State, after: State, edit tx: Tx) {
  stays_warned = given_up_mail_stays_counted(before, after, tx)
  kept_stays_warned =
    tx.keeps_rule("mail that was given up counts until another goes", stays_warned)
  proved require kept_stays_warned
}

fn given_up_mail_stays_counted(before: State, after: State, tx: Tx) -> Bool {
  after.mails_given_up >= before.mails_given_up or after.last_mail_at == tx.now
}
