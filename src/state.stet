// What the server saves, and the rules that it follows. Rows are held in memory, and each change is
// synced to a log on disk before the reply is sent.
import time { Date }
import tzdata
import zone { LocalTime, Zone }
import server/members
import server/private_rows { Private }
import server/saved_state
import server/store
import ./brief
import ./circle { Circle, CircleIndexes }
import ./fit { Home }
import ./household { Contact, Household, HouseholdIndexes }
import ./letters
import ./mail_trouble { Unsent }
import ./reminders
import ./request { Notice, Request, RequestIndexes, Status }
import ./roles { Role }
import ./rules
import ./told { Told }
import ./valid

// A form shows the message that follows each `where`.
pub type UserName = Text
  where not it.is_blank() and it.char_count() <= 100, "Enter a name of up to 100 characters."

pub type ParishName = Text
  where not it.is_blank() and it.char_count() <= 100, "Enter a name of up to 100 characters."

pub data Parish { name: ParishName = "Our parish", time_zone: Text = "UTC" }

pub type State {
  pub parish: Parish = Parish {},

  // By user id. Show these to others, and not email addresses.
  pub names: store.Table<Text, UserName> = store.Table(),
  pub disabled: store.Table<Text, ()> = store.Table(),  // by user id (see disabled.stet)
  pub households: store.Table<Text, Household, store.InMemory, HouseholdIndexes> = store.Table(),
  pub contacts: store.Table<Text, Private<Contact>> = store.Table(),  // by household id
  pub circles: store.Table<Text, Circle, store.InMemory, CircleIndexes> = store.Table(),
  pub requests: store.Table<(Text, Text), Request, store.InMemory, RequestIndexes> = store.Table(),
  pub notices: store.Table<(Text, Text), Notice> = store.Table(),
  pub has_notices_of_old_declines: Bool = false,

  // The last day that a circle was mailed of a household's request, under that request's key.
  pub request_mailed_on: store.Table<(Text, Text), Date> = store.Table(),
  pub told: store.Table<(Text, Text, Date), Told> = store.Table(),
  pub reminders_off: store.Table<Text, ()> = store.Table(),  // by user id

  // These are for the office's warning, and only mail_trouble.stet edits them.
  pub last_mail_at: Moment = Moment.epoch(),              // when a letter or a digest last went
  pub mails_given_up: Int = 0,                            // since then
  pub unsent: store.Table<Text, Unsent> = store.Table(),  // by household id
}

pub State is store.Tables

pub const database = saved_state.Database<State>.new()

// Users sign in with an email address that they've shown is theirs. Their session is in a cookie.
pub const store_options: saved_state.Options = saved_state.Options {
  members: members.Options {
    token_transport: :cookie,
    names: :confirmed_emails,
    // So that an admin who leaves can be removed by another. Any admin can then demote or disable
    // the rest, so say that in your README.
    top_role: Role.admin.rank(),
  },
}

pub State is saved_state.Stored {
  keeps_members = true
  keeps_jobs = true
  staff_role = Role.staff.rank()  // The lowest rank for an export that takes `Staff`.

  fn add_to_change(before: State, edit after: State, edit tx: saved_state.Tx) {
    letters.add_for_change(before, after, edit tx)
    reminders.add_for_change(before, after, edit tx)
  }

  // Every route is proved to keep these, apart from the two on accounts, and state.tests breaks
  // them on purpose. If a change broke one even so, nothing would be saved.
  fn rules(before: State, after: State, edit tx: saved_state.Tx) {
    // A new table won't compile until it's listed here, as a reminder to give it a rule.
    State {
      parish,
      names: _,
      disabled: _,
      households: _,
      contacts: _,
      circles: _,
      requests: _,
      notices: _,
      has_notices_of_old_declines: _,
      request_mailed_on: _,
      told: _,
      reminders_off: _,
      last_mail_at,
      mails_given_up,
      unsent: _,
    } = after

    clock = before.clock(tx.now)

    everyone_fits = rules.admissions_fit(before, after)
    kept_everyone_fits = tx.keeps_rule("nobody is admitted unless everyone fits", everyone_fits)
    proved require kept_everyone_fits

    same_hosts = rules.admissions_keep_next_hosts(before, after, clock)
    kept_same_hosts = tx.keeps_rule("an admission doesn't change the next three hosts", same_hosts)
    proved require kept_same_hosts

    held_stay = rules.held_gatherings_keep_their_hosts(before, after, clock)
    kept_held_stay = tx.keeps_rule("a gathering that has begun keeps its host", held_stay)
    proved require kept_held_stay

    dates_stay = rules.dates_go_only_by_canceling(before, after, tx, clock)
    kept_dates_stay = tx.keeps_rule("a date only goes if it's canceled or moved", dates_stay)
    proved require kept_dates_stay

    was_asked = rules.admissions_were_asked_for(before, after)
    kept_was_asked = tx.keeps_rule("a household is only admitted if it asked", was_asked)
    proved require kept_was_asked

    none_disabled = rules.the_disabled_gain_no_place(before, after)
    kept_none_disabled = tx.keeps_rule("nobody disabled is admitted or made leader", none_disabled)
    proved require kept_none_disabled

    requests_rest = rules.requests_rest_while_disabled(before, after)
    kept_requests_rest = tx.keeps_rule("nobody disabled is asked or answered", requests_rest)
    proved require kept_requests_rest

    is_by_office = parish == before.parish or tx.role >= Role.staff.rank()
    kept_is_by_office =
      tx.keeps_rule("only the office can change the parish's settings", is_by_office)
    proved require kept_is_by_office

    own_names = rules.names_are_their_owners(before, after, tx)
    kept_own_names = tx.keeps_rule("only staff can set someone else's name", own_names)
    proved require kept_own_names

    own_switches = rules.reminders_are_switched_by_their_owners(before, after, tx)
    kept_own_switches = tx.keeps_rule("nobody turns another's reminders off or on", own_switches)
    proved require kept_own_switches

    // A proof doesn't know that a change starts with no new roles, so this is only checked.
    is_by_admin = tx.members.new_roles().is_empty() or tx.role >= Role.admin.rank()
    tx.guard_rule("only an admin sets a role", is_by_admin)

    // Nor does it know what the library does to an account.
    matches_accounts = rules.disabled_list_matches_accounts(before, after, tx)
    tx.guard_rule("the list of disabled accounts is true", matches_accounts)

    own_households = rules.households_are_their_keepers(before, after, tx)
    tx.guard_rule("only its keeper can change a household", own_households)

    started_by_leaders = rules.circles_are_started_by_leaders(before, after, tx)
    kept_started_by_leaders =
      tx.keeps_rule("a circle starts with just its leader", started_by_leaders)
    proved require kept_started_by_leaders

    run_by_leaders = rules.circles_are_run_by_leaders(before, after, tx)
    kept_run_by_leaders = tx.keeps_rule("only its leader can change a circle", run_by_leaders)
    proved require kept_run_by_leaders

    own_requests = rules.requests_are_their_askers(before, after, tx)
    kept_own_requests = tx.keeps_rule("nobody asks or withdraws in another's name", own_requests)
    proved require kept_own_requests

    answered_by_leaders = rules.requests_are_answered_by_leaders(before, after, tx)
    kept_answered_by_leaders =
      tx.keeps_rule("only a circle's leader answers its requests", answered_by_leaders)
    proved require kept_answered_by_leaders

    settled_once = rules.requests_are_settled_once(before, after)
    kept_settled_once = tx.keeps_rule("a request is settled once, as it was written", settled_once)
    proved require kept_settled_once

    requests_last = rules.requests_last_as_long_as_their_circles(before, after)
    kept_requests_last = tx.keeps_rule("a request is only deleted with its circle", requests_last)
    proved require kept_requests_last

    declines_stand = rules.declines_stand(before, after, clock.date)
    kept_declines_stand = tx.keeps_rule("a decline stands for 30 days", declines_stand)
    proved require kept_declines_stand

    are_told = rules.endings_are_told(before, after)
    kept_are_told = tx.keeps_rule("a decline or a closing leaves a notice", are_told)
    proved require kept_are_told

    notices_stay = rules.notices_stay_until_the_next_request(before, after, clock.date)
    kept_notices_stay = tx.keeps_rule("a notice stays until the next request", notices_stay)
    proved require kept_notices_stay

    stays_warned = mails_given_up >= before.mails_given_up or last_mail_at == tx.now
    kept_stays_warned =
      tx.keeps_rule("mail that was given up counts until another goes", stays_warned)
    proved require kept_stays_warned

    // These two only hold of a change that starts from valid rows, which is every change.
    if not tx.skips_proof {
      proved require if valid.is_valid(before) { own_households }
      proved require if valid.is_valid(before) { valid.is_valid(after) }
    }
  }

  fn invariants(before: State, after: State, edit checks: saved_state.Checks) {
    is_well_formed = after.circles.all_changes(before.circles, (_, _, changed) => {
      circle = changed else return true
      circle.is_well_formed() and circle.members.all(id => after.households.has(id))
    })

    checks.guard_rule("a circle is well formed", is_well_formed)

    members_stay = after.households.all_changes(before.households, (id, _, household) => {
      household is not none or after.circle_of(id) is none
    })

    checks.guard_rule("a member's household isn't deleted", members_stay)

    // A server starts from no rows, so this refuses any that it's given which aren't valid.
    rows_agree = before.households.size() > 0 or valid.has_valid_rows(after)
    checks.guard_rule("the saved rows agree with one another", rows_agree)
    proved require if valid.is_valid(before) and rows_agree and checks.have_passed() {
      valid.is_valid(after)
    }
  }
}

// For an id that came from a saved row, and not from a caller.
pub fn State.household(self, id: Str) -> Household {
  @households.get(id) else panic("a saved row names a household that doesn't exist")
}

// For an id that came from a saved row, and not from a caller.
pub fn State.circle(self, id: Str) -> Circle {
  @circles.get(id) else panic("a saved row names a circle that doesn't exist")
}

// Returns the circle and its id.
pub fn State.circle_of(self, household_id: Str) -> (Text, Circle)? {
  @circles.find(it => it.member, household_id)
}

pub fn State.is_disabled(self, household_id: Str) -> Bool {
  // The rules and the code both call this, so only this claim would notice a mistake in it.
  claim result == brief.is_disabled(self, household_id)

  @households.get(household_id)?.account_id is some(id) and @disabled.has(id)
}

// Returns none for a household that has no account, or a disabled one.
pub fn State.account_to_mail(self, household_id: Str) -> Text? {
  if @is_disabled(household_id) { none } else { @households.get(household_id)?.account_id }
}

pub fn State.told_of(self, circle_id: Str, household_id: Str, date: Date) -> Told {
  @told.get((circle_id, household_id, date)) else Told {}
}

pub fn State.homes(self, circle: Circle) -> List<Home> {
  claim result.size == circle.members.size
  claim every at, id in circle.members {
    @households.row(id) is some(saved)
      and result[at] == Home {
        people: saved.people,
        guest_room: saved.guest_room,
        is_host: circle.rotation.order.has(id),
      }
  }

  circle.members.map(id => @household(id).as_home(is_host: circle.is_host(id)))
}

// The date and time in the parish. A zone is checked when it's saved. If a later build no longer
// has it, this goes by UTC, so that the office can still get in to choose another.
pub fn State.clock(self, now: Moment) -> LocalTime {
  parish_zone = tzdata.load(@parish.time_zone) else Zone.new_utc()
  shown = parish_zone.to_local(now)

  // When summer time ends this stands still for the hour that repeats, or else a gathering that
  // had begun in it would be to come again.
  change = parish_zone.previous_change(now + 1ms) else return shown
  reached = parish_zone.to_local(change - 1ms)
  if (shown.date, shown.time) < (reached.date, reached.time) { reached } else { shown }
}

pub fn State.today(self, now: Moment) -> Date { @clock(now).date }

// Returns the request and its key.
pub fn State.waiting_request(self, household_id: Str) -> ((Text, Text), Request)? {
  @requests.find(it => it.waiting_from, household_id)
}

// The ids of the households that are waiting for this circle's answer, apart from disabled ones.
pub fn State.waiting_for(self, circle_id: Str) -> List<Text> {
  claim every id: Text {
    result.has(id)
      == (@requests.row((id, circle_id))?.status == :waiting and not brief.is_disabled(self, id))
  }

  keys = @requests.all_with_key(it => it.waiting_for, circle_id).keys()
  prove every key in keys {
    key.1 == circle_id and @requests.row(key)?.status == :waiting
  }

  keys.map(key => key.0).filter(id => not @is_disabled(id))
}

pub fn State.is_waiting(self, household_id: Str, circle_id: Str) -> Bool {
  // The rules and the code both call this, so only this claim would notice a mistake in it.
  claim result == (@requests.row((household_id, circle_id))?.status == :waiting)

  @requests.get((household_id, circle_id)) is some(request) and request.status is :waiting
}

pub fn State.settle_request(edit self, household_id: Str, circle_id: Str, status: Status) {
  _ = @requests.update((household_id, circle_id), request => { request.status = status })
}

pub fn State.remove_requests_to(edit self, circle_id: Str) {
  claim every key: (Text, Text) {
    @requests.row(key) == if key.1 == circle_id { none } else { (old @requests).row(key) }
  }

  for key in @requests.all().keys() {
    if key.1 == circle_id { @requests.remove(key) }
  }
}
