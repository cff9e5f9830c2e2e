// What the server saves, and the rules that it follows. Rows are held in memory, and each change is
// synced to a log on disk before the reply is sent.
import time { Date }
import tzdata
import zone { LocalTime, Zone }
import server/members
import server/private_rows { Private }
import server/saved_state
import server/store
import ./brief
import ./circle { Circle, CircleIndexes }
import ./fit { Home }
import ./household { Contact, Household, HouseholdIndexes }
import ./letters
import ./mail_trouble { Unsent }
import ./reminders
import ./request { Notice, Request, RequestIndexes, Status }
import ./roles { Role }
import ./rules
import ./told { Told }
import ./valid

// A form shows the message that follows each `where`.
pub type UserName = Text
  where not it.is_blank() and it.char_count() <= 100, "Enter a name of up to 100 characters."

pub type ParishName = Text
  where not it.is_blank() and it.char_count() <= 100, "Enter a name of up to 100 characters."

pub data Parish { name: ParishName = "Our parish", time_zone: Text = "UTC" }

pub type State {
  pub parish: Parish = Parish {},

  // Each account's own name, by user id. It's for their menu and the office's list of accounts, and
  // a circle goes by its households' names.
  pub names: store.Table<Text, UserName> = store.Table(),
  pub disabled: store.Table<Text, ()> = store.Table(),  // by user id (see disabled.stet)
  pub households: store.Table<Text, Household, store.InMemory, HouseholdIndexes> = store.Table(),
  pub contacts: store.Table<Text, Private<Contact>> = store.Table(),  // by household id
  pub circles: store.Table<Text, Circle, store.InMemory, CircleIndexes> = store.Table(),
  pub requests: store.Table<(Text, Text), Request, store.InMemory, RequestIndexes> = store.Table(),
  pub notices: store.Table<(Text, Text), Notice> = store.Table(),
  pub has_notices_of_old_declines: Bool = false,

  // The last day that a circle was mailed of a household's request, under that request's key.
  pub request_mailed_on: store.Table<(Text, Text), Date> = store.Table(),
  pub told: store.Table<(Text, Text, Date), Told> = store.Table(),
  pub reminders_off: store.Table<Text, ()> = store.Table(),  // by user id

  // These are for the office's warning, and only mail_trouble.stet edits them.
  pub last_mail_at: Moment = Moment.epoch(),              // when a letter or a digest last went
  pub mails_given_up: Int = 0,                            // since then
  pub unsent: store.Table<Text, Unsent> = store.Table(),  // by household id
}

pub State is store.Tables

pub const database = saved_state.Database<State>.new()

// Users sign in with an email address that they've shown is theirs. Their session is in a cookie.
pub const store_options: saved_state.Options = saved_state.Options {
  members: members.Options {
    token_transport: :cookie,
    names: :confirmed_emails,
    // Any admin can demote or disable the rest, so that one who leaves can be removed.
    top_role: Role.admin.rank(),
  },
}

pub State is saved_state.Stored {
  keeps_members = true
  keeps_jobs = true
  staff_role = Role.staff.rank()  // The lowest rank for an export that takes `Staff`.

  fn add_to_change(before: State, edit after: State, edit tx: saved_state.Tx) {
    letters.add_for_change(before, after, edit tx)
    reminders.add_for_change(before, after, edit tx)
  }

  fn rules(before: State, after: State, edit tx: saved_state.Tx) {
    // A new table won't compile until it's listed here, as a reminder to give it a rule.
    State {
      parish: _,
      names: _,
      disabled: _,
      households: _,
      contacts: _,
      circles: _,
      requests: _,
      notices: _,
      has_notices_of_old_declines: _,
      request_mailed_on: _,
      told: _,
      reminders_off: _,
      last_mail_at: _,
      mails_given_up: _,
      unsent: _,
    } = after

    clock = before.clock(tx.now)
    rules.on_admissions(before, after, edit tx, clock)
    rules.on_gatherings(before, after, edit tx, clock)
    rules.on_disabled_accounts(before, after, edit tx)
    rules.on_settings_and_accounts(before, after, edit tx)
    rules.on_households(before, after, edit tx)
    rules.on_circles(before, after, edit tx)
    rules.on_requests(before, after, edit tx, clock.date)
    rules.on_notices(before, after, edit tx, clock.date)
    rules.on_mail(before, after, edit tx)

    // Every route is also proved to leave the rows valid, if it found them so.
    if not tx.skips_proof {
      proved require if valid.is_valid(before) { valid.is_valid(after) }
    }
  }

  fn invariants(before: State, after: State, edit checks: saved_state.Checks) {
    is_well_formed = after.circles.all_changes(before.circles, (_, _, changed) => {
      circle = changed else return true
      circle.is_well_formed() and circle.members.all(id => after.households.has(id))
    })

    checks.guard_rule("a circle is well formed", is_well_formed)

    members_stay = after.households.all_changes(before.households, (id, _, household) => {
      household is not none or after.circle_of(id) is none
    })

    checks.guard_rule("a member's household isn't deleted", members_stay)

    // A server starts from no rows, so this refuses any that it's given which aren't valid.
    rows_agree = before.households.size() > 0 or valid.has_valid_rows(after)
    checks.guard_rule("the saved rows agree with one another", rows_agree)
    proved require if valid.is_valid(before) and rows_agree and checks.have_passed() {
      valid.is_valid(after)
    }
  }
}

// For an id that came from a saved row, and not from a caller.
pub fn State.household(self, id: Str) -> Household {
  @households.get(id) else panic("a saved row names a household that doesn't exist")
}

// For an id that came from a saved row, and not from a caller.
pub fn State.circle(self, id: Str) -> Circle {
  @circles.get(id) else panic("a saved row names a circle that doesn't exist")
}

// Returns the circle and its id.
pub fn State.circle_of(self, household_id: Str) -> (Text, Circle)? {
  @circles.find(it => it.member, household_id)
}

pub fn State.is_disabled(self, household_id: Str) -> Bool {
  // The rules and the code both call this, so only this claim would notice a mistake in it.
  claim result == brief.is_disabled(self, household_id)

  @households.get(household_id)?.account_id is some(id) and @disabled.has(id)
}

// Returns none for a household that has no account, or a disabled one.
pub fn State.account_to_mail(self, household_id: Str) -> Text? {
  if @is_disabled(household_id) { none } else { @households.get(household_id)?.account_id }
}

pub fn State.told_of(self, circle_id: Str, household_id: Str, date: Date) -> Told {
  @told.get((circle_id, household_id, date)) else Told {}
}

pub fn State.homes(self, circle: Circle) -> List<Home> {
  claim result.size == circle.members.size
  claim every at, id in circle.members {
    @households.row(id) is some(saved)
      and result[at] == Home {
        people: saved.people,
        guest_room: saved.guest_room,
        is_host: circle.rotation.order.has(id),
      }
  }

  circle.members.map(id => @household(id).as_home(is_host: circle.is_host(id)))
}

// The date and time in the parish. A zone is checked when it's saved. If a later build no longer
// has it, this goes by UTC, so that the office can still get in to choose another.
pub fn State.clock(self, now: Moment) -> LocalTime {
  parish_zone = tzdata.load(@parish.time_zone) else Zone.new_utc()
  shown = parish_zone.to_local(now)

  // When summer time ends this stands still for the hour that repeats, or else a gathering that
  // had begun in it would be to come again.
  change = parish_zone.previous_change(now + 1ms) else return shown
  reached = parish_zone.to_local(change - 1ms)
  if (shown.date, shown.time) < (reached.date, reached.time) { reached } else { shown }
}

pub fn State.today(self, now: Moment) -> Date { @clock(now).date }

// Returns the request and its key.
pub fn State.waiting_request(self, household_id: Str) -> ((Text, Text), Request)? {
  @requests.find(it => it.waiting_from, household_id)
}

// The ids of the households that are waiting for this circle's answer, apart from disabled ones.
pub fn State.waiting_for(self, circle_id: Str) -> List<Text> {
  claim every id: Text {
    result.has(id)
      == (@requests.row((id, circle_id))?.status == :waiting and not brief.is_disabled(self, id))
  }

  keys = @requests.all_with_key(it => it.waiting_for, circle_id).keys()
  prove every key in keys {
    key.1 == circle_id and @requests.row(key)?.status == :waiting
  }

  keys.map(key => key.0).filter(id => not @is_disabled(id))
}

pub fn State.is_waiting(self, household_id: Str, circle_id: Str) -> Bool {
  // The rules and the code both call this, so only this claim would notice a mistake in it.
  claim result == (@requests.row((household_id, circle_id))?.status == :waiting)

  @requests.get((household_id, circle_id)) is some(request) and request.status is :waiting
}

pub fn State.settle_request(edit self, household_id: Str, circle_id: Str, status: Status) {
  _ = @requests.update((household_id, circle_id), request => { request.status = status })
}

pub fn State.remove_requests_to(edit self, circle_id: Str) {
  claim every key: (Text, Text) {
    @requests.row(key) == if key.1 == circle_id { none } else { (old @requests).row(key) }
  }

  for key in @requests.all().keys() {
    if key.1 == circle_id { @requests.remove(key) }
  }
}
