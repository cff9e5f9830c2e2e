// The brief's rules, in terms of the saved rows. Only claims call these. Keep them apart from the
// code that they judge, however alike they look, so that one slip can't change both.
import time { Date }
import zone { LocalTime }
import server/store
import ./circle { Circle, Turn }
import ./household { Household, HouseholdIndexes }
import ./state { State }
import ./told { Word }

pub spec fn owns(db: State, account_id: Str, household_id: Str) -> Bool {
  db.households.row(household_id) is some(household) and household.account_id == account_id
}

pub spec fn is_disabled(db: State, household_id: Text) -> Bool {
  db.households.row(household_id)?.account_id is some(id) and db.disabled.row(id) is not none
}

pub spec fn has_no_circle(db: State, household_id: Text) -> Bool {
  every id: Text {
    if db.circles.row(id) is some(circle) { not circle.members.has(household_id) }
  }
}

// ## Fit

type Households = store.Table<Text, Household, store.InMemory, HouseholdIndexes>

spec fn people_in(households: Households, ids: [Text]) -> Int {
  ids.sum(id => households.row(id)?.people else 0)
}

// Whether each member who hosts has room for the people of all the others.
pub spec fn everyone_fits(households: Households, members: [Text], hosts: [Text]) -> Bool {
  every id in members {
    households.row(id) is some(household)
      and if hosts.has(id) {
        people_in(households, members) - household.people <= household.guest_room
      }
  }
}

// Whether everyone would fit in every hosting home, if this household joined as a host.
pub spec fn would_fit(db: State, household_id: Text, circle: Circle) -> Bool {
  everyone_fits(
    db.households,
    circle.members + [household_id],
    circle.rotation.order + [household_id],
  )
}

// ## Suggestions

pub spec fn may_ask(db: State, household_id: Text, circle_id: Text, today: Date) -> Bool {
  db.circles.row(circle_id) is some(circle)
    and circle.profile.is_open
    and not is_disabled(db, circle.leader_id)
    and would_fit(db, household_id, circle)
    and if db.requests.row((household_id, circle_id))?.status is some(:declined(day, _)) {
      time.days_between(day, today) >= 30
    }
}

// ## Turns
// A saved circle may still list gatherings that have begun, so these count them off. Turn 0 is the
// first gathering that hasn't. `clock` is the date and time in the parish.

pub spec fn has_begun(circle: Circle, date: Date, clock: LocalTime) -> Bool {
  date < clock.date or (date == clock.date and not (clock.time < circle.profile.starts_at))
}

// The host of that date's gathering, once it has begun.
pub spec fn held_by(circle: Circle, date: Date, clock: LocalTime) -> Text? {
  match circle.dates.find(date) {
    some(turn) if has_begun(circle, date, clock) => circle.rotation.host(turn)
    else => circle.held.first_where(it => it.date == date)?.host_id
  }
}

// Whether the date is past in every time zone. No two are more than 26 hours apart.
pub spec fn is_past_everywhere(date: Date, clock: LocalTime) -> Bool {
  time.days_between(date, clock.date) > 2
}

pub spec fn has_none_begun(circle: Circle, clock: LocalTime) -> Bool {
  every date in circle.dates { not has_begun(circle, date, clock) }
}

pub spec fn coming_dates(circle: Circle, clock: LocalTime) -> [Date] {
  circle.dates.filter(date => not has_begun(circle, date, clock))
}

pub spec fn coming_host(circle: Circle, clock: LocalTime, turn: Size) -> Text {
  circle.rotation.host(circle.dates.count(date => has_begun(circle, date, clock)) + turn)
}

// On a gathering's day, the next three are those that follow it.
pub spec fn promised_turns(circle: Circle, clock: LocalTime) -> Int {
  if coming_dates(circle, clock).has(clock.date) { 4 } else { 3 }
}

pub spec fn keeps_next_three(earlier: Circle, later: Circle, clock: LocalTime) -> Bool {
  coming_dates(later, clock) == coming_dates(earlier, clock)
    and every turn in 0..promised_turns(earlier, clock) {
      coming_host(later, clock, turn) == coming_host(earlier, clock, turn)
    }
}

// The turn that follows any repeats that are left and one whole round, and any that are promised.
pub spec fn newcomers_turn(circle: Circle, clock: LocalTime) -> Int {
  repeats_left = max(
    0,
    circle.rotation.lead_in.size - circle.dates.count(date => has_begun(circle, date, clock)),
  )
  max(promised_turns(circle, clock), repeats_left + circle.rotation.order.size)
}

// Whether the newcomer hosts at that turn, after each present host, with no turn before it changed.
pub spec fn hosts_after_everyone(
  earlier: Circle,
  later: Circle,
  id: Text,
  clock: LocalTime,
) -> Bool {
  first = newcomers_turn(earlier, clock)
  coming_host(later, clock, first) == id
    and (every turn in 0..first {
      coming_host(later, clock, turn) == coming_host(earlier, clock, turn)
    })
    and every host in earlier.rotation.order {
      any turn in 0..first { coming_host(later, clock, turn) == host }
    }
}

// Whether this is the newcomer's turn, with its date if the circle has entered that many.
pub spec fn is_newcomers_turn(shown: Turn, circle: Circle, clock: LocalTime) -> Bool {
  shown.gatherings_before == newcomers_turn(circle, clock) and has_its_date(shown, circle, clock)
}

pub spec fn has_its_date(shown: Turn, circle: Circle, clock: LocalTime) -> Bool {
  if coming_dates(circle, clock).get(shown.gatherings_before) is some(date) {
    shown.when == :on(date)
  } else {
    shown.when is not :on(_)
  }
}

// Whether this is the first turn that comes right after one of the host's, and isn't promised.
pub spec fn is_followers_turn(first: Int, circle: Circle, host: Text, clock: LocalTime) -> Bool {
  first >= promised_turns(circle, clock)
    and coming_host(circle, clock, first - 1) == host
    and every turn in promised_turns(circle, clock)..first {
      coming_host(circle, clock, turn - 1) != host
    }
}

// Whether the newcomer has each turn that comes right after the host's and isn't promised, and no
// other.
pub spec fn follows_host(circle: Circle, id: Text, host: Text, clock: LocalTime) -> Bool {
  every turn: Size {
    (coming_host(circle, clock, turn) == id)
      == (turn >= promised_turns(circle, clock) and coming_host(circle, clock, turn - 1) == host)
  }
}

// Whether the coming hosts, leaving the newcomer's turns aside, are in the same sequence as before.
pub spec fn keeps_sequence(earlier: Circle, later: Circle, id: Text, clock: LocalTime) -> Bool {
  later.dates == coming_dates(earlier, clock)
    and earlier.as_of(clock).rotation.keeps_order_of(later.rotation, id)
}

pub spec fn no_day_has_come(circle: Circle, then: LocalTime, clock: LocalTime) -> Bool {
  (then.date < clock.date or (then.date == clock.date and not (clock.time < then.time)))
    and every date in circle.dates { not (then.date < date and not (clock.date < date)) }
}

// Whether the newcomer first hosts the very gathering that the leader was shown `then`.
pub spec fn gets_turn_shown(
  earlier: Circle,
  later: Circle,
  id: Text,
  follows: Text?,
  then: LocalTime,
  clock: LocalTime,
) -> Bool {
  begun_since = coming_dates(earlier, then).size - coming_dates(earlier, clock).size
  later.rotation.next_turn_of(id) is some(first) and match follows {
    some(host) => is_followers_turn(begun_since + first, earlier, host, then)
    none => begun_since + first == newcomers_turn(earlier, then)
  }
}

// Whether this change left the circle's members, and the host of each coming turn, as they were. It
// goes by the old starting time, since an earlier one may begin today's gathering.
pub spec fn keeps_hosts(before: State, after: State, circle_id: Text, clock: LocalTime) -> Bool {
  before.circles.row(circle_id) is some(earlier)
    and after.circles.row(circle_id) is some(later)
    and later.members == earlier.members
    and every turn: Size {
      coming_host(Circle { ..later, profile: earlier.profile }, clock, turn)
        == coming_host(earlier, clock, turn)
    }
}

// Whether this change began no gathering, and left each that was to come on its date.
pub spec fn keeps_dates(before: State, after: State, circle_id: Text, clock: LocalTime) -> Bool {
  before.circles.row(circle_id) is some(earlier)
    and after.circles.row(circle_id) is some(later)
    and every date: Date {
      coming_dates(later, clock).has(date) == coming_dates(earlier, clock).has(date)
    }
}

// Whether this change ended the household's turns in its circle, and left the dates and the others'
// order alone. `as_of` has its own claims, about `coming_dates` and `coming_host`.
pub spec fn ends_turns(
  before: State,
  after: State,
  circle_id: Text,
  id: Text,
  clock: LocalTime,
) -> Bool {
  before.circles.row(circle_id) is some(earlier)
    and after.circles.row(circle_id) is some(later)
    and earlier.members.has(id)
    and not later.rotation.order.has(id)
    and later.dates == coming_dates(earlier, clock)
    and if earlier.is_sound() {
      later.rotation.keeps_order_of(earlier.as_of(clock).rotation, id)
    }
}

// Whether this change took the household out of the circle, and nobody else.
pub spec fn takes_out(before: State, after: State, circle_id: Text, id: Text) -> Bool {
  before.circles.row(circle_id) is some(earlier)
    and after.circles.row(circle_id) is some(later)
    and every member: Text {
      later.members.has(member) == (earlier.members.has(member) and member != id)
    }
}

// ## Admissions

pub spec fn leads(db: State, account_id: Str, circle_id: Text) -> Bool {
  db.circles.row(circle_id) is some(circle)
    and circle.members.has(circle.leader_id)
    and owns(db, account_id, circle.leader_id)
}

// Whether this change added the household to the circle, as the brief says that it should. One that
// isn't at the end follows a host, or doesn't host.
pub spec fn admits(
  before: State,
  after: State,
  circle_id: Text,
  id: Text,
  is_at_the_end: Bool,
  clock: LocalTime,
) -> Bool {
  before.circles.row(circle_id) is some(earlier)
    and after.circles.row(circle_id) is some(later)
    and later.members == earlier.members + [id]
    and everyone_fits(after.households, later.members, later.rotation.order)
    and keeps_next_three(earlier, later, clock)
    and if is_at_the_end { hosts_after_everyone(earlier, later, id, clock) }
}

pub spec fn is_open_to_answer(db: State, id: Text, circle_id: Text) -> Bool {
  db.requests.row((id, circle_id))?.status == :waiting and not is_disabled(db, id)
}

// Whether they'd follow one of the circle's hosts, or go at the end and the turn shown still
// stands.
pub spec fn may_be_placed(
  circle: Circle,
  follows: Text?,
  shown_at: LocalTime?,
  clock: LocalTime,
) -> Bool {
  if follows is some(host) { return circle.rotation.order.has(host) }
  then = shown_at else return true
  not coming_dates(circle, then).has(then.date)
    or newcomers_turn(circle, then) - coming_dates(circle, then).size
      == newcomers_turn(circle, clock) - coming_dates(circle, clock).size
}

// Whether they went where the leader chose and got the turn that was shown, with the others in the
// same sequence.
pub spec fn is_placed(
  earlier: Circle,
  later: Circle,
  id: Text,
  follows: Text?,
  shown_at: LocalTime?,
  clock: LocalTime,
) -> Bool {
  keeps_sequence(earlier, later, id, clock)
    and (if follows is some(host) {
      earlier.rotation.order.has(host) and follows_host(later, id, host, clock)
    })
    and if shown_at is some(then) and no_day_has_come(earlier, then, clock) {
      gets_turn_shown(earlier, later, id, follows, then, clock)
    }
}

// ## Addresses

// Whether it's the account's own household, or is in the same circle as the account's own.
pub spec fn may_see_address(db: State, account_id: Str, household_id: Text) -> Bool {
  owns(db, account_id, household_id) or any circle_id: Text {
    db.circles.row(circle_id) is some(circle)
      and circle.members.has(household_id)
      and circle.members.any(id => owns(db, account_id, id))
  }
}

// ## Mail

pub spec fn may_mail(db: State, account_id: Text, household_id: Text) -> Bool {
  owns(db, account_id, household_id) and db.disabled.row(account_id) is none
}

pub spec fn may_remind(db: State, account_id: Text, household_id: Text, circle_id: Text) -> Bool {
  may_mail(db, account_id, household_id)
    and db.reminders_off.row(account_id) is none
    and db.circles.row(circle_id) is some(circle)
    and circle.members.has(household_id)
}

pub spec fn is_true_word(word: Word, date: Date, circle: Circle, clock: LocalTime) -> Bool {
  turn = coming_dates(circle, clock).find(date)
    else return word is :off and not is_over(circle, date, clock)
  word is :on(plan)
    and plan.starts_at == circle.profile.starts_at
    and plan.host_id == coming_host(circle, clock, turn)
}

// Whether the date has passed, or its gathering has begun.
pub spec fn is_over(circle: Circle, date: Date, clock: LocalTime) -> Bool {
  not coming_dates(circle, clock).has(date)
    and (date < clock.date or held_by(circle, date, clock) is not none)
}

// Whether the last word that this household had of a date is wrong, and the date isn't over.
pub spec fn is_misinformed(
  db: State,
  circle_id: Text,
  household_id: Text,
  date: Date,
  clock: LocalTime,
) -> Bool {
  db.circles.row(circle_id) is some(circle)
    and not is_over(circle, date, clock)
    and db.told.row((circle_id, household_id, date))?.last_word is some(word)
    and not is_true_word(word, date, circle, clock)
}
