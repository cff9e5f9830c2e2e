// Which circles a household without one could join.
import time { Date }
import unicode
import zone { LocalTime }
import server/backend { Now, User }
import ./access
import ./brief
import ./circle { Circle, Profile, Turn, When }
import ./fit
import ./household { Household }
import ./state { State }

pub const days_before_asking_again = 30
const last_date = Date { year: 9999, month: 12, day: 31 }

// A circle as a newcomer sees it. It names no member but the leader.
pub data Suggestion {
  key id: Text,
  profile: Profile,
  leader: Text,
  households: Int,
  people: Int,  // This leaves out the newcomer, so it's also how many guests they'd have.
  is_nearby: Bool,
  before_first_turn: List<When>,
  first_turn: Turn,
}

pub type Obstacle =
  | closed
  | cannot_answer  // Its leader's account is disabled.
  | circle_is_full
  | own_home_too_small(guests: Int)
  | declined(until: Date)

pub data Mismatch { key id: Text, profile: Profile, obstacle: Obstacle }
pub data Matches { suggestions: List<Suggestion> = [], mismatches: List<Mismatch> = [] }

export query matches(user: User, db: State, now: Now) -> Matches {
  // Whatever else decides it, a circle is only suggested if the user's own household would fit.
  claim if succeeds {
    every suggested in result.suggestions {
      db.circles.row(suggested.id) is some(circle) and any id: Text {
        brief.owns(db, user.id, id) and brief.would_fit(db, id, circle)
      }
    }
  }

  // A household that has no circle is offered exactly those that it may ask.
  claim every id: Text {
    if brief.owns(db, user.id, id) and brief.has_no_circle(db, id) {
      succeeds and every circle_id: Text {
        result.suggestions.any(it => it.id == circle_id)
          == brief.may_ask(db, id, circle_id, db.today(now))
      }
    }
  }

  // The first turn that they're shown is the one that a welcome would give them today.
  claim if succeeds {
    result.suggestions.all(it => shows_first_turn(db, it, db.clock(now)))
  }

  (id, _) = access.own_household(db, user) else return Matches {}
  if db.circle_of(id) is not none { return Matches {} }
  matches_for(db, id, db.clock(now))
}

spec fn shows_first_turn(db: State, shown: Suggestion, clock: LocalTime) -> Bool {
  db.circles.row(shown.id) is some(circle)
    and brief.is_newcomers_turn(shown.first_turn, circle, clock)
}

pub fn matches_for(db: State, household_id: Str, clock: LocalTime) -> Matches {
  claim every id: Text {
    result.suggestions.any(it => it.id == id) == brief.may_ask(db, household_id, id, clock.date)
  }

  claim result.suggestions.all(it => shows_first_turn(db, it, clock))

  household = db.household(household_id)
  var suggestions = List<Suggestion>(), mismatches = List<Mismatch>()
  ids = db.circles.all().keys()
  for done, id in ids {
    invariant every suggested in suggestions {
      brief.may_ask(db, household_id, suggested.id, clock.date)
    }

    invariant suggestions.all(it => shows_first_turn(db, it, clock))
    invariant every earlier in ids[..done] {
      if brief.may_ask(db, household_id, earlier, clock.date) {
        suggestions.any(it => it.id == earlier)
      }
    }

    circle = db.circle(id)
    match obstacle(db, household_id, id, clock.date) {
      some(found) => mismatches.push(Mismatch { id, profile: circle.profile, obstacle: found })
      none => suggestions.push(suggestion(db, household, id, circle.as_of(clock), clock))
    }
  }

  suggestions.sort_by(it => (not it.is_nearby, it.first_turn.when.day_number()))
  Matches { suggestions, mismatches }
}

// Returns what keeps a household from asking to join a circle, or none if nothing does.
pub fn obstacle(db: State, household_id: Str, circle_id: Str, today: Date) -> Obstacle? {
  claim (result is none) == brief.may_ask(db, household_id, circle_id, today)

  if db.requests.get((household_id, circle_id))?.status is some(:declined(day, _))
      and decline_stands(day, today) {
    return :declined(day_to_ask_again(day))
  }

  circle = db.circle(circle_id)
  if not circle.profile.is_open { return :closed }
  if db.is_disabled(circle.leader_id) { return :cannot_answer }
  lack_of_room(db, household_id, circle)
}

pub fn decline_stands(declined_on: Date, today: Date) -> Bool {
  time.days_between(declined_on, today) < days_before_asking_again
}

pub fn day_to_ask_again(declined_on: Date) -> Date {
  declined_on.plus_days(days_before_asking_again) else last_date
}

pub fn lack_of_room(db: State, household_id: Str, circle: Circle) -> Obstacle? {
  claim (result is none) == brief.would_fit(db, household_id, circle)

  homes = db.homes(circle)
  match fit.with_newcomer(homes, db.household(household_id).as_home()) {
    :fits => none
    :circle_is_full => :circle_is_full
    :own_home_too_small => :own_home_too_small(fit.headcount(homes))
  }
}

pub fn suggestion(
  db: State,
  household: Household,
  id: Str,
  circle: Circle,
  clock: LocalTime,
) -> Suggestion {
  turn = circle.newcomers_turn(clock)
  Suggestion {
    id,
    profile: circle.profile,
    leader: db.household(circle.leader_id).name,
    households: circle.members.size,
    people: fit.headcount(db.homes(circle)),
    is_nearby: is_same_place(household.neighborhood, circle.profile.neighborhood),
    before_first_turn: List.filled_by(turn, earlier => circle.turn(earlier).when),
    first_turn: circle.turn(turn),
  }
}

fn is_same_place(a: Str, b: Str) -> Bool { unicode.name_key(a) == unicode.name_key(b) }

// Forms offer these, so that neighbors spell their neighborhood alike.
export query neighborhoods(_user: User, db: State) -> List<Text> {
  names = db.circles.all().map(row => Text(row.value().profile.neighborhood.trim()))
  Map.of(names, name => (unicode.name_key(name), copy name)).values().sorted()
}
