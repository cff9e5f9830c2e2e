// The parish office, which sees how the circles are doing, but none of their addresses.
import calls { Edit }
import fields
import tzdata
import zone { LocalTime }
import server/backend { Now, Staff, User }
import ./brief
import ./circle { Circle }
import ./fit
import ./matching
import ./roster
import ./state { Parish, State }

export query name(_user: User?, db: State) -> Text by anyone { db.parish.name }

pub data Candidate { key id: Text, name: Text }

pub data CircleRow {
  id: Text,
  name: Text,
  leader: Text,
  needs_leader: Bool,
  households: Int,
  people: Int,
  spare_room: Int,
  waiting: Int,
  dates_left: Int,
  could_lead: List<Candidate>,
}

// `asked` names the circle whose answer they're waiting for, if any.
pub data SeekerRow {
  id: Text,
  name: Text,
  neighborhood: Text,
  people: Int,
  suggestions: Int,
  asked: Text,
}

pub CircleRow is fields.Fields
pub SeekerRow is fields.Fields

pub data Settings { name: state.ParishName, time_zone: Text }

fn settings_of(db: State) -> Settings {
  Settings { name: db.parish.name, time_zone: db.parish.time_zone }
}

pub data Overview { parish: Settings, circles: List<CircleRow>, seekers: List<SeekerRow> }

export query overview(_: Staff, db: State, now: Now) -> Overview {
  claim if succeeds { result.seekers.all(it => not brief.is_disabled(db, it.id)) }

  clock = db.clock(now)
  seekers =
    db.households.all().keys().filter(id => db.circle_of(id) is none and not db.is_disabled(id))
  Overview {
    parish: settings_of(db),
    circles: db.circles.all().keys().map(id => circle_row(db, id, db.circle(id).as_of(clock))),
    seekers: seekers.map(id => seeker_row(db, id, clock)),
  }
}

fn circle_row(db: State, id: Str, circle: Circle) -> CircleRow {
  homes = db.homes(circle)
  CircleRow {
    id,
    name: circle.profile.name,
    leader: db.household(circle.leader_id).name,
    needs_leader: db.is_disabled(circle.leader_id),
    households: circle.members.size,
    people: fit.headcount(homes),
    spare_room: fit.spare_room(homes),
    waiting: db.waiting_for(id).size,
    dates_left: circle.dates.size,
    could_lead: circle.members
      .filter(member => member != circle.leader_id and db.household(member).account_id is not none)
      .filter(member => not db.is_disabled(member))
      .map(member => Candidate { id: member, name: db.household(member).name }),
  }
}

fn seeker_row(db: State, id: Str, clock: LocalTime) -> SeekerRow {
  household = db.household(id)
  SeekerRow {
    id,
    name: household.name,
    neighborhood: household.neighborhood,
    people: household.people,
    suggestions: matching.matches_for(db, id, clock).suggestions.size,
    asked: if db.waiting_request(id) is some(((_, circle_id), _)) {
      Text(db.circle(circle_id).profile.name)
    } else {
      ""
    },
  }
}

export query time_zones(_: Staff) -> List<Text> { tzdata.names() }

export mutation update(_: Staff, edit db: State, change: Edit<Settings>) -> Settings {
  Settings { name: parish_name, time_zone } = change.over(settings_of(db))
  if tzdata.load(time_zone) is none { fail calls.invalid("Choose a time zone from the list.") }
  db.parish = Parish { name: parish_name, time_zone }
  settings_of(db)
}

// For when a leader can no longer hand the circle over themselves.
export mutation name_leader(_: Staff, edit db: State, circle_id: Text, household_id: Text) {
  if not db.circles.has(circle_id) { fail calls.not_found("That circle no longer meets.") }
  roster.set_leader(edit db, circle_id, household_id)
}

export mutation close_circle(_: Staff, edit db: State, circle_id: Text) {
  if db.circles.has(circle_id) { roster.disband(edit db, circle_id) }
}
