pub fn day(text: Str) -> Date { Date.parse(text) else panic("not a date") }

pub fn clock_at(text: Str) -> LocalTime {
  moment = time.parse("{text}:00Z") else panic("not a time")
  LocalTime { date: time.date(moment), time: time.time_of_day(moment) }
}

pub fn profile_of(name: Str, neighborhood: Str = "Takoma") -> Profile {
  starts_at = time.TimeOfDay { hour: 16, minute: 0, second: 0, ms: 0 }
  Profile { name, patron: :mikael, neighborhood, starts_at, about: "" }
}

fn three_households() -> Circle {
  Circle {
    profile: profile_of("Mikael"),
    leader_id: "a",
    members: ["a", "b", "c"],
    rotation: Rotation { order: ["a", "b", "c"] },
    dates: [day("2027-03-21"), day("2027-04-25")],
  }
}

test "a gathering is the next one until its starting time, and then the turn passes" {
  expect three_households().as_of(clock_at("2027-03-21T15:59")) == three_households()
  later = three_households().as_of(clock_at(each("2027-03-21T16:00", "2027-03-22T00:00")))
  expect later.dates == [day("2027-04-25")] and later.rotation.host(0) == "b"
}

test "a date's stage, and what's still shown, are the same before and after counting off" {
  (at, date, stage, shown): (Text, Text, Stage, Int) = each(
    ("03-21T15:59", "03-21", :ahead, 0),
    ("03-21T16:00", "03-21", :over, 1),
    ("03-21T16:00", "03-22", :ahead, 1),
    ("03-22T15:59", "03-22", :ahead, 0),
    ("03-22T16:00", "03-22", :too_late, 0),
    ("03-23T00:00", "03-22", :over, 0),
  )
  clock = clock_at("2027-{at}")
  circle = each(three_households(), three_households().as_of(clock))
  expect circle.stage_of(day("2027-{date}"), clock) == stage
  expect circle.still_shown(clock)
    == List.filled(shown, Held { date: day("2027-03-21"), host_id: "a" })
}

test "the order stands still once the dates run out" {
  later = three_households().as_of(clock_at("9999-12-31T00:00"))
  expect later.rotation.host(0) == "c" and later.turn(0).when is :unscheduled
}

test "a turn beyond the last date is estimated at one gathering a month" {
  expect three_households().turn(1).when == :on(day("2027-04-25"))
  expect three_households().turn(2).when == :around(day("2027-05-25"))
  expect three_households().turn(11).when == :around(day("2028-02-25"))
}

test "a gathering that begins doesn't move the end of a circle of three, whose turns were settled" {
  (morning, evening) = (clock_at("2027-03-21T09:00"), clock_at("2027-03-21T21:00"))
  expect not three_households().has_end_moved(morning, evening)
  four = three_households().with_member("d", clock_at("2027-03-01T09:00"))
  expect four.has_end_moved(morning, evening) and not four.has_end_moved(morning, morning)
}

test "a circle that was saved with one held gathering, or none, keeps it" {
  Circle { profile, leader_id, members, rotation, dates, .. } = three_households()
  today = Held { date: day("2027-03-01"), host_id: "c" }
  (was, held): (Held?, List<Held>) = each((none, []), (today, [today]))
  saved = CircleV1 { profile, leader_id, members, rotation, dates, held: was }
  expect Circle.upgrade(saved) == Circle { ..three_households(), held }
}
