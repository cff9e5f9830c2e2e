pub fn day(text: Str) -> Date { Date.parse(text) else panic("not a date") }

pub fn profile_of(name: Str, neighborhood: Str = "Takoma") -> Profile {
  starts_at = time.TimeOfDay { hour: 16, minute: 0, second: 0, ms: 0 }
  Profile { name, patron: :mikael, neighborhood, starts_at, about: "" }
}

fn three_households() -> Circle {
  Circle {
    profile: profile_of("Mikael"),
    leader_id: "a",
    members: ["a", "b", "c"],
    rotation: Rotation { order: ["a", "b", "c"] },
    dates: [day("2027-03-21"), day("2027-04-25")],
  }
}

test "a gathering is still the next one on its own day, and then the turn passes" {
  expect three_households().as_of(day("2027-03-21")) == three_households()
  later = three_households().as_of(day("2027-03-22"))
  expect later.dates == [day("2027-04-25")] and later.rotation.host(0) == "b"
}

test "the order stands still once the dates run out" {
  later = three_households().as_of(day("9999-12-31"))
  expect later.rotation.host(0) == "c" and later.turn(0).when is :unscheduled
}

test "a turn beyond the last date is estimated at one gathering a month" {
  expect three_households().turn(1).when == :on(day("2027-04-25"))
  expect three_households().turn(2).when == :around(day("2027-05-25"))
  expect three_households().turn(11).when == :around(day("2028-02-25"))
}
