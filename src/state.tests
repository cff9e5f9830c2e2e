// These tests break each rule in `State.rules` on purpose. The mutations never do, so nothing else
// would notice if a rule were weakened or removed.
import ./circle { Held, clock_at, day, profile_of }
import ./mail_trouble
import ./notices
import ./roster
import ./rotation { Rotation }

// Changes here are made as this day begins.
const march_2 = clock_at("2027-03-02T00:00")

fn home_of(account_id: Text?) -> Household {
  Household { account_id, name: "A household", neighborhood: "Takoma", people: 2, guest_room: 10 }
}

fn circle_with(members: [Text]) -> Circle {
  Circle {
    profile: profile_of("Mikael"),
    leader_id: members[0],
    members,
    rotation: Rotation { order: members },
  }
}

fn request_that_is(status: Status) -> Request {
  Request { asked_on: day("2027-03-01"), note: "", status }
}

// Almaz leads a circle that Bekele is in, and that Hana has asked to join. She declined Yonas on
// March 1. Dawit leads another, and has listed a household in it.
pub fn small_parish() -> State {
  var db = State {}
  db.households.put("a", home_of("almaz"))
  db.households.put("b", home_of("bekele"))
  db.households.put("h", home_of("hana"))
  db.households.put("y", home_of("yonas"))
  db.households.put("d", home_of("dawit"))
  db.households.put("l", home_of(none))
  db.circles.put("1", circle_with(["a", "b"]))
  db.circles.put("9", circle_with(["d", "l"]))
  db.requests.put(("h", "1"), request_that_is(:waiting))
  db.requests.put(("y", "1"), request_that_is(:declined(day("2027-03-01"), "")))
  db.notices.put(("y", "1"), Notice {
    circle_name: "Mikael",
    ending: :declined(day("2027-03-01"), ""),
  })

  db
}

// Returns the name of the rule that stops `user_id` from making this edit, or "" if none does.
fn refusal(
  user_id: Str,
  role: Role = :member,
  today: Str = "2027-03-02",
  before: State = small_parish(),
  make_edit: fn(edit State),
) -> Text {
  var after = copy before, tx = saved_state.fake_tx(user_id, day(today).start_of_day(), role.rank())
  make_edit(edit after)
  saved_state.run_rules(before, after, edit tx)
  if tx.broken_rule is some(broken) { "{broken.text()}" } else { "" }
}

test "only staff can set someone else's name" {
  expect refusal("almaz", db => db.names.put("almaz", "Almaz")) == ""
  expect refusal("bekele", :staff, db => db.names.put("almaz", "Almaz")) == ""
  expect refusal("bekele", db => db.names.put("almaz", "Almaz")).contains("someone else's name")
}

test "nobody turns another's reminders off or on" {
  var before = small_parish()
  before.reminders_off.put("hana", ())
  expect refusal("almaz", db => db.reminders_off.put("almaz", ())) == ""
  expect refusal("zed", :admin, db => db.reminders_off.put("almaz", ())).contains("reminders")
  expect refusal("zed", :admin, before: before, db => db.reminders_off.remove("hana"))
    .contains("reminders")
}

test "an account isn't listed as disabled unless it is" {
  expect refusal("zed", :admin, db => db.disabled.put("hana", ())).contains("disabled accounts")
}

test "a disabled household isn't admitted, answered or made leader, and its circle isn't asked" {
  var before = small_parish()
  for account_id in ["hana", "bekele", "dawit"] { before.disabled.put(account_id, ()) }
  (with_hana, led_by_bekele) =
    (before.circle("1").with_member("h", march_2), Circle { ..before.circle("1"), leader_id: "b" })
  expect refusal("almaz", before: before, db => db.circles.put("1", each(with_hana, led_by_bekele)))
    .contains("admitted or made leader")

  answer = each(Status.welcomed, :declined(march_2.date, ""))
  expect refusal("almaz", before: before, db => db.settle_request("h", "1", answer))
    .contains("asked or answered")
  expect refusal(
    "yonas",
    before: before,
    db => db.requests.put(("y", "9"), request_that_is(:waiting)),
  ).contains("asked or answered")
}

test "only its keeper can change a household" {
  rule = "only its keeper"
  larger = Household { ..home_of("almaz"), people: 3 }
  contact = Private("a", Contact { address: "1 Elm Street", phone: "" })
  expect refusal("almaz", db => db.households.put("a", larger)) == ""
  expect refusal("almaz", db => db.contacts.put("a", contact)) == ""
  expect refusal("zed", :admin, db => db.households.put("a", larger)).contains(rule)
  expect refusal("zed", :admin, db => db.contacts.put("a", contact)).contains(rule)
  expect refusal("zed", db => db.households.put("a", home_of("zed"))).contains(rule)
  expect refusal("zed", db => db.households.put("w", home_of("worku"))).contains(rule)
}

test "a circle starts with just its leader" {
  rule = "starts with just its leader"
  expect refusal("hana", :leader, db => db.circles.put("2", circle_with(["h"]))) == ""
  expect refusal("hana", db => db.circles.put("2", circle_with(["h"]))).contains(rule)
  expect refusal("zed", :leader, db => db.circles.put("2", circle_with(["h"]))).contains(rule)
}

test "a circle's leader and hosts are its members, once each" {
  good = circle_with(["a", "b"])
  bad = each(
    Circle { ..good, leader_id: "h" },
    Circle { ..good, rotation: Rotation { order: ["a", "h"] } },
    Circle { ..good, rotation: Rotation { order: ["a", "b", "a"] } },
    Circle { ..good, rotation: Rotation { lead_in: ["b"], order: ["a"] } },
  )
  expect refusal("almaz", db => db.circles.put("1", bad)).contains("well formed")
  expect refusal("bekele", db => db.households.remove("b")).contains("isn't deleted")
}

test "only its leader can change a circle" {
  rule = "only its leader can change"
  changed = each(
    Circle { ..circle_with(["a", "b"]), dates: [day("2027-03-21")] },
    Circle { ..circle_with(["a", "b"]), rotation: Rotation { order: ["b", "a"] } },
    Circle { ..circle_with(["a", "b"]), profile: profile_of("Another name") },
  )
  expect refusal("almaz", db => db.circles.put("1", changed)) == ""
  expect refusal("bekele", :leader, db => db.circles.put("1", changed)).contains(rule)
  expect refusal("zed", :admin, db => db.circles.put("1", changed)).contains(rule)
}

test "nobody asks to join in another's name" {
  request = Request { asked_on: day("2027-03-01"), note: "Please" }
  expect refusal("hana", db => db.requests.put(("h", "1"), request)) == ""
  expect refusal("almaz", db => db.requests.put(("h", "1"), request)).contains("another's name")
}

test "nobody withdraws another's request" {
  (other, role) = each(("almaz", Role.leader), ("yonas", Role.member), ("zed", Role.admin))
  expect refusal("hana", db => db.settle_request("h", "1", :withdrawn)) == ""
  expect refusal(other, role, db => db.settle_request("h", "1", :withdrawn))
    .contains("another's name")
}

test "only a circle's leader answers its requests" {
  (other, role) = each(
    ("hana", Role.member),
    ("bekele", Role.member),
    ("dawit", Role.leader),
    ("zed", Role.admin),
  )
  declined = Status.declined(day("2027-03-02"), "")
  expect refusal("almaz", db => {
    db.settle_request("h", "1", declined)
    notices.add(edit db, "h", "1", :declined(day("2027-03-02"), ""))
  }) == ""

  expect refusal(other, role, db => db.settle_request("h", "1", each(declined, :welcomed)))
    .contains("leader answers")
}

test "only a waiting request is settled, and its words aren't changed" {
  rule = "settled once"
  declined = request_that_is(:declined(day("2027-03-02"), ""))
  reworded = Request { ..declined, note: "Something that Hana never wrote" }
  expect refusal("almaz", db => db.requests.put(("h", "1"), reworded)).contains(rule)
  expect refusal("almaz", db => db.requests.put(("y", "1"), declined)).contains(rule)
  expect refusal("almaz", db => db.requests.put(("d", "1"), declined)).contains(rule)
  expect refusal("yonas", db => db.settle_request("y", "1", :withdrawn)).contains(rule)
}

test "a request is only deleted with its circle" {
  (user_id, household_id) = (each("hana", "yonas", "almaz", "zed"), each("h", "y"))
  expect refusal(user_id, :admin, db => db.requests.remove((household_id, "1")))
    .contains("only deleted with")
  expect refusal("almaz", db => roster.disband(edit db, "1")) == ""
}

test "a decline stands for 30 days, from the day that it's made" {
  rule = "stands for 30 days"
  again = request_that_is(:waiting)
  expect refusal("yonas", today: "2027-03-30", db => db.requests.put(("y", "1"), again))
    .contains(rule)
  expect refusal("yonas", today: "2027-03-31", db => db.requests.put(("y", "1"), again)) == ""
  expect refusal("yonas", db => db.requests.put(("y", "9"), again)) == ""

  misdated = Status.declined(day(each("2027-03-01", "2027-03-03", "9999-12-31")), "")
  expect refusal("almaz", db => db.settle_request("h", "1", misdated)).contains(rule)
}

test "a decline or a closing leaves a notice" {
  declined = Status.declined(day("2027-03-02"), "After Fasika")
  expect refusal("almaz", db => db.settle_request("h", "1", declined)).contains("leaves a notice")
  expect refusal("almaz", db => {
    db.circles.remove("1")
    db.remove_requests_to("1")
  }).contains("leaves a notice")
}

test "a notice stays until its household's next request, and a decline for its 30 days too" {
  (today, has_asked) = (each("2027-03-30", "2027-03-31"), each(true, false))
  answer = refusal("yonas", today: today, db => {
    if has_asked { db.requests.put(("y", "9"), request_that_is(:waiting)) }
    db.notices.remove(("y", "1"))
  })

  expect if has_asked and today == "2027-03-31" { answer == "" } else { answer.contains("stays") }
  expect refusal("almaz", db => notices.add(edit db, "y", "1", :closed)).contains("stays")
}

test "nobody is admitted unless everyone fits" {
  guest_room = each(3, 4)
  answer = refusal("almaz", db => {
    db.households.put("a", Household { ..home_of("almaz"), guest_room })
    db.circles.put("1", db.circle("1").with_member("h", march_2))
  })

  expect if guest_room == 4 { answer == "" } else { answer.contains("everyone fits") }
}

test "an admission counts an excused household's people, but not its home" {
  (is_host, guest_room) = (each(true, false), each(3, 4))
  answer = refusal("almaz", db => {
    db.households.put("a", Household { ..home_of("almaz"), guest_room })
    db.households.put("e", Household { ..home_of(none), guest_room: 0 })
    db.circles.put("1", db.circle("1").with_member("e", march_2, is_host: is_host))
  })

  expect if guest_room == 4 and not is_host {
    answer == ""
  } else {
    answer.contains("everyone fits")
  }
}

test "an admission doesn't change the next three hosts, or their dates" {
  good = circle_with(["a", "b"]).with_member("h", march_2)
  bad = each(circle_with(["a", "b", "h"]), Circle { ..good, dates: [day("2027-03-21")] })
  expect refusal("almaz", db => db.circles.put("1", bad)).contains("next three hosts")
}

test "on a gathering's day, an admission doesn't change the three hosts after it" {
  var before = small_parish()
  circle = Circle { ..circle_with(["a", "b"]), dates: [march_2.date] }
  before.circles.put("1", circle)
  good = circle.with_member("h", march_2)
  bad = Circle { ..good, rotation: circle.rotation.with_host("h", 3) }
  expect refusal("almaz", before: before, db => db.circles.put("1", good)) == ""
  expect refusal("almaz", before: before, db => db.circles.put("1", bad))
    .contains("next three hosts")
}

test "a gathering that has begun keeps its host, and no other date uses up a turn" {
  var before = small_parish(), circle = circle_with(["a", "b"])
  (circle.dates, circle.profile.starts_at) = ([march_2.date, day("2027-04-02")], march_2.time)
  before.circles.put("1", circle)
  counted = circle.as_of(march_2)
  bad = each(
    circle.with_order(["b", "a"]),
    Circle { ..circle, dates: [day("2027-04-02")] },
    Circle { ..circle, profile: profile_of("Meets later") },
    Circle { ..counted, held: [Held { date: march_2.date, host_id: "b" }] },
    Circle { ..counted, held: [] },
    Circle { ..counted, dates: circle.dates },
    Circle { ..counted, dates: [day("2027-03-01")] },
  )
  good = counted.with_order(["a", "b"])
  expect refusal("almaz", before: before, db => db.circles.put("1", good)) == ""
  expect refusal("almaz", before: before, db => db.circles.put("1", bad)).contains("keeps its host")
}

test "a coming date only goes if its leader cancels or moves it" {
  var before = small_parish()
  before.circles.put("1", Circle { ..circle_with(["a", "b"]), dates: [day("2027-04-02")] })
  moved = Circle { ..circle_with(["a", "b"]), dates: [day("2027-04-09")] }
  (user_id, bad) = each(
    ("zed", moved),
    ("almaz", moved.with_order(["b", "a"])),
    ("almaz", Circle { ..moved, profile: profile_of("Another name") }),
  )
  expect refusal("almaz", before: before, db => db.circles.put("1", moved)) == ""
  expect refusal(user_id, :admin, before: before, db => db.circles.put("1", bad))
    .contains("canceled or moved")
}

test "a household is only admitted if it asked, and only by the leader" {
  expect refusal("almaz", db => db.circles.put("1", db.circle("1").with_member("y", march_2)))
    .contains("if it asked")
  expect refusal("hana", db => db.circles.put("1", db.circle("1").with_member("h", march_2)))
    .contains("only its leader")
  expect refusal("hana", :leader, db => db.circles.put("2", circle_with(["h", "y"])))
    .contains("just its leader")
}

test "only the office can change the parish's settings, or close another's circle" {
  expect refusal("almaz", :leader, db => { db.parish.time_zone = "Asia/Tokyo" })
    .contains("only the office")
  expect refusal("hana", :leader, db => db.circles.remove("1")).contains("only its leader")
  expect refusal("zed", :staff, db => db.circles.remove("1")) == ""
}

test "a member may take themselves out of a circle, and nobody else" {
  rule = "only its leader can change"
  without_bekele = circle_with(["a", "b"]).without_member("b")
  expect refusal("bekele", db => db.circles.put("1", without_bekele)) == ""
  expect refusal("dawit", :leader, db => db.circles.put("1", without_bekele)).contains(rule)
  expect refusal("zed", :admin, db => db.circles.put("1", without_bekele)).contains(rule)

  with_new_dates = Circle { ..without_bekele, dates: [day("2027-03-21")] }
  expect refusal("bekele", db => db.circles.put("1", with_new_dates)).contains(rule)
}

test "only the leader or the office names a new leader" {
  led_by_bekele = Circle { ..circle_with(["a", "b"]), leader_id: "b" }
  expect refusal("almaz", db => db.circles.put("1", led_by_bekele)) == ""
  expect refusal("zed", :staff, db => db.circles.put("1", led_by_bekele)) == ""
  expect refusal("bekele", :leader, db => db.circles.put("1", led_by_bekele))
    .contains("only its leader")
}

test "a household with no account is kept by its own circle's leader" {
  (other, role) = each(("almaz", Role.leader), ("bekele", Role.member), ("zed", Role.admin))
  larger = Household { ..home_of(none), people: 3 }
  contact = Private("l", Contact { address: "1 Elm Street", phone: "" })
  expect refusal("dawit", db => db.households.put("l", larger)) == ""
  expect refusal("dawit", db => db.contacts.put("l", contact)) == ""
  expect refusal(other, role, db => db.households.put("l", larger)).contains("only its keeper")
  expect refusal(other, role, db => db.contacts.put("l", contact)).contains("only its keeper")
}

test "the saved rows are tested in full when there were no households before, as at a start" {
  var db = State {}, tx = saved_state.fake_tx("", Moment.epoch(), 0)
  db.requests.put(("h", "1"), request_that_is(:waiting))
  saved_state.run_rules(db, db, edit tx)
  expect tx.broken_rule?.text() == "the saved rows agree with one another"
}

test "a waiting request is from a household with an account and no circle, to one that exists" {
  var db = small_parish()
  expect valid.has_valid_rows(db)
  key = each(("b", "1"), ("b", "9"), ("l", "1"), ("nobody", "1"), ("y", "nowhere"))
  db.requests.put(key, request_that_is(:waiting))
  expect not valid.has_valid_rows(db)
}

test "mail that was given up counts until another goes" {
  var before = small_parish()
  before.mails_given_up = 2
  expect refusal("", before: before, db => { db.mails_given_up = 0 }).contains("given up")
  expect refusal(
    "",
    before: before,
    db => mail_trouble.end_warning(edit db, march_2.date.start_of_day()),
  ) == ""
}
