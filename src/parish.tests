import test_tabs { css }
import time
import server/scenarios { TestClient, move_clock, stored_rows, wait }
import ./account { signed_in }
import ./answering { applicant_to, hosts_of }
import ./asking
import ./circle { day }
import ./circles { circle_of, id_of_own_circle, start_at }
import ./dates
import ./households { home, newcomer }
import ./listing
import ./main { play, skip_to_utc }
import ./outbox { Inbox, gist, readers }
import ./roster
import ./sample_circle { Mikael, mikael, mikael_from_march, monthly }

pub fn set_zone(time_zone: Str) {
  office = signed_in("admin")
  saved = office.send(Server.parish.overview()).parish
  _ = office.send(Server.parish.update(Edit.of(saved, Settings { ..saved, time_zone })))
}

test "a gathering begins, and is shown until midnight, by the parish's own clocks" with scenarios {
  play(() => {
    almaz = mikael_from_march().almaz
    admin = signed_in("admin")
    first = admin.send(Server.parish.overview()).parish
    expect admin.send(Server.parish.update(Edit.of(first, Settings {
      ..first,
      time_zone: "Mars",
    }))) fails _

    _ = admin.send(Server.parish.update(Edit.of(first, Settings {
      ..first,
      time_zone: "America/New_York",
    })))

    move_clock(35h)  // It's now 3 in the afternoon in New York, on the day of Almaz's turn.
    expect not circle_of(almaz).gatherings[0].is_held
    move_clock(1h)
    expect circle_of(almaz).gatherings[0].is_held
    move_clock(7h)
    expect hosts_of(almaz) == "ABCABC"
    move_clock(1h)
    expect hosts_of(almaz) == "BCABC"
  })
}

test "the parish's day follows its clocks, east or west and in summer time" {
  (time_zone, midnight, today) = each(
    ("Africa/Addis_Ababa", "2027-12-31T21:00:00Z", "2028-01-01"),
    ("America/Los_Angeles", "2027-03-14T08:00:00Z", "2027-03-14"),
    ("America/Los_Angeles", "2027-03-15T07:00:00Z", "2027-03-15"),
    ("America/Los_Angeles", "2027-11-08T08:00:00Z", "2027-11-08"),
    ("America/Los_Angeles", "2050-07-01T07:00:00Z", "2050-07-01"),
  )
  var db = State {}
  db.parish.time_zone = time_zone
  now = time.parse(midnight) else panic("not a time")
  expect db.today(now) == day(today)
  expect db.today(now - 1ms) == day(today).plus_days(-1)
}

test "the parish's clock stands still through the hour that repeats when summer time ends" {
  (utc, expected) =
    each(("05:30", "01:30"), ("06:00", "01:59"), ("06:59", "01:59"), ("07:00", "02:00"))
  var db = State {}
  db.parish.time_zone = "America/New_York"
  clock = db.clock(time.parse("2027-11-07T{utc}:00Z") else panic("not a time"))
  expect clock.date == day("2027-11-07") and "{clock.time}".starts_with(expected)
}

test "closing a circle frees its members and applicants, and forgets its listings" with scenarios {
  is_by_office = each(true, false)
  play(() => {
    Mikael { almaz, bekele, .. } = mikael_from_march()
    admin = signed_in("admin")
    almaz.send(Server.listing.add(id_of_own_circle(almaz), false, home("Elder", 1, 0)))
    hana = applicant_to(almaz, home("Hana", 3, 12))
    closing = Server.parish.close_circle(admin.send(Server.parish.overview()).circles[0].id)
    expect bekele.post_call(closing).status() == 403
    expect bekele.post_call(Server.roster.close(id_of_own_circle(bekele))).status() == 403

    if is_by_office {
      admin.send(closing)
    } else {
      almaz.send(Server.roster.close(id_of_own_circle(almaz)))
    }

    expect bekele.send(Server.circles.mine()) is none and hana.send(Server.asking.waiting()) is none
    expect stored_rows("contacts").size == 4 and stored_rows("requests").is_empty()
  })
}

test "the office reads each circle's figures, and names a new leader" with scenarios, test_tabs {
  set_time_limit(120s)
  play(() => {
    almaz = mikael_from_march().almaz
    _ = (applicant_to(almaz, home("Hana", 3, 12)), newcomer(home("Yonas", 6, 12, "Shaw")))
    tab = signed_in("admin").open_tab("/")
    tab.click("Parish")
    expect tab.texts(css(".stats dd")) == ["1", "3", "2"]
    expect tab.texts(css("#circles tbody :is(th, td)")).filter(it => it != "")
      == ["Mikael", "Almaz", "3", "9", "5", "1", "6"]
    expect tab.texts(css("#seekers tbody :is(th, td)")).filter(it => it != "")
      == ["Hana", "Takoma", "Mikael", "3", "1", "Yonas", "Shaw", "6", "0"]
    tab.click("Options for Mikael")
    tab.click("Make Chaltu leader")
    tab.click("Change leader")
    expect tab.has_text(css("#circles table"), "Chaltu")
    expect almaz.send(Server.circles.leadership()) is :follows
  })
}

// ## A new time zone

// As in "03-02 Almaz".
fn schedule_of(member: TestClient) -> List<Text> {
  circle_of(member).gatherings.map(it => "{"{it.date}"[5..]} {it.host.details.name}")
}

test "setting the zone doesn't call off a gathering that UTC had left behind"
    with scenarios, test_tabs {
  play(() => {
    circle = mikael(dates: monthly("2027-03-02", 4), zone: "UTC")
    var inbox = Inbox()
    start_at(circle.chaltu, 18)
    expect readers(inbox.after()) == ["almaz", "bekele", "chaltu"]

    skip_to_utc("03-03T01:15")
    circle.chaltu.send(Server.dates.add(circle.id, [day("2027-09-02")]))
    set_zone("America/Los_Angeles")
    expect gist(inbox.after()) == []
    later: List<Text> = ["04-02 Bekele", "05-02 Chaltu", "06-02 Almaz", "09-02 Bekele"]
    expect schedule_of(circle.bekele) == ["03-02 Almaz"] + later

    skip_to_utc("03-03T07:59")
    tab = circle.bekele.open_tab("/")
    expect tab.is_visible("Today's gathering") and tab.is_visible("Tuesday, March 2, 2027")
    expect tab.texts(css("span.place > *")) == ["At the home of Almaz", "12 Almaz Street"]
    wait(65s)
    expect tab.is_visible("Friday, April 2, 2027") and schedule_of(circle.bekele) == later
    tab.close()
    expect gist(inbox.after(6h)) == []
  })
}

table Place  | zone: Str {
  kiritimati | "Pacific/Kiritimati"
  addis      | "Africa/Addis_Ababa"
  greenwich  | "UTC"
  california | "America/Los_Angeles"
  baker      | "Etc/GMT+12"
}

type Hours = Int where 0 <= it <= 24

// Some hours pass, the leader saves a change in one zone, and the office then sets another.
data Move { hours: Hours, from: Place, to: Place }

type Moves = List<Move> where 1 <= it.size <= 4

// The circle meets on three days in a row, so that one move can bring several back.
fn move_between_zones(starts_at: time.Hour, moves: [Move]) {
  circle = mikael(dates: ["02", "03", "04"].map(it => day("2027-03-{it}")), zone: "UTC")
  planned: List<Text> = ["03-02 Almaz", "03-03 Bekele", "03-04 Chaltu"]
  var inbox = Inbox()
  start_at(circle.chaltu, starts_at)
  expect readers(inbox.after()) == ["almaz", "bekele", "chaltu"]
  skip_to_utc("03-03T00:00")
  for move in moves {
    move_clock(1h * move.hours)
    set_zone(move.from.zone)
    start_at(circle.chaltu, starts_at)
    set_zone(move.to.zone)
    today = "{circle_of(circle.bekele).today}"
    expect schedule_of(circle.bekele) == planned.filter(it => it[..5] >= today[5..])
    expect not inbox.after(6m).any(it => it.subject.contains("change") or it.text.contains(" off."))
  }
}

test "however the zone moves, each gathering is shown until its midnight, and none is called off" (
  starts_at: time.Hour,
  moves: Moves,
) with scenarios {
  set_time_limit(120s)
  play(() => move_between_zones(starts_at, moves))
}

test "no time zone is more than two days behind another" {
  now = day("2027-03-02").start_of_day() + 30m + 1h * each(0..24)
  today = tzdata.names().filter_map(name => tzdata.load(name)?.to_local(now).date).sorted()
  expect time.days_between(today[0], today[today.size - 1]) <= 2
}

test "a gathering that the zone has made tomorrow's isn't shown as today's, or added again"
    with scenarios, test_tabs {
  play(() => {
    circle = mikael(dates: [day("2027-03-02")], zone: "Africa/Addis_Ababa")
    start_at(circle.chaltu, 9)
    skip_to_utc("03-02T07:00")
    circle.chaltu.send(Server.dates.add(circle.id, [day("2027-04-02")]))
    set_zone("America/Los_Angeles")
    tab = circle.bekele.open_tab("/")
    expect tab.is_visible("Next gathering") and tab.is_visible("Yekatit 23 · Tomorrow")
    expect circle.chaltu.send(Server.dates.add(circle.id, [day("2027-03-02")])) fails e
      and e.message.contains("too late")
    expect schedule_of(circle.bekele) == ["03-02 Almaz", "04-02 Bekele"]
  })
}

test "the longest move of the zone brings back three days' gatherings" with scenarios {
  play(() => move_between_zones(0, [Move { hours: 10, from: :kiritimati, to: :baker }]))
}
