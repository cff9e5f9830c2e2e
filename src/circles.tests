import test_tabs { BrowserTab, css, wait }
import time
import server/scenarios { TestClient, move_clock }
import ./account { signed_in }
import ./answering { hosts_of, welcomed_by }
import ./circle { profile_of }
import ./households { Details, change_home, home, newcomer }
import ./main { play, skip_to_new_york, skip_to_utc }
import ./outbox { inbox_at, readers }
import ./people { invited }
import ./roster { member_id }
import ./sample_circle { Mikael, everyone, mikael, mikael_from_march }

// Returns the leader of a new circle, whose only household is their own.
pub fn founder(details: Details, profile: Profile) -> TestClient {
  (leader, _) = invited(details.name.lower_ascii(), :leader)
  leader.send(Server.households.create(details))
  leader.send(Server.circles.start(profile))
  leader
}

pub fn circle_of(client: TestClient) -> MyCircle {
  client.send(Server.circles.mine()) else panic("they have no circle")
}

pub fn id_of_own_circle(client: TestClient) -> Text { circle_of(client).id }

pub fn change_profile(leader: TestClient, profile: Profile, may_begin: Bool = false) {
  _ = leader.send(Server.circles.update(Edit.of(circle_of(leader).profile, profile), may_begin))
}

pub fn start_at(leader: TestClient, hour: time.Hour, may_begin: Bool = false) {
  saved = circle_of(leader).profile
  starts_at = time.TimeOfDay { ..saved.starts_at, hour }
  change_profile(leader, Profile { ..saved, starts_at }, may_begin: may_begin)
}

test "a leader starts one circle, and is its first host" with scenarios {
  play(() => {
    almaz = founder(home("Almaz", 2, 20), profile_of("Mikael"))
    [only] = circle_of(almaz).members else panic("there should be one member")
    expect only.is_me and only.is_leader and only.next_turn?.gatherings_before == 0
    expect almaz.send(Server.circles.start(profile_of("Another"))) fails e
      and e.message == "You're already in a circle."
  })
}

test "someone who isn't a leader can't start a circle" with scenarios {
  play(() => {
    hana = newcomer(home("Hana", 3, 12))
    expect hana.send(Server.circles.start(profile_of("Mikael"))) fails e and e.kind is :forbidden
    expect hana.send(Server.circles.mine()) is none
  })
}

// ## Through the page

test "a member reads where the next gathering is, and whose turn follows"
    with scenarios, test_tabs {
  play(() => {
    Mikael { almaz, chaltu, .. } = mikael_from_march()
    _ = welcomed_by(almaz, home("Dawit", 1, 20))
    almaz.send(Server.roster.excuse(member_id(almaz, "Dawit")))
    move_clock(48h)

    tab = chaltu.open_tab("/")
    expect tab.is_visible("Friday, April 2, 2027") and tab.is_visible("Megabit 24 · In 30 days")
    expect tab.texts(css("span.place > *")) == ["At the home of Bekele", "12 Bekele Street"]
    expect tab.texts(css("dd")) == ["Sun, May 2, 2027", "6 guests"]
    expect tab.texts(css(".gatherings div > span"))
      == ["Bekele", "Chaltu", "Almaz", "Bekele", "Chaltu"]
    expect tab.texts(css(".gatherings small"))[1] == "Sun, May 2, 2027 · Miyazya 24"
    expect tab.texts(css(".members div > span")) == ["Bekele", "Chaltu", "Almaz", "Dawit"]
    expect tab.texts(css(".members .badge")) == ["Leader", "Doesn't host"]

    expect tab.texts(css("figure svg > text")) == ["10 people", "4 households"]
    expect tab.texts(css(".seat .name")) == ["Bekele", "You", "Almaz"]
    expect tab.attribute(css(".seat.next > g"), "transform") == "translate(0 -95)"
    expect tab.attribute(css(".seat.mine .name"), "x") == "103"
  })
}

test "once today's gathering has begun it's still shown, and its host's next turn is a later one"
    with scenarios, test_tabs {
  play(() => {
    almaz = mikael_from_march().almaz
    skip_to_utc("03-02T21:00")
    tab = almaz.open_tab("/")
    expect tab.is_visible("Today's gathering") and tab.is_visible("Tuesday, March 2, 2027")
    expect tab.texts(css("span.place > *")) == ["At your home", "12 Almaz Street"]
    expect tab.texts(css("dd"))[0] == "Wed, Jun 2, 2027"
    expect tab.texts(css(".gatherings .badge")) == ["Has begun", "Your turn"]
    expect tab.texts(css(".seat .name")) == ["Bekele", "Chaltu", "You"]
  })
}

test "members are told when the circle outgrows a home" with scenarios, test_tabs {
  play(() => {
    Mikael { almaz, chaltu, .. } = mikael_from_march()
    tab = almaz.open_tab("/")
    change_home(chaltu, home("Chaltu", 9, 15))
    wait(5s)
    expect tab.count(css(".alert")) == 0
    change_home(chaltu, home("Chaltu", 10, 15))
    wait(5s)
    expect tab.has_text(
      css(".alert"),
      "At 15 people, the circle no longer fits in the home of Bekele.",
    )
  })
}

test "a member who leaves no longer sees the addresses" with scenarios, test_tabs {
  play(() => {
    tab = mikael_from_march().bekele.open_tab("/")
    expect tab.screen().contains("12 Chaltu Street")
    tab.click("Leave this circle")
    tab.click("Leave")
    expect tab.is_visible("Selam, Bekele") and not tab.screen().contains("Street")
  })
}

test "a leader starts a circle, and later stops taking requests" with scenarios, test_tabs {
  play(() => {
    (almaz, _) = invited("almaz", :leader)
    almaz.send(Server.households.create(home("Almaz", 2, 20)))
    tab = almaz.open_tab("/")
    tab.click("Start a circle")
    tab.type("Circle name", "Gabriel")
    tab.type("Monthly feast", "gabriel")
    tab.type("Neighborhood", "Shaw")
    tab.type("Gatherings start at", "15:30")
    tab.click("Start this circle")
    hana = newcomer(home("Hana", 3, 12)).open_tab("/")
    expect hana.has_text(css(".suggestion"), "In honor of Kidus Gabriel · Shaw · Meets at 3:30")
    expect not hana.is_visible("Start a circle")

    tab.click("Details")
    tab.click("Take requests to join")
    tab.click("Save")
    wait(5s)
    expect hana.count(css(".suggestion")) == 0
  })
}

// ## A starting time that has already come

const question = "Begin today's gathering now?"

// Returns Chaltu, and her tab with the circle's details.
fn open_details_at(at: Str) -> (TestClient, BrowserTab) {
  skip_to_new_york(at)
  chaltu = signed_in("chaltu")
  (copy chaltu, chaltu.open_tab("/lead?topic=details"))
}

fn save_starting_time(tab: BrowserTab, starts_at: Str) {
  tab.type("Gatherings start at", starts_at)
  tab.click("Save")
}

test "a leader is asked before a save begins today's gathering, and can back out"
    with scenarios, test_tabs {
  play(() => {
    _ = mikael()
    var inbox = inbox_at("03-30T09:00", reminded: everyone)
    (chaltu, tab) = open_details_at("04-02T11:00")
    before = circle_of(chaltu)
    tab.type("Neighborhood", "Shaw")
    save_starting_time(tab, "06:00")
    expect tab.is_visible(question) and tab.has_text(css("dialog"), "6:00")
    expect tab.has_text(
      css("dialog"),
      "This can't be undone, and nobody will be emailed about today's gathering.",
    )

    tab.click("Cancel")
    expect circle_of(chaltu) == before and not tab.screen().contains("are saved")
    save_starting_time(tab, "18:00")
    expect not tab.is_visible(question) and circle_of(chaltu).profile.neighborhood == "Shaw"
    tab.close()
    mails = inbox.after()
    expect readers(mails) == ["almaz", "bekele", "chaltu"]
    expect mails.all(it => it.text.contains("Almaz hosts. It now starts at 18:00."))
  })
}

test "if she goes on, today's gathering has begun" with scenarios, test_tabs {
  play(() => {
    _ = mikael()
    var inbox = inbox_at("03-30T09:00", reminded: everyone)
    (chaltu, tab) = open_details_at("04-02T11:00")
    save_starting_time(tab, "06:00")
    tab.click("Begin it now")
    expect tab.screen().contains("The circle's details are saved.")
    expect circle_of(chaltu).gatherings[0].is_held and hosts_of(chaltu) == "ABCAB"

    save_starting_time(tab, "18:00")
    expect circle_of(chaltu).profile.starts_at.hour == 18
      and circle_of(chaltu).gatherings[0].is_held
    tab.close()
    expect inbox.after().is_empty()
  })
}

test "she isn't asked on another day, or once the gathering has begun" with scenarios, test_tabs {
  at = each("04-01T11:00", "04-02T17:00")
  play(() => {
    _ = (mikael(), inbox_at("03-30T09:00", reminded: everyone))
    (chaltu, tab) = open_details_at(at)
    save_starting_time(tab, "06:00")
    expect not tab.is_visible(question) and circle_of(chaltu).profile.starts_at.hour == 6
  })
}

test "she's asked if the time has come by when her save arrives" with scenarios, test_tabs {
  play(() => {
    _ = (mikael(), inbox_at("03-30T09:00", reminded: everyone))
    (chaltu, tab) = open_details_at("04-02T10:59")
    wait(50s)
    tab.set_network(:offline)
    save_starting_time(tab, "11:00")
    wait(15s)
    tab.set_network(:ok)
    wait(10s)
    expect tab.is_visible(question) and circle_of(chaltu).profile.starts_at.hour == 16
  })
}

table Hour  | text: Str {
  midnight  | "00:00"
  eleven    | "11:00"
  just_past | "11:01"
  four      | "16:00"
  late      | "23:58"
}

type Saves = List<Hour> where 1 <= it.size <= 3

test "a save asks exactly when it would begin a gathering, and none begins unless she goes on" (
  at: Hour,
  is_the_day_before: Bool,
  saves: Saves,
) with scenarios, test_tabs {
  set_time_limit(120s)
  play(() => {
    _ = (mikael(), inbox_at("03-30T09:00", reminded: everyone))
    (chaltu, tab) = open_details_at("04-0{2 - Int(is_the_day_before)}T{at.text}")
    is_to_come = not is_the_day_before and at.text < "16:00"
    for number, starts_at in saves {
      before = circle_of(chaltu)
      tab.type("Circle name", "Mikael {number}")
      save_starting_time(tab, starts_at.text)
      expect tab.is_visible(question) == (is_to_come and starts_at.text <= at.text)
      if tab.is_visible(question) {
        tab.click("Cancel")
        expect circle_of(chaltu) == before
      } else {
        expect "{circle_of(chaltu).profile.starts_at}".starts_with(starts_at.text)
        expect circle_of(chaltu).gatherings == before.gatherings
      }
    }
  })
}
