import tasks
import test_tabs { css, wait }
import server/scenarios { TestClient, kill, move_clock, start }
import ./account { signed_in }
import ./asking { ask_to_join, id_of_circle }
import ./circle { day, profile_of }
import ./circles { circle_of, founder, id_of_own_circle }
import ./dates
import ./households { change_home, home, newcomer }
import ./main { play, set_clock }
import ./matching { suggested_to }
import ./roster { led_by_chaltu, three_hosts }

pub fn seen_applicant(leader: TestClient, name: Str) -> Seen<Applicant> {
  waiting = leader.send(Server.answering.applications())
  Seen.of(waiting.first_where(it => it.applicant.name == name)?.applicant else panic("not waiting"))
}

// Returns a newcomer who has asked to join this leader's circle.
pub fn applicant_to(leader: TestClient, details: households.Details) -> TestClient {
  client = newcomer(details)
  ask_to_join(client, circle_of(leader).profile.name)
  client
}

pub fn welcomed_by(leader: TestClient, details: households.Details) -> TestClient {
  client = applicant_to(leader, details)
  leader.send(Server.answering.welcome(seen_applicant(leader, details.name)))
  client
}

// The initial of each coming gathering's host.
pub fn hosts_of(member: TestClient) -> Text {
  circle_of(member).gatherings.map(it => Text(it.host.details.name.first_bytes(1))).join("")
}

// Almaz has two people, and her circle meets on the 2nd of each month from March to August.
pub fn almaz_with_dates(guest_room: Int = 20) -> TestClient {
  almaz = founder(home("Almaz", 2, guest_room), profile_of("Mikael"))
  almaz.send(
    Server.dates.add(id_of_own_circle(almaz), List.filled_by(6, i => day("2027-0{i + 3}-02")))
  )
  almaz
}

test "each welcome leaves the next three hosts alone, even after a gathering" with scenarios {
  play(() => {
    almaz = almaz_with_dates()
    _ = welcomed_by(almaz, home("Bekele", 2, 20))
    expect hosts_of(almaz) == "AAABAB"
    move_clock(48h)
    expect hosts_of(almaz) == "AABAB"

    hana = applicant_to(almaz, home("Hana", 3, 12))
    expect hana.send(Server.asking.waiting())?.circle.first_turn.when == :on(day("2027-07-02"))
    almaz.send(Server.answering.welcome(seen_applicant(almaz, "Hana")))
    expect hosts_of(hana) == "AABHA"
    expect hana.send(Server.asking.waiting()) is none
  })
}

test "a welcome on the evening of a gathering leaves the three hosts after it alone"
    with scenarios {
  play(() => {
    (almaz, _, _) = three_hosts()
    _ = applicant_to(almaz, home("Hana", 1, 20))
    move_clock(36h)  // It's 9 at night, and Almaz hosted at 4. Bekele, Chaltu and she are next.
    almaz.send(Server.answering.welcome(seen_applicant(almaz, "Hana")))
    move_clock(4h)
    expect hosts_of(almaz) == "BCAHB"
  })
}

test "someone who asks on the evening of a gathering gets the first turn that they're shown"
    with scenarios {
  play(() => {
    (_, _, chaltu) = led_by_chaltu()
    hana = newcomer(home("Hana", 3, 12))
    set_clock("2027-03-02T21:00")
    expect hana.send(Server.matching.matches()).suggestions[0].first_turn
      == Turn { gatherings_before: 3, when: :on(day("2027-07-02")) }
    ask_to_join(hana, "Mikael")
    chaltu.send(Server.answering.welcome(seen_applicant(chaltu, "Hana")))
    expect hosts_of(hana) == "ABCAHB"
  })
}

test "of two welcomes at once for the last places, only one is made" with scenarios {
  play(() => {
    almaz = almaz_with_dates(guest_room: 5)
    _ = (applicant_to(almaz, home("Hana", 3, 12)), applicant_to(almaz, home("Yonas", 3, 12)))
    welcomes = ["Hana", "Yonas"].map(
      name => almaz.new_call(Server.answering.welcome(seen_applicant(almaz, name)))
    )
    replies = tasks.map(welcomes, call => call.send())
    expect replies.count(it => it.contains("Not everyone would fit in the home of Almaz.")) == 1
    expect circle_of(almaz).people == 5
  })
}

test "a leader can't answer a request that has changed or been withdrawn" with scenarios {
  play(() => {
    almaz = almaz_with_dates()
    hana = applicant_to(almaz, home("Hana", 3, 12))
    welcoming = Server.answering.welcome(seen_applicant(almaz, "Hana"))
    change_home(hana, home("Hana", 9, 12))
    expect almaz.send(welcoming) fails e and e.message.contains("changed since you saw it")
    hana.send(Server.asking.withdraw(id_of_circle(hana, "Mikael")))
    expect almaz.send(welcoming) fails e and e.message.contains("answered or withdrawn")
  })
}

test "only the circle's own leader sees and answers its requests" with scenarios {
  play(() => {
    almaz = almaz_with_dates()
    bekele = welcomed_by(almaz, home("Bekele", 2, 20))
    hana = applicant_to(almaz, home("Hana", 3, 12))
    seen = seen_applicant(almaz, "Hana")
    for other in [bekele, hana, signed_in("admin")] {
      expect other.send(Server.answering.applications()) fails e and e.kind is :forbidden
      expect other.send(Server.answering.welcome(seen)) fails e and e.kind is :forbidden
      expect other.send(Server.answering.decline(seen, "")) fails e and e.kind is :forbidden
    }

    dawit = founder(home("Dawit", 2, 20), profile_of("Gabriel"))
    expect dawit.send(Server.answering.welcome(seen)) fails e and e.kind is :not_found
  })
}

test "a household that's declined can ask again after 30 days" with scenarios {
  play(() => {
    almaz = almaz_with_dates()
    hana = applicant_to(almaz, home("Hana", 3, 12))
    almaz.send(Server.answering.decline(seen_applicant(almaz, "Hana"), "After Fasika, please."))
    expect ask_to_join(hana, "Mikael") fails e and e.message.contains("30 days")
    move_clock(24h * 29)
    expect suggested_to(signed_in("hana")).is_empty()
    move_clock(24h)
    ask_to_join(signed_in("hana"), "Mikael")
  })
}

test "a welcome is made once, even if it's sent again after a crash" with scenarios {
  play(() => {
    almaz = almaz_with_dates()
    hana = applicant_to(almaz, home("Hana", 3, 12))
    welcoming = Server.answering.welcome(seen_applicant(almaz, "Hana"))
    same_call = almaz.with_header("idempotency-key", "k1")
    same_call.send(welcoming)
    kill()
    start([])
    same_call.send(welcoming)
    expect hosts_of(hana) == "AAAHAH"
  })
}

// ## Through the page

test "a leader welcomes one household, and then has no room for the next"
    with scenarios, test_tabs {
  play(() => {
    almaz = almaz_with_dates(guest_room: 6)
    hana = applicant_to(almaz, home("Hana", 3, 12)).open_tab("/")
    yonas = applicant_to(almaz, home("Yonas", 4, 12)).open_tab("/")
    tab = almaz.open_tab("/")
    tab.click("Lead (2 waiting)")
    expect tab.is_visible("1 household · 2 people · Room for 6 more")
    expect tab.texts(css(".request p"))[..3] == [
      "3 people in Takoma, with room for 12 guests",
      "You'd be 5 people, and would fit in every hosting home.",
      "Their first turn: Wed, Jun 2, 2027. The next three hosts stay the same.",
    ]
    expect not tab.received_text().contains("Hana Street")

    tab.click("Welcome Hana")
    wait(5s)
    expect hana.is_visible("At the home of Almaz")
    expect yonas.has_text(css(".alert"), "Things have changed since you asked.")
    expect tab.is_visible("2 households · 5 people · Room for 3 more")
    expect tab.is_visible("You'd be 9 people, too many for the home of Almaz.")
    expect not tab.is_visible("Welcome Yonas")
    tab.click("Decline Yonas")
    tab.click("Send answer")
    expect tab.is_visible("Nobody is waiting for an answer.")
  })
}
