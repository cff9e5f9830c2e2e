import test_tabs { css, wait }
import server/scenarios { TestClient }
import ./account { joined }
import ./answering { applicant_to, seen_applicant, welcomed_by }
import ./circle { profile_of }
import ./circles { founder }
import ./households { change_home, home, newcomer }
import ./main { play }
import ./sample_circle { almaz_with_dates, mikael_from_march }

// Finds a circle by its name, whether or not it's suggested to this newcomer.
pub fn id_of_circle(client: TestClient, name: Str) -> Text {
  found = client.send(Server.matching.matches())
  if found.suggestions.first_where(it => it.profile.name == name) is some(circle) {
    return circle.id
  }

  found.mismatches.first_where(it => it.profile.name == name)?.id else panic("no such circle")
}

pub fn ask_to_join(client: TestClient, name: Str, note: Str = "") {
  client.send(Server.asking.ask(id_of_circle(client, name), note))
}

test "a household waits for one circle at a time" with scenarios {
  play(() => {
    _ = founder(home("Almaz", 2, 20), profile_of("Mikael"))
    _ = founder(home("Bekele", 2, 20), profile_of("Gabriel"))
    hana = newcomer(home("Hana", 3, 12))
    ask_to_join(hana, "Mikael")
    expect ask_to_join(hana, "Gabriel") fails e
      and e.message.contains("Withdraw that request first")

    withdrawing = Server.asking.withdraw(id_of_circle(hana, "Mikael"))
    hana.send(withdrawing)
    ask_to_join(hana, "Gabriel")
    expect hana.send(withdrawing) fails e and e.message.contains("answered or withdrawn")
    expect hana.send(Server.asking.waiting())?.circle.profile.name == "Gabriel"
  })
}

test "nobody can ask a circle that isn't suggested to them" with scenarios {
  play(() => {
    almaz = founder(home("Almaz", 4, 3), profile_of("Mikael"))
    hana = newcomer(home("Hana", 4, 12))
    asking = Server.asking.ask(id_of_circle(hana, "Mikael"), "")
    expect hana.send(asking) fails e and e.message.contains("no longer has room")
    change_home(hana, home("Hana", 3, 3))
    expect hana.send(asking) fails e and e.message.contains("more people than your home can hold")
    expect almaz.send(asking) fails e and e.message == "You're already in a circle."
    expect joined("zed").send(asking) fails e and e.message == "Describe your household first."
    expect hana.send(Server.asking.ask("nowhere", "")) fails e and e.kind is :not_found
  })
}

test "someone who is waiting is told if they no longer fit" with scenarios {
  play(() => {
    almaz = founder(home("Almaz", 2, 20), profile_of("Mikael"))
    hana = newcomer(home("Hana", 3, 2))
    ask_to_join(hana, "Mikael")
    change_home(almaz, home("Almaz", 3, 20))
    expect hana.send(Server.asking.waiting())?.obstacle == :own_home_too_small(3)
  })
}

// ## Through the page

test "a newcomer reads each circle's size and their first turn in it" with scenarios, test_tabs {
  play(() => {
    almaz = mikael_from_march().almaz
    _ = welcomed_by(almaz, home("Dawit", 1, 20))
    _ = founder(home("Eden", 13, 20), profile_of("Gabriel"))
    _ = founder(home("Fikir", 1, 20), profile_of("Mariam", "Shaw"))

    tab = newcomer(home("Hana", 3, 12)).open_tab("/")
    expect tab.texts(css(".suggestion h3")) == ["Mikael", "Mariam"]
    expect tab.texts(css(".suggestion .with-icon")) == [
      "4 households, 10 people, led by Almaz",
      "You'd fit in every hosting home, and have 10 guests in yours",
      "1 household, 1 person, led by Fikir",
      "You'd fit in every hosting home, and have 1 guest in yours",
    ]
    expect tab.texts(css(".first-turn .date")) == ["Fri, Jul 2, 2027", "No dates yet"]
    expect tab.is_visible("Sene 25 · After 4 gatherings as a guest")
    expect tab.texts(css("[aria-label=Mikael] li")) == ["Mar", "Apr", "May", "Jun", "You"]
    expect tab.count(css(".suggestion .badge")) == 1
    tab.click("Why aren't the parish's other circles suggested?")
    expect tab.texts(css(".mismatches small")) == ["Your home would need room for 13 guests."]
    for secret in ["Almaz Street", "Bekele"] { expect not tab.received_text().contains(secret) }
  })
}

test "a request survives a lost reply, and can be withdrawn" with scenarios, test_tabs {
  play(() => {
    almaz = almaz_with_dates()
    tab = newcomer(home("Hana", 3, 12)).open_tab("/")
    tab.click("Ask to join Mikael")
    tab.type("A few words about you (optional)", "We've just moved.")
    tab.set_network(:lost_reply(1))
    tab.click("Send request")
    wait(30s)
    expect tab.is_visible("Waiting for an answer since Mar 1")
    expect seen_applicant(almaz, "Hana").value.note == "We've just moved."
    tab.click("Withdraw request")
    expect tab.is_visible("Ask to join Mikael")
  })
}

test "a newcomer who is declined reads the leader's reply" with scenarios, test_tabs {
  play(() => {
    almaz = almaz_with_dates()
    tab = applicant_to(almaz, home("Hana", 3, 12)).open_tab("/")
    almaz.send(Server.answering.decline(seen_applicant(almaz, "Hana"), "After Fasika, please."))
    wait(5s)
    expect tab.is_visible("After Fasika, please.")
    expect tab.is_visible("You can ask them again from Mar 31, 2027.")
    expect tab.count(css(".suggestion")) == 0
  })
}

test "a newcomer's note isn't lost to a click beside its dialog" with scenarios, test_tabs {
  play(() => {
    almaz = almaz_with_dates()
    tab = newcomer(home("Hana", 3, 12)).open_tab("/")
    tab.click("Ask to join Mikael")
    tab.type("A few words about you (optional)", "We've just moved.")
    tab.point_at(css("dialog"), -20, -20)
    tab.pointer_down()
    tab.pointer_up()
    tab.click("Send request")
    expect seen_applicant(almaz, "Hana").value.note == "We've just moved."
  })
}
