import server/scenarios { TestClient }
import ./account { joined }
import ./circle { profile_of }
import ./circles { founder }
import ./households { change_home, home, newcomer }
import ./main { play }

// Finds a circle by its name, whether or not it's suggested to this newcomer.
pub fn id_of_circle(client: TestClient, name: Str) -> Text {
  found = client.send(Server.matching.matches())
  if found.suggestions.first_where(it => it.profile.name == name) is some(circle) {
    return circle.id
  }

  found.mismatches.first_where(it => it.profile.name == name)?.id else panic("no such circle")
}

pub fn ask_to_join(client: TestClient, name: Str, note: Str = "") {
  client.send(Server.asking.ask(id_of_circle(client, name), note))
}

test "a household waits for one circle at a time" with scenarios {
  play(() => {
    _ = founder(home("Almaz", 2, 20), profile_of("Mikael"))
    _ = founder(home("Bekele", 2, 20), profile_of("Gabriel"))
    hana = newcomer(home("Hana", 3, 12))
    ask_to_join(hana, "Mikael")
    expect ask_to_join(hana, "Gabriel") fails e
      and e.message.contains("Withdraw that request first")

    withdrawing = Server.asking.withdraw(id_of_circle(hana, "Mikael"))
    hana.send(withdrawing)
    ask_to_join(hana, "Gabriel")
    expect hana.send(withdrawing) fails e and e.message.contains("answered or withdrawn")
    expect hana.send(Server.asking.waiting())?.circle.profile.name == "Gabriel"
  })
}

test "nobody can ask a circle that isn't suggested to them" with scenarios {
  play(() => {
    almaz = founder(home("Almaz", 4, 3), profile_of("Mikael"))
    hana = newcomer(home("Hana", 4, 12))
    asking = Server.asking.ask(id_of_circle(hana, "Mikael"), "")
    expect hana.send(asking) fails e and e.message.contains("no longer has room")
    change_home(hana, home("Hana", 3, 3))
    expect hana.send(asking) fails e and e.message.contains("more people than your home can hold")
    expect almaz.send(asking) fails e and e.message == "You're already in a circle."
    expect joined("zed").send(asking) fails e and e.message == "Describe your household first."
    expect hana.send(Server.asking.ask("nowhere", "")) fails e and e.kind is :not_found
  })
}

test "someone who is waiting is told if they no longer fit" with scenarios {
  play(() => {
    almaz = founder(home("Almaz", 2, 20), profile_of("Mikael"))
    hana = newcomer(home("Hana", 3, 2))
    ask_to_join(hana, "Mikael")
    change_home(almaz, home("Almaz", 3, 20))
    expect hana.send(Server.asking.waiting())?.obstacle == :own_home_too_small(3)
  })
}
