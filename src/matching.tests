import server/scenarios { TestClient }
import ./circle { day, profile_of }
import ./circles { founder, id_of_own_circle }
import ./dates
import ./households { home, newcomer }
import ./listing
import ./main { play }

pub fn suggested_to(client: TestClient) -> List<Text> {
  client.send(Server.matching.matches()).suggestions.map(it => Text(it.profile.name))
}

test "a circle is suggested only if it's open and everyone fits both ways" with scenarios {
  play(() => {
    _ = founder(home("Almaz", 5, 3), profile_of("Just fits"))
    _ = founder(home("Bekele", 5, 2), profile_of("Too tight"))
    _ = founder(home("Chaltu", 6, 3), profile_of("Too large"))
    dawit = founder(home("Dawit", 2, 20), Profile { ..profile_of("Closed"), is_open: false })
    hana = newcomer(home("Hana", 3, 5))
    expect suggested_to(hana) == ["Just fits"]
    expect hana.send(Server.matching.matches()).mismatches.map(it => it.obstacle)
      == [:circle_is_full, :own_home_too_small(6), :closed]
    expect suggested_to(dawit).is_empty()
  })
}

test "an excused household's people count toward a suggestion, but its home doesn't"
    with scenarios {
  play(() => {
    almaz = founder(home("Almaz", 2, 20), profile_of("Mikael"))
    almaz.send(Server.listing.add(id_of_own_circle(almaz), false, home("Elder", 1, 0)))
    expect suggested_to(newcomer(home("Hana", 3, 3))) == ["Mikael"]
    expect suggested_to(newcomer(home("Yonas", 3, 2))).is_empty()
  })
}

test "the newcomer's neighborhood comes first, and then the soonest first turn" with scenarios {
  play(() => {
    _ = founder(home("Almaz", 2, 20), profile_of("No dates", "Wheaton"))
    later = founder(home("Bekele", 2, 20), profile_of("Later", "Wheaton"))
    later.send(Server.dates.add(id_of_own_circle(later), [day("2027-05-02")]))
    sooner = founder(home("Chaltu", 2, 20), profile_of("Sooner", "Shaw"))
    sooner.send(Server.dates.add(id_of_own_circle(sooner), [day("2027-03-07")]))
    _ = founder(home("Dawit", 2, 20), profile_of("Nearby", "Takoma"))

    hana = newcomer(home("Hana", 3, 12, neighborhood: " takoma"))
    expect suggested_to(hana) == ["Nearby", "Sooner", "Later", "No dates"]
    expect hana.send(Server.matching.neighborhoods()) == ["Shaw", "Takoma", "Wheaton"]
  })
}
