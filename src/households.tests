import test_tabs { open_tab }
import server/scenarios { TestClient, anonymous }
import ./account { join_by_form, joined }
import ./main { play }

pub fn home(name: Str, people: Int, guest_room: Int, neighborhood: Str = "Takoma") -> Details {
  Details { name, neighborhood, people, guest_room, address: "12 {name} Street", phone: "555-0100" }
}

// Returns someone who has an account and a household, but no circle.
pub fn newcomer(details: Details) -> TestClient {
  client = joined(details.name.lower_ascii())
  client.send(Server.households.create(details))
  client
}

pub fn change_home(client: TestClient, details: Details) {
  saved = client.send(Server.households.mine()) else panic("they have no household")
  _ = client.send(Server.households.update(Edit.of(saved, details)))
}

test "an account has one household, which only it reads" with scenarios {
  play(() => {
    hana = newcomer(home("Hana", 3, 12))
    expect hana.send(Server.households.create(home("Other", 1, 1))) fails e
      and e.message == "You've already described your household."
    expect hana.send(Server.households.mine()) == home("Hana", 3, 12)
    expect joined("zed").send(Server.households.mine()) is none
    expect anonymous().send(Server.households.mine()) fails e and e.kind is :signed_out
  })
}

test "an old form doesn't undo a newer change to a household" with scenarios {
  play(() => {
    hana = newcomer(home("Hana", 3, 12))
    change_home(hana, home("Hana", 4, 12))
    stale = Edit.of(home("Hana", 3, 12), home("Hana", 3, 20))
    expect hana.send(Server.households.update(stale)) fails _
    expect hana.send(Server.households.mine()) == home("Hana", 4, 12)
  })
}

test "a newcomer signs up, describes their household and corrects it" with scenarios, test_tabs {
  play(() => {
    tab = open_tab("/")
    join_by_form(tab, "hana")
    tab.type("Household name", "ሐና እና ዮናስ")
    tab.type("Neighborhood", "Takoma")
    tab.type("People in the household", "0")
    tab.type("Guests the home can hold", "12")
    tab.click("Find my circles")
    expect tab.is_visible("Enter a number from 1 to 30.")
    tab.type("People in the household", "3")
    tab.click("Find my circles")

    tab.click("Household")
    expect tab.value("Household name") == "ሐና እና ዮናስ"
    tab.type("Guests the home can hold", "15")
    tab.click("Save")
    tab.visit("/household")
    expect tab.value("People in the household") == "3"
    expect tab.value("Guests the home can hold") == "15"
  })
}
