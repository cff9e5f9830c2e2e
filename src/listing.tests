import test_tabs { css }
import server/scenarios { stored_rows }
import ./answering { almaz_with_dates, hosts_of }
import ./circles { circle_of, id_of_own_circle }
import ./households { home }
import ./main { play }
import ./roster { member_id, three_hosts }

test "a listed household has to fit, and its home only counts if it hosts" with scenarios {
  play(() => {
    almaz = almaz_with_dates(guest_room: 3)
    expect almaz.send(
      Server.listing.add(id_of_own_circle(almaz), false, home("Large", 4, 20))
    ) fails e and e.message.contains("home of Almaz")
    expect almaz.send(
      Server.listing.add(id_of_own_circle(almaz), true, home("Elder", 1, 1))
    ) fails e and e.message.contains("home of Elder")
    almaz.send(Server.listing.add(id_of_own_circle(almaz), false, home("Elder", 1, 1)))
    expect circle_of(almaz).people == 3 and hosts_of(almaz) == "AAAAAA"

    id = member_id(almaz, "Elder")
    expect almaz.send(Server.roster.hand_over(id)) fails e and e.message.contains("has an account")
    almaz.send(Server.roster.remove(id))
    expect stored_rows("contacts").size == 1
  })
}

test "only the leader keeps a household, and only one that has no account" with scenarios {
  play(() => {
    (almaz, bekele, _) = three_hosts()
    elder = home("Elder", 1, 20)
    expect bekele.post_call(Server.listing.add(id_of_own_circle(bekele), true, elder)).status()
      == 403
    almaz.send(Server.listing.add(id_of_own_circle(almaz), true, elder))
    change = Edit.of(elder, home("Elder", 2, 20))
    expect bekele.post_call(Server.listing.update(member_id(almaz, "Elder"), change)).status()
      == 403
    expect almaz.post_call(Server.listing.update(member_id(almaz, "Bekele"), change)).status()
      == 403
  })
}

test "a leader lists, edits, excuses and removes households, and hands over"
    with scenarios, test_tabs {
  set_time_limit(120s)
  play(() => {
    (almaz, _, _) = three_hosts()
    tab = almaz.open_tab("/lead?topic=households")
    tab.click("List a household")
    tab.type("Household name", "Emama Tsehay")
    tab.type("Neighborhood", "Shaw")
    tab.type("People in the household", "1")
    tab.type("Guests the home can hold", "9")
    tab.click("Add to the circle")
    expect hosts_of(almaz) == "ABCEAB"
    tab.click("Options for Emama Tsehay")
    tab.click("Edit")
    tab.type("People in the household", "2")
    tab.click("Save")
    tab.click("Options for Bekele")
    tab.click("Excuse from hosting")
    tab.click("Options for Chaltu")
    tab.click("Remove from circle")
    tab.click("Remove")
    expect tab.texts(css(".roster small")) == [
      "2 people · Would have 5 guests, and has room for 20",
      "2 people · Would have 5 guests, and has room for 9",
      "3 people · Doesn't host",
    ]

    tab.click("Options for Bekele")
    tab.click("Make leader")
    tab.click("Hand over")
    expect tab.is_visible("Leave this circle") and not tab.is_visible("Lead")
  })
}
