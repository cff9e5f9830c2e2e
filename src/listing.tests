import test_tabs { css }
import server/scenarios { TestClient, move_clock, stored_rows }
import ./answering { hosts_of }
import ./circle { day, profile_of }
import ./circles { circle_of, founder, id_of_own_circle }
import ./dates
import ./households { home, newcomer }
import ./main { play }
import ./roster { member_id }
import ./sample_circle { Mikael, almaz_with_dates, mikael, mikael_from_march }

test "a listed household has to fit, and its home only counts if it hosts" with scenarios {
  play(() => {
    almaz = almaz_with_dates(guest_room: 3)
    expect almaz.send(
      Server.listing.add(id_of_own_circle(almaz), false, home("Large", 4, 20))
    ) fails e and e.message.contains("home of Almaz")
    expect almaz.send(
      Server.listing.add(id_of_own_circle(almaz), true, home("Elder", 1, 1))
    ) fails e and e.message.contains("home of Elder")
    almaz.send(Server.listing.add(id_of_own_circle(almaz), false, home("Elder", 1, 1)))
    expect circle_of(almaz).people == 3 and hosts_of(almaz) == "AAAAAA"

    id = member_id(almaz, "Elder")
    expect almaz.send(Server.roster.hand_over(id)) fails e and e.message.contains("has an account")
    almaz.send(Server.roster.remove(id))
    expect stored_rows("contacts").size == 1
  })
}

test "only the leader keeps a household, and only one that has no account" with scenarios {
  play(() => {
    Mikael { almaz, bekele, .. } = mikael_from_march()
    elder = home("Elder", 1, 20)
    expect bekele.post_call(Server.listing.add(id_of_own_circle(bekele), true, elder)).status()
      == 403
    almaz.send(Server.listing.add(id_of_own_circle(almaz), true, elder))
    change = Edit.of(elder, home("Elder", 2, 20))
    expect bekele.post_call(Server.listing.update(member_id(almaz, "Elder"), change)).status()
      == 403
    expect almaz.post_call(Server.listing.update(member_id(almaz, "Bekele"), change)).status()
      == 403
  })
}

test "a leader lists, edits, excuses and removes households, and hands over"
    with scenarios, test_tabs {
  set_time_limit(120s)
  play(() => {
    almaz = mikael_from_march().almaz
    tab = almaz.open_tab("/lead?topic=households")
    tab.click("List a household")
    tab.type("Household name", "Emama Tsehay")
    tab.type("Neighborhood", "Shaw")
    tab.type("People in the household", "1")
    tab.type("Guests the home can hold", "9")
    tab.click("Add to the circle")
    expect hosts_of(almaz) == "ABCEAB"
    tab.click("Options for Emama Tsehay")
    tab.click("Edit")
    tab.type("People in the household", "2")
    tab.click("Save")
    tab.click("Options for Bekele")
    tab.click("Excuse from hosting")
    tab.click("Options for Chaltu")
    tab.click("Remove from circle")
    tab.click("Remove")
    expect tab.texts(css(".roster small")) == [
      "2 people · Would have 5 guests, and has room for 20",
      "2 people · Would have 5 guests, and has room for 9",
      "3 people · Doesn't host",
    ]

    tab.click("Options for Bekele")
    tab.click("Make leader")
    tab.click("Hand over")
    expect tab.is_visible("Leave this circle") and not tab.is_visible("Lead")
  })
}

// ## Typing in an existing circle

const topics: [Str] = ["Requests", "Households", "Order", "Dates", "Details"]

// Almaz's new circle meets weekly from March 2, 15 times, and she has listed this many other hosts.
fn typed_in(hosts: Int) -> TestClient {
  almaz = founder(home("Almaz", 2, 20), profile_of("Mikael"))
  id = id_of_own_circle(almaz)
  weeks = day("2027-03-02").through(day("2027-06-08")).chunks(7)
  almaz.send(Server.dates.add(id, weeks.map(week => week[0])))
  for number in 0..hosts {
    almaz.send(Server.listing.add(id, true, home("Host{number}", 1, 20)))
  }

  almaz
}

test "a leader who lists ten hosts is told of her repeated turns until she saves the order"
    with scenarios, test_tabs {
  set_time_limit(120s)
  play(() => {
    almaz = typed_in(10)
    tab = almaz.open_tab("/")
    expect tab.texts(css(".seat .place")).join(" ") == "1 4 5 6 7 8 9 10 11 12 13"
    tab.click("Lead")
    for topic in topics {
      tab.click(topic)
      expect tab.has_text(css(".notice"), "someone hosts again")
    }

    tab.click("Go to the order")
    tab.click("Save order")
    for topic in topics {
      tab.click(topic)
      expect tab.count(css(".notice")) == 0
    }

    tab.click("Mahber")
    expect tab.texts(css(".seat .place")).join(" ") == "1 2 3 4 5 6 7 8 9 10 11"
    hana = newcomer(home("Hana", 3, 12)).open_tab("/")
    expect hana.has_text(css(".first-turn"), "After 11 gatherings as a guest")
  })
}

test "the ring shortens each name, and with over 16 hosts names only the reader"
    with scenarios, test_tabs {
  set_time_limit(120s)
  play(() => {
    Mikael { id, bekele, chaltu, .. } = mikael()
    for name in ["Emama Tsehay", "Ato Woldegiorgis"] {
      chaltu.send(Server.listing.add(id, true, home(name, 1, 30)))
    }

    tab = bekele.open_tab("/")
    first_five: List<Text> = ["Almaz", "You", "Chaltu", "Tsehay", "Woldegiorg…"]
    expect tab.texts(css(".seat .name")) == first_five

    others = List.filled_by(11, number => "Host{number}")
    for name in others { chaltu.send(Server.listing.add(id, true, home(name, 1, 30))) }
    tab.reload()
    expect tab.count(css(".seat")) == 16 and tab.texts(css(".seat .name")) == first_five + others

    chaltu.send(Server.listing.add(id, true, home("Last", 1, 30)))
    tab.reload()
    expect tab.texts(css(".seat .place")) == List.filled_by(17, turn => "{turn + 1}")
    expect tab.texts(css(".seat .name")) == ["You"]
  })
}

type Few = Int where 0 <= it <= 4

test "the ring's numbers and the leader's notice always agree with the list of gatherings" (
  hosts: Few,
  weeks: Few,
  is_evening: Bool,
) with scenarios, test_tabs {
  set_time_limit(120s)
  play(() => {
    almaz = typed_in(hosts)
    move_clock(168h * weeks + if is_evening { 36h } else { 0h })
    tab = almaz.open_tab("/")
    coming = tab.texts(css(".gatherings div > span"))[Int(is_evening)..]
    names = tab.texts(css(".seat .name")).map(it => it.replace("You", "Almaz"))
    expect names.size == hosts + 1
    expect tab.texts(css(".seat .place")).map(it => it.to_int())
      == names.map(name => coming.find(name).map(at => at + 1))

    has_repeats = Set.of(coming[..names.size]).size < names.size
    tab.click("Lead")
    for topic in topics {
      tab.click(topic)
      expect tab.screen().contains("someone hosts again") == has_repeats
    }
  })
}
