import test_tabs { BrowserTab, css, wait }
import zone
import server/scenarios { TestClient, move_clock }
import ./answering { applicant_to, hosts_of, seen_applicant, welcome_after, welcomed_by }
import ./asking { ask_to_join }
import ./circle { day, profile_of }
import ./circles { circle_of, founder, id_of_own_circle }
import ./dates
import ./households { change_home, home, newcomer }
import ./listing
import ./main { play, skip_to_utc }
import ./matching { suggested_to }
import ./member_view { Gathering }
import ./sample_circle { Mikael, almaz_with_dates, mikael, mikael_from_march, mikael_of_five }

pub fn member_id(client: TestClient, name: Str) -> Text {
  circle_of(client).members.first_where(it => it.details.name == name)?.id
    else panic("not a member")
}

pub fn order_of(client: TestClient) -> List<Text> {
  circle_of(client).members.filter(it => it.next_turn is not none).map(it => copy it.id)
}

pub fn put_in_order(leader: TestClient, names: [Str]) {
  order = names.map(name => member_id(leader, name))
  leader.send(Server.roster.reorder(Seen.of(order_of(leader)), order))
}

test "a host who goes on the evening of her gathering costs nobody a turn" with scenarios {
  is_removed = each(false, true)
  play(() => {
    Mikael { almaz, bekele, chaltu, .. } = mikael_from_march(leader: "Chaltu")
    skip_to_utc("03-02T21:00")
    if is_removed {
      chaltu.send(Server.roster.remove(member_id(chaltu, "Almaz")))
    } else {
      almaz.send(Server.roster.leave(id_of_own_circle(almaz)))
    }

    expect hosts_of(bekele) == "BCBCB" and circle_of(bekele).gatherings[0].date == day("2027-04-02")
    expect not bekele.post_call(Server.circles.mine()).contains("Almaz Street")
    skip_to_utc("03-03T09:00")
    expect hosts_of(bekele) == "BCBCB"
  })
}

test "excusing today's host moves the gathering only until it begins" with scenarios {
  (excused_at, that_day, afterward) =
    each(("15:59", "BCBCBC", "CBCBC"), ("16:00", "ABCBCB", "BCBCB"))
  play(() => {
    Mikael { bekele, chaltu, .. } = mikael_from_march(leader: "Chaltu")
    skip_to_utc("03-02T{excused_at}")
    chaltu.send(Server.roster.excuse(member_id(chaltu, "Almaz")))
    expect hosts_of(bekele) == that_day
    skip_to_utc("03-02T23:59")
    expect hosts_of(bekele) == that_day
    skip_to_utc("03-03T00:00")
    expect hosts_of(bekele) == afterward
  })
}

test "a new order has each host once, and isn't saved over one that has moved on" with scenarios {
  play(() => {
    almaz = mikael_from_march().almaz
    expect hosts_of(almaz) == "ABCABC"
    order = order_of(almaz)
    expect almaz.send(Server.roster.reorder(Seen.of(order), order[1..] + [order[1]])) fails e
      and e.message == "The order has to have each host once."
    move_clock(48h)
    expect almaz.send(Server.roster.reorder(Seen.of(order), order.reversed())) fails e
      and e.message.contains("has changed")
    almaz.send(Server.roster.reorder(Seen.of(order_of(almaz)), order.reversed()))
    expect hosts_of(almaz) == "CBACB"
  })
}

test "a home that has become too small is named, and can be excused until it's not" with scenarios {
  play(() => {
    Mikael { almaz, bekele, .. } = mikael_from_march()
    change_home(bekele, home("Bekele", 3, 5))
    expect circle_of(almaz).too_small == ["Bekele"]
    id = member_id(almaz, "Bekele")
    almaz.send(Server.roster.excuse(id))
    expect hosts_of(almaz) == "ACACAC" and circle_of(almaz).too_small.is_empty()
    expect almaz.send(Server.roster.resume_hosting(id)) fails e
      and e.message.contains("home of Bekele")
    change_home(bekele, home("Bekele", 3, 6))
    almaz.send(Server.roster.resume_hosting(id))
    expect hosts_of(almaz) == "ACABCA"
  })
}

test "the last host can't be excused, but can leave, and then the leader hosts" with scenarios {
  play(() => {
    almaz = almaz_with_dates()
    bekele = welcomed_by(almaz, home("Bekele", 3, 11))
    almaz.send(Server.roster.excuse(member_id(almaz, "Almaz")))
    expect almaz.send(Server.roster.excuse(member_id(almaz, "Bekele"))) fails e
      and e.message == "A circle needs at least one host."
    bekele.send(Server.roster.leave(id_of_own_circle(bekele)))
    expect hosts_of(almaz) == "AAAAAA" and bekele.send(Server.circles.mine()) is none
  })
}

test "a leader hands over before leaving" with scenarios {
  play(() => {
    Mikael { almaz, bekele, .. } = mikael_from_march()
    expect almaz.send(Server.roster.leave(id_of_own_circle(almaz))) fails e
      and e.message.contains("Hand the circle over")
    almaz.send(Server.roster.hand_over(member_id(almaz, "Bekele")))
    expect almaz.send(Server.roster.remove(member_id(almaz, "Chaltu"))) fails _
    almaz.send(Server.roster.leave(id_of_own_circle(almaz)))
    expect hosts_of(bekele) == "BCBCBC"
  })
}

test "neither a member nor another leader can do what the leader does" with scenarios {
  play(() => {
    Mikael { almaz, bekele, .. } = mikael_from_march()
    (id, order) = (member_id(almaz, "Chaltu"), order_of(almaz))
    for other in [copy bekele, founder(home("Dawit", 2, 20), profile_of("Gabriel"))] {
      expect other.send(Server.roster.reorder(Seen.of(order), order.reversed())) fails _
      expect other.post_call(Server.roster.excuse(id)).status() == 403
      expect other.post_call(Server.roster.resume_hosting(id)).status() == 403
      expect other.post_call(Server.roster.hand_over(id)).status() == 403
      expect other.post_call(Server.roster.remove(id)).status() == 403
    }

    renaming = calls.Edit.of(profile_of("Mikael"), profile_of("Mine"))
    expect bekele.post_call(Server.circles.update(renaming)).status() == 403
    (held, free) = (day("2027-04-02"), day("2027-04-03"))
    expect bekele.post_call(Server.dates.add(id_of_own_circle(bekele), [free])).status() == 403
    expect bekele.post_call(Server.dates.move(id_of_own_circle(bekele), held, free)).status() == 403
    expect bekele.post_call(Server.dates.cancel(id_of_own_circle(bekele), held)).status() == 403
    expect hosts_of(almaz) == "ABCABC"
  })
}

test "a write that names a circle changes no other, whoever sends it" with scenarios {
  play(() => {
    Mikael { almaz, bekele, .. } = mikael_from_march()
    dawit = founder(home("Dawit", 2, 20), profile_of("Gabriel"))
    (held, free) = (day("2027-04-02"), day("2027-04-03"))
    dawit.send(Server.dates.add(id_of_own_circle(dawit), [held]))
    before = [circle_of(almaz), circle_of(dawit)]
    for (client, id) in [
      (copy dawit, id_of_own_circle(almaz)),
      (copy bekele, id_of_own_circle(dawit)),
    ] {
      expect client.post_call(Server.dates.add(id, [free])).status() == 403
      expect client.post_call(Server.dates.move(id, held, free)).status() == 403
      expect client.post_call(Server.dates.cancel(id, held)).status() == 403
      expect client.post_call(Server.listing.add(id, true, home("Elder", 1, 20))).status() == 403
      expect client.post_call(Server.roster.leave(id)).status() == 403
      expect client.post_call(Server.roster.close(id)).status() == 403
    }

    expect [circle_of(almaz), circle_of(dawit)] == before
  })
}

// ## Through the page

fn move_first_host_down(tab: BrowserTab) {
  tab.press_in(css(".hosting-order li:first-child button"), "space")
  tab.press("down")
  tab.press("space")
}

test "a leader previews a new order, and then saves it" with scenarios, test_tabs {
  play(() => {
    almaz = mikael_from_march().almaz
    tab = almaz.open_tab("/lead?topic=order")
    expect tab.is_disabled("Save order")
    move_first_host_down(tab)
    expect tab.texts(css(".hosting-order strong")) == ["1. Bekele", "2. Almaz", "3. Chaltu"]
    expect tab.texts(css(".hosting-order small"))[1] == "Fri, Apr 2, 2027"
    expect hosts_of(almaz) == "ABCABC"
    tab.click("Save order")
    expect hosts_of(almaz) == "BACBAC"
  })
}

test "on the evening of a gathering, the order to drag begins with the next one"
    with scenarios, test_tabs {
  play(() => {
    chaltu = mikael_from_march(leader: "Chaltu").chaltu
    skip_to_utc("03-02T21:00")
    tab = chaltu.open_tab("/lead?topic=order")
    expect tab.texts(css(".hosting-order strong")) == ["1. Bekele", "2. Chaltu", "3. Almaz"]
    expect tab.texts(css(".hosting-order small"))
      == ["Fri, Apr 2, 2027", "Sun, May 2, 2027", "Wed, Jun 2, 2027"]
    move_first_host_down(tab)
    tab.click("Save order")
    expect hosts_of(chaltu) == "ACBACB"
    skip_to_utc("03-03T09:00")
    expect hosts_of(chaltu) == "CBACB"
  })
}

test "an order that isn't saved yet is still there after a look at the dates"
    with scenarios, test_tabs {
  play(() => {
    tab = mikael_from_march().almaz.open_tab("/lead?topic=order")
    move_first_host_down(tab)
    tab.click("Dates")
    tab.click("Order")
    expect tab.texts(css(".hosting-order strong")) == ["1. Bekele", "2. Almaz", "3. Chaltu"]
  })
}

type Interruption = other_tabs | link | welcome | departure | gathering

test "whatever interrupts a leader, they can still save the order that they dragged"
    with scenarios, test_tabs {
  set_time_limit(120s)
  interruption = each(Interruption.all)
  play(() => {
    Mikael { almaz, chaltu, .. } = mikael_from_march()
    tab = almaz.open_tab("/lead?topic=order")
    move_first_host_down(tab)
    match interruption {
      :other_tabs => for topic in ["Requests", "Households", "Dates", "Details"] {
        tab.click(topic)
      }
      :link => tab.click("Household")  // The browser asks first, and a test's tab says no.
      :welcome => _ = welcomed_by(almaz, home("Dawit", 1, 20))
      :departure => chaltu.send(Server.roster.leave(id_of_own_circle(chaltu)))
      :gathering => move_clock(48h)
    }

    wait(2m)
    tab.click("Order")
    tab.click("Save order")

    // The first press only tells them that the saved order has changed.
    if interruption is :welcome | :departure | :gathering { tab.click("Save order") }
    expect hosts_of(almaz) == match interruption {
      :other_tabs | :link => "BACBAC"
      :welcome => "BACDBA"
      :departure => "BABABA"
      :gathering => "BACBA"
    }
  })
}

test "the leader of a small circle can drop its repeated turns" with scenarios, test_tabs {
  play(() => {
    almaz = almaz_with_dates()
    _ = welcomed_by(almaz, home("Bekele", 3, 11))
    tab = almaz.open_tab("/lead?topic=order")
    expect tab.has_text(css(".notice"), "someone hosts again")
    tab.click("Save order")
    expect hosts_of(almaz) == "ABABAB" and tab.count(css(".notice")) == 0
  })
}

test "the circle is told if the leader has to host, and her home is too small"
    with scenarios, test_tabs {
  play(() => {
    Mikael { id, almaz, bekele, chaltu } = mikael()
    hana = newcomer(home("Hana", 3, 30))
    for name in ["Bekele", "Chaltu"] { chaltu.send(Server.roster.excuse(member_id(chaltu, name))) }
    change_home(chaltu, home("Chaltu", 4, 2))
    tab = bekele.open_tab("/")
    expect tab.count(css(".alert")) == 0 and suggested_to(hana) == ["Mikael"]
    for member in [almaz, chaltu] { expect circle_of(member).too_small.is_empty() }

    almaz.send(Server.roster.leave(id))
    wait(5s)
    expect hosts_of(bekele) == "CCCCC"
    expect tab.has_text(
      css(".alert"),
      "At 7 people, the circle no longer fits in the home of Chaltu.",
    )
    expect suggested_to(hana).is_empty()
  })
}

test "a question about closing one circle doesn't close the leader's next"
    with scenarios, test_tabs {
  play(() => {
    almaz = almaz_with_dates()
    tab = almaz.open_tab("/lead?topic=details")
    tab.click("Close this circle")
    expect tab.is_visible("Close Mikael for good?")
    tab.set_network(:offline)
    almaz.send(Server.roster.close(id_of_own_circle(almaz)))
    almaz.send(Server.circles.start(profile_of("Gabriel")))
    tab.set_network(:ok)
    wait(1m)
    expect not tab.is_visible("Close it")
    expect almaz.send(Server.circles.mine())?.profile.name == "Gabriel"
  })
}

test "a page that's behind doesn't take a member out of their new circle"
    with scenarios, test_tabs {
  play(() => {
    bekele = welcomed_by(almaz_with_dates(), home("Bekele", 3, 11))
    dawit = founder(home("Dawit", 2, 20), profile_of("Gabriel"))
    tab = bekele.open_tab("/")
    tab.set_network(:offline)
    bekele.send(Server.roster.leave(id_of_own_circle(bekele)))
    ask_to_join(bekele, "Gabriel")
    dawit.send(Server.answering.welcome(seen_applicant(dawit, "Bekele")))
    tab.click("Leave this circle")
    expect tab.is_visible("Leave Mikael?")
    tab.click("Leave")
    tab.set_network(:ok)
    wait(1m)
    expect bekele.send(Server.circles.mine())?.profile.name == "Gabriel"
  })
}

// ## A host whose next turn comes after a repeat

fn late_turns_on(tab: BrowserTab) -> List<Text> { tab.texts(css(".late-turns li")) }

test "the notice says that nothing needs doing, and the order says what saving would change"
    with scenarios, test_tabs {
  set_time_limit(120s)
  play(() => {
    chaltu = mikael_of_five().chaltu
    welcome_after(chaltu, "Hana", "Almaz")
    tab = chaltu.open_tab("/lead")
    for topic in ["Order", "Requests", "Households", "Dates", "Details"] {
      tab.click(topic)
      expect tab.has_text(css(".notice"), "someone hosts again")
      expect tab.has_text(css(".notice"), "Nothing needs doing")
    }

    tab.click("Go to the order")
    expect late_turns_on(tab) == [
      "Hana follows Almaz, on Sat, Oct 2, 2027. Saving this order would have Hana follow Eleni, on Thu, Sep 2, 2027.",
    ]
    expect hosts_of(chaltu) == "ABCDEAHBCDE"
    tab.click("Save order")
    expect hosts_of(chaltu) == "ABCDEHABCDE"
  })
}

fn move_last_host_up(tab: BrowserTab, places: Int) {
  tab.press_in(css(".hosting-order li:last-child button"), "space")
  for _ in 0..places { tab.press("up") }
  tab.press("space")
}

test "what saving would change follows the order that the leader drags" with scenarios, test_tabs {
  set_time_limit(120s)
  play(() => {
    chaltu = mikael_of_five().chaltu
    welcome_after(chaltu, "Hana", "Almaz")
    tab = chaltu.open_tab("/lead?topic=order")
    move_last_host_up(tab, 4)
    expect late_turns_on(tab) == [
      "Hana follows Almaz, on Sat, Oct 2, 2027. Saving this order would have Hana follow Almaz, on Sun, May 2, 2027.",
    ]
    tab.click("Save order")
    expect hosts_of(chaltu) == "AHBCDEAHBCD"
    expect tab.count(css(".notice")) == 0 and late_turns_on(tab).is_empty()
  })
}

test "undoing a drag puts back what saving would change" with scenarios, test_tabs {
  set_time_limit(120s)
  play(() => {
    chaltu = mikael_of_five().chaltu
    welcome_after(chaltu, "Hana", "Almaz")
    tab = chaltu.open_tab("/lead?topic=order")
    if_saved = "Hana follows Almaz, on Sat, Oct 2, 2027. Saving this order would have Hana"
    move_last_host_up(tab, 5)
    expect late_turns_on(tab) == ["{if_saved} host first, on Fri, Apr 2, 2027."]

    tab.click("Undo changes")
    expect tab.texts(css(".hosting-order strong"))[5] == "6. Hana"
    expect late_turns_on(tab) == ["{if_saved} follow Eleni, on Thu, Sep 2, 2027."]
    expect hosts_of(chaltu) == "ABCDEAHBCDE"
  })
}

test "a turn beyond the last date is given as a month, or else as a count of gatherings"
    with scenarios, test_tabs {
  (dates, now, saved): (List<Text>, Text, Text) = each(
    (["2027-03-02"], "around June 2027", "around April 2027"),
    ([], "after 3 gatherings", "after 1 gathering"),
  )
  play(() => {
    almaz = founder(home("Almaz", 2, 20), profile_of("Mikael"))
    almaz.send(Server.dates.add(id_of_own_circle(almaz), dates.map(it => day(it))))
    _ = welcomed_by(almaz, home("Bekele", 3, 11))
    expect late_turns_on(almaz.open_tab("/lead?topic=order"))
      == ["Bekele follows Almaz, {now}. Saving this order would have Bekele follow Almaz, {saved}."]
  })
}

type Few = Int where 0 <= it <= 3

// Each is the place of the host that a newcomer follows, or none for the end.
type Welcomes = List<Few?> where 1 <= it.size <= 3

// Whom the host follows at their next turn and when that is, by the list that members see.
fn next_turn_in(gatherings: [Gathering], name: Str) -> (Text?, Text) {
  turn = gatherings.find_where(it => it.host.details.name == name) else panic("they never host")
  when = zone.format("%a, %b %-d, %Y", gatherings[turn].date.start_of_day())
  (gatherings.get(turn - 1).map(it => Text(it.host.details.name)), when)
}

test "whoever waits behind a repeat is named, with the turn that they have and that saving gives" (
  listed: Few,
  welcomes: Welcomes,
  weeks: Few,
  places: Few,
) with scenarios, test_tabs {
  set_time_limit(120s)
  play(() => {
    almaz = founder(home("Almaz", 2, 20), profile_of("Mikael"))
    id = id_of_own_circle(almaz)
    almaz.send(
      Server.dates.add(
        id,
        day("2027-03-02").through(day("2027-08-31")).chunks(7).map(week => week[0]),
      )
    )
    for number in 0..listed {
      almaz.send(Server.listing.add(id, true, home("Host{number}", 1, 20)))
    }

    almaz.send(Server.roster.reorder(Seen.of(order_of(almaz)), order_of(almaz)))
    for number, place in welcomes {
      _ = applicant_to(almaz, home("New{number}", 1, 20))
      order = order_of(almaz)
      follows = place.map(it => copy order[it % order.size])
      almaz.send(Server.answering.welcome(seen_applicant(almaz, "New{number}"), follows))
    }

    move_clock(168h * weeks)
    before = circle_of(almaz).gatherings
    hosts = before.map(it => Text(it.host.details.name))
    late = Set.of(hosts).keys().filter(name => {
      earlier = hosts[..(hosts.find(name) else panic("it's from this list"))]
      Set.of(earlier).size < earlier.size
    })

    tab = almaz.open_tab("/lead?topic=order")
    if places > 0 { move_last_host_up(tab, places) }
    shown = late_turns_on(tab)
    expect shown.size == late.size
    if late.is_empty() { return }
    tab.click("Save order")
    after = circle_of(almaz).gatherings
    for at, name in late {
      (some(host), when) = next_turn_in(before, name) else panic("a repeat comes first")
      saved = match next_turn_in(after, name) {
        (some(new_host), new_when) => "follow {new_host}, on {new_when}"
        (none, new_when) => "host first, on {new_when}"
      }

      expect shown[at]
        == "{name} follows {host}, on {when}. Saving this order would have {name} {saved}."
    }
  })
}
