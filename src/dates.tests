// A scene starts on Monday, March 1, 2027.
import test_tabs { css, wait }
import server/scenarios { TestClient, move_clock }
import ./account { signed_in }
import ./answering { hosts_of }
import ./circle { Profile, clock_at, day, profile_of }
import ./circles { circle_of, founder, id_of_own_circle }
import ./households { home }
import ./main { play, skip_to_new_york, skip_to_utc }
import ./parish
import ./roster { member_id }
import ./sample_circle { mikael, mikael_from_march }

fn dates_of(member: TestClient) -> List<Text> {
  circle_of(member).gatherings.map(gathering => "{gathering.date}")
}

test "dates are kept in order, once each, however they're entered" with scenarios {
  play(() => {
    almaz = founder(home("Almaz", 2, 20), profile_of("Mikael"))
    almaz.send(Server.dates.add(id_of_own_circle(almaz), [
      day("2027-05-02"), day("2027-03-01"), day("2027-05-02"),
    ]))
    almaz.send(Server.dates.add(id_of_own_circle(almaz), [day("2027-04-04"), day("2027-03-01")]))
    expect dates_of(almaz) == ["2027-03-01", "2027-04-04", "2027-05-02"]
    almaz.send(Server.dates.move(id_of_own_circle(almaz), day("2027-03-01"), day("2027-06-06")))
    almaz.send(Server.dates.cancel(id_of_own_circle(almaz), day("2027-05-02")))
    expect dates_of(almaz) == ["2027-04-04", "2027-06-06"]
    expect almaz.send(
      Server.dates.move(id_of_own_circle(almaz), day("2027-04-04"), day("2027-06-06"))
    ) fails e and e.message == "The circle already meets on that day."
  })
}

test "a date can't be in the past, or more than three years off" with scenarios {
  play(() => {
    almaz = founder(home("Almaz", 2, 20), profile_of("Mikael"))
    expect almaz.send(Server.dates.add(id_of_own_circle(almaz), [
      day("2027-04-04"), day("2027-02-28"),
    ])) fails e and e.message == "That date has already passed."
    expect almaz.send(Server.dates.add(id_of_own_circle(almaz), [day("2030-03-02")])) fails e
      and e.message == "Choose dates within the next three years."
    almaz.send(Server.dates.add(id_of_own_circle(almaz), [day("2030-03-01")]))
    expect almaz.send(
      Server.dates.move(id_of_own_circle(almaz), day("2030-03-01"), day("2027-02-28"))
    ) fails _
    expect dates_of(almaz) == ["2030-03-01"]
  })
}

test "a gathering that has been held can't be canceled" with scenarios {
  play(() => {
    almaz = founder(home("Almaz", 2, 20), profile_of("Mikael"))
    almaz.send(Server.dates.add(id_of_own_circle(almaz), [day("2027-03-01"), day("2027-04-04")]))
    move_clock(24h)
    expect dates_of(almaz) == ["2027-04-04"]
    expect almaz.send(Server.dates.cancel(id_of_own_circle(almaz), day("2027-03-01"))) fails e
      and e.message.contains("has passed")
  })
}

test "a gathering that has begun can't be canceled or moved" with scenarios {
  play(() => {
    almaz = mikael_from_march().almaz
    (id, today) = (id_of_own_circle(almaz), day("2027-03-02"))
    skip_to_utc("03-02T21:00")
    expect almaz.send(Server.dates.cancel(id, today)) fails e and e.message.contains("has begun")
    expect almaz.send(Server.dates.move(id, today, day("2027-03-09"))) fails e
      and e.message.contains("has begun")
    expect hosts_of(almaz) == "ABCABC" and dates_of(almaz)[0] == "2027-03-02"
  })
}

test "today can be added, or moved to, only until the circle's starting time" with scenarios {
  play(() => {
    almaz = mikael_from_march().almaz
    (id, today, april) = (id_of_own_circle(almaz), day("2027-03-01"), day("2027-04-02"))
    skip_to_utc("03-01T15:59")
    almaz.send(Server.dates.add(id, [today]))
    almaz.send(Server.dates.cancel(id, today))
    skip_to_utc("03-01T16:00")
    expect almaz.send(Server.dates.add(id, [today])) fails e and e.message.contains("too late")
    expect almaz.send(Server.dates.move(id, april, today)) fails e
      and e.message.contains("too late")
    expect hosts_of(almaz) == "ABCABC" and dates_of(almaz)[0] == "2027-03-02"
  })
}

test "a new starting time doesn't change today's host, or let the circle meet twice"
    with scenarios {
  (changed_at, starts_at) = each(("21:00", "2027-03-02T22:00"), ("15:00", "2027-03-02T14:00"))
  play(() => {
    almaz = mikael_from_march().almaz
    (id, today, saved) = (id_of_own_circle(almaz), day("2027-03-02"), profile_of("Mikael"))
    skip_to_utc("03-02T{changed_at}")
    changed = Profile { ..saved, starts_at: clock_at(starts_at).time }
    _ = almaz.send(Server.circles.update(calls.Edit.of(saved, changed), may_begin: true))
    almaz.send(Server.roster.excuse(member_id(almaz, "Almaz")))
    expect almaz.send(Server.dates.cancel(id, today)) fails e and e.message.contains("has begun")
    expect almaz.send(Server.dates.add(id, [today])) fails e and e.message.contains("too late")
    expect hosts_of(almaz) == "ABCBCB"
    skip_to_utc("03-03T09:00")
    expect hosts_of(almaz) == "BCBCB"
  })
}

// ## Through the page

test "a gathering that has begun is still listed, but can't be moved or canceled"
    with scenarios, test_tabs {
  play(() => {
    almaz = mikael_from_march().almaz
    skip_to_utc("03-02T21:00")
    tab = almaz.open_tab("/lead?topic=dates")
    expect tab.texts(css(".dates small"))[..2] == ["Almaz", "Bekele"]
    expect tab.is_visible("Has begun") and tab.is_visible("Cancel Apr 2, 2027")
    expect not tab.is_visible("Move Mar 2, 2027") and not tab.is_visible("Cancel Mar 2, 2027")
  })
}

test "a leader is told to add dates once fewer than three gatherings are to come"
    with scenarios, test_tabs {
  set_time_limit(120s)
  play(() => {
    _ = mikael()
    skip_to_new_york("06-02T15:58")
    tab = signed_in("chaltu").open_tab("/lead")
    expect tab.is_visible("Leading Mikael") and tab.count(css(".notice")) == 0

    wait(3m)
    for topic in ["Requests", "Households", "Order", "Dates", "Details"] {
      tab.click(topic)
      expect tab.screen().contains("Fewer than three gatherings are on the calendar.")
        == (topic != "Dates")
    }

    expect signed_in("admin").send(Server.parish.overview()).circles[0].dates_left == 2
  })
}

test "a year of dates leaves out today once the starting time has come" with scenarios, test_tabs {
  (added_at, first) = each(("15:59", "2027-03-21"), ("16:00", "2027-04-20"))
  play(() => {
    almaz = founder(home("Almaz", 2, 20), profile_of("Mikael"))
    skip_to_utc("03-21T{added_at}")
    tab = almaz.open_tab("/lead?topic=dates")
    tab.type("When do you meet?", "feast_day")
    tab.click("Add these dates")
    expect dates_of(almaz).size == 12 and dates_of(almaz)[0] == first
  })
}

test "a leader enters a year of dates at once" with scenarios, test_tabs {
  play(() => {
    tab = founder(home("Almaz", 2, 20), profile_of("Mikael")).open_tab("/lead")
    tab.click("Add dates")
    tab.type("When do you meet?", "feast_day")
    expect tab.is_visible("12 gatherings, from Mar 21, 2027 to Feb 20, 2028")
    tab.click("Add these dates")
    shown = tab.texts(css(".dates div > span"))
    expect shown.size == 12 and shown.all(it => it.ends_with(" 12"))
    expect tab.is_visible("12 gatherings, from Mar 21, 2028 to Feb 19, 2029")
  })
}

test "when a leader cancels, moves or adds a date, the hosts keep their order"
    with scenarios, test_tabs {
  play(() => {
    tab = mikael_from_march().almaz.open_tab("/lead?topic=dates")
    tab.click("Cancel Apr 2, 2027")
    tab.click("Cancel it")
    tab.click("Move May 2, 2027")
    tab.type("New date", "2027-05-09")
    tab.click("Move it")
    expect tab.texts(css(".dates div > span"))[1] == "Sun, May 9, 2027 · Ginbot 1"
    tab.type("Or add one date", "2027-02-02")
    tab.click("Add date")
    expect tab.is_visible("That date has already passed.")
    tab.type("Or add one date", "2027-09-02")
    tab.click("Add date")
    expect tab.texts(css(".dates small"))
      == ["Almaz", "Bekele", "Chaltu", "Almaz", "Bekele", "Chaltu"]
  })
}
