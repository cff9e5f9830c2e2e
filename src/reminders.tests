import test_tabs
import server/scenarios { TestClient, kill, start, stored_rows, wait }
import ./account { signed_in }
import ./answering { seen_applicant, welcomed_by }
import ./asking { ask_to_join }
import ./circle { Circle, day }
import ./circles { start_at }
import ./dates
import ./households { home }
import ./listing
import ./main { play, skip_to_new_york }
import ./outbox { Inbox, gist, inbox_at, readers }
import ./people { disable, enable }
import ./roster { member_id, put_in_order }
import ./sample_circle { Mikael, everyone, mikael }
import ./state { small_parish }

const april_2 = "News of Mikael: Friday 2 April 2027 (Megabit 24)\n"
const at_almazs = "Almaz hosts. It starts at 16:00."
const at_bekeles = "Bekele hosts. It starts at 16:00."
const yours = "It's your turn to host."

test "the host is reminded 21 days ahead and everyone 3, once, by the parish's clock"
    with scenarios {
  play(() => {
    _ = mikael()
    var inbox = Inbox()
    skip_to_new_york("03-12T08:44")
    expect inbox.after().is_empty()
    expect inbox.after(16m).map(it => copy it.subject) == ["Mikael: Your turn to host"]
    restart_at("03-12T12:00")
    expect inbox.after().is_empty()

    skip_to_new_york("03-30T08:44")
    expect inbox.after().is_empty()
    expect gist(inbox.after(16m)) == [
      "almaz: {april_2}{at_almazs} {yours}",
      "bekele: {april_2}{at_almazs}",
      "chaltu: {april_2}{at_almazs}",
    ]

    restart_at("03-30T12:00")
    for at in ["03-30T12:00", "04-02T15:00", "04-11T08:44"] {
      skip_to_new_york(at)
      expect inbox.after().is_empty()
    }

    expect gist(inbox.after(16m)) == [
      "bekele: News of Mikael: Sunday 2 May 2027 (Miyazya 24)\n{at_bekeles} {yours} Expect 6 guests.",
    ]
    expect stored_rows("told").size == 1
  })
}

fn restart_at(at: Str) {
  skip_to_new_york(at)
  kill()
  start([])
}

test "when the host goes, the next one is reminded at once, and she hears no more" with scenarios {
  is_removed = each(false, true)
  play(() => {
    circle = mikael()
    var inbox = Inbox()
    skip_to_new_york("03-12T09:00")
    expect gist(inbox.after()) == ["almaz: {april_2}{at_almazs} {yours} Expect 7 guests."]

    skip_to_new_york("03-20T12:00")
    var expected: List<Text> = ["bekele: {april_2}{at_bekeles} {yours} Expect 4 guests."]
    if is_removed {
      circle.chaltu.send(Server.roster.remove(member_id(circle.chaltu, "Almaz")))
      expected.insert(
        0,
        "almaz: You've been removed from Mikael. The app shows the circles that have room for you.",
      )
    } else {
      circle.almaz.send(Server.roster.leave(circle.id))
    }

    expect gist(inbox.after()) == expected
    skip_to_new_york("03-30T09:00")
    expect readers(inbox.after()) == ["bekele", "chaltu"]
  })
}

test "a new member is reminded late, and more guests are no news" with scenarios {
  play(() => {
    _ = mikael()
    var inbox = Inbox()
    skip_to_new_york("03-31T12:00")
    expect readers(inbox.after()) == ["almaz", "bekele", "chaltu"]
    _ = welcomed_by(signed_in("chaltu"), home("Hana", 3, 30))
    expect gist(inbox.after().filter(it => it.text.contains("News of")))
      == ["hana: {april_2}{at_almazs}"]
  })
}

test "a date that's added late is mailed at once, with all that's due in one mail" with scenarios {
  play(() => {
    circle = mikael()
    var inbox = Inbox()
    skip_to_new_york("03-01T12:00")
    circle.chaltu.send(Server.dates.add(circle.id, [day("2027-03-02"), day("2027-03-03")]))
    march_2 = "News of Mikael: Tuesday 2 March 2027 (Yekatit 23)\n{at_almazs}"
    march_3 = "Wednesday 3 March 2027 (Yekatit 24)\n{at_bekeles}"
    expect gist(inbox.after()) == [
      "almaz: {march_2} {yours} Expect 7 guests. {march_3}",
      "bekele: {march_2} {march_3} {yours} Expect 6 guests.",
      "chaltu: {march_2} {march_3}",
    ]
  })
}

test "a reminder is no longer due once its gathering has begun" with scenarios {
  (at, expected) = each(("04-02T15:50", 3), ("04-02T16:00", 0))
  play(() => {
    _ = mikael()
    var inbox = Inbox()
    skip_to_new_york(at)
    expect inbox.after().size == expected
  })
}

// ## Corrections

test "excusing today's host tells everyone, until the gathering begins" with scenarios {
  at = each("11:00", "15:59", "16:00")
  play(() => {
    _ = mikael()
    var inbox = inbox_at("03-30T09:00", reminded: everyone)
    skip_to_new_york("04-02T{at}")
    chaltu = signed_in("chaltu")
    wait(10s)
    chaltu.send(Server.roster.excuse(member_id(chaltu, "Almaz")))
    if at == "16:00" {
      expect inbox.after(7h).is_empty()
      return
    }

    news = "{april_2}Today's gathering is now Bekele's. It starts at 16:00."
    expect gist(inbox.after())
      == ["almaz: {news}", "bekele: {news} {yours} Expect 6 guests.", "chaltu: {news}"]
  })
}

test "a date that's moved is off, and the next gathering is then corrected too" with scenarios {
  play(() => {
    id = mikael().id
    var inbox = inbox_at("03-31T12:00", reminded: everyone)
    chaltu = signed_in("chaltu")
    chaltu.send(Server.dates.move(id, day("2027-04-02"), day("2027-04-09")))
    april_9 = "Friday 9 April 2027 (Miyazya 1)\n"
    moved = "{april_2}This gathering is off. {april_9}This is the next gathering. {at_almazs}"
    expect gist(inbox.after())
      == ["almaz: {moved} {yours} Expect 7 guests.", "bekele: {moved}", "chaltu: {moved}"]

    skip_to_new_york("04-01T12:00")
    start_at(chaltu, 15)
    earlier = "News of Mikael: {april_9}Almaz hosts. It now starts at 15:00."
    expect gist(inbox.after())
      == ["almaz: {earlier} {yours}", "bekele: {earlier}", "chaltu: {earlier}"]

    skip_to_new_york("04-06T09:00")
    expect inbox.after().map(it => copy it.subject) == List.filled(3, "Mikael: A reminder")
  })
}

test "only those who were mailed are corrected, and again if it's put back" with scenarios {
  play(() => {
    Mikael { id, chaltu, .. } = mikael()
    var inbox = inbox_at("03-12T09:00", reminded: ["almaz"])
    chaltu.send(Server.dates.cancel(id, day("2027-04-02")))
    may_2 = "Sunday 2 May 2027 (Miyazya 24)\n"
    expect gist(inbox.after()) == [
      "almaz: {april_2}This gathering is off. {may_2}This is the next gathering. {at_almazs} {yours}",
    ]

    chaltu.send(Server.dates.add(id, [day("2027-04-02")]))
    expect gist(inbox.after()) == [
      "almaz: {april_2}This gathering is on again. {at_almazs} {yours} Expect 7 guests. {may_2}This gathering is now Bekele's. It starts at 16:00.",
    ]

    for month in 4..=8 {
      chaltu.send(Server.dates.cancel(id, day("2027-0{month}-02")))
    }

    expect gist(inbox.after()) == [
      "almaz: {april_2}This gathering is off. {may_2}This gathering is off. No other gathering is planned yet.",
    ]
  })
}

test "a change that's undone before its mail goes sends nothing" with scenarios {
  play(() => {
    Mikael { id, chaltu, .. } = mikael()
    var inbox = inbox_at("03-30T09:01", reminded: everyone)
    put_in_order(chaltu, ["Bekele", "Almaz", "Chaltu"])
    chaltu.send(Server.dates.move(id, day("2027-04-02"), day("2027-04-09")))
    start_at(chaltu, 15)
    wait(1m)
    start_at(chaltu, 16)
    chaltu.send(Server.dates.move(id, day("2027-04-09"), day("2027-04-02")))
    put_in_order(chaltu, ["Almaz", "Bekele", "Chaltu"])
    expect inbox.after().is_empty()
  })
}

test "a gathering that has begun isn't called off, or corrected" with scenarios {
  (at, hour) = each(("04-02T11:00", 10), ("04-02T17:00", 18))
  play(() => {
    _ = mikael()
    var inbox = inbox_at("03-30T09:00", reminded: everyone)
    skip_to_new_york(at)
    start_at(signed_in("chaltu"), hour, may_begin: true)
    expect inbox.after().is_empty()
  })
}

test "a host who leaves and comes back is told that it's no longer her turn" with scenarios {
  play(() => {
    Mikael { id, chaltu, .. } = mikael()
    var inbox = inbox_at("03-12T09:00", reminded: ["almaz"])
    almaz = signed_in("almaz")
    almaz.send(Server.roster.leave(id))
    ask_to_join(almaz, "Mikael")
    expect readers(inbox.after()) == ["bekele", "chaltu"]
    chaltu.send(Server.answering.welcome(seen_applicant(chaltu, "Almaz")))
    expect gist(inbox.after()).filter(it => it.contains("News of"))
      == ["almaz: {april_2}This gathering is now Bekele's. It starts at 16:00."]
  })
}

// ## Hosts who can't be mailed

fn list_tsehay_first(circle_id: Text, chaltu: TestClient) {
  chaltu.send(Server.listing.add(circle_id, true, home("Tsehay", 1, 30)))
  put_in_order(chaltu, ["Tsehay", "Almaz", "Bekele", "Chaltu"])
}

const at_tsehays = "Tsehay hosts. It starts at 16:00."
const pass_on = "Please pass this on to"

test "the leader passes on the reminder of a host with no account, and its corrections"
    with scenarios {
  play(() => {
    Mikael { id, chaltu, .. } = mikael()
    var inbox = inbox_at("03-12T08:00", reminded: [])
    list_tsehay_first(id, chaltu)
    skip_to_new_york("03-12T09:00")
    expect gist(inbox.after())
      == ["chaltu: {april_2}{at_tsehays} {pass_on} Tsehay, who should expect 9 guests."]

    // A new leader isn't sent the reminder again, but is the one to pass on what changes.
    chaltu.send(Server.roster.hand_over(member_id(chaltu, "Bekele")))
    expect inbox.after().map(it => copy it.subject) == ["Mikael: You now lead this circle"]
    bekele = signed_in("bekele")
    start_at(bekele, 15)
    earlier = "{april_2}Tsehay hosts. It now starts at 15:00."
    expect gist(inbox.after()) == ["bekele: {earlier} {pass_on} Tsehay.", "chaltu: {earlier}"]

    bekele.send(Server.roster.excuse(member_id(bekele, "Tsehay")))
    news = "{april_2}This gathering is now Almaz's. It starts at 15:00."
    expect gist(inbox.after()) == [
      "almaz: {april_2}Almaz hosts. It starts at 15:00. {yours} Expect 8 guests.",
      "bekele: {news} {pass_on} Tsehay, who was to host.",
      "chaltu: {news}",
    ]
  })
}

test "a leader isn't asked to pass anything on to a household that has gone" with scenarios {
  play(() => {
    Mikael { id, chaltu, .. } = mikael()
    var inbox = inbox_at("03-12T08:00", reminded: [])
    list_tsehay_first(id, chaltu)
    skip_to_new_york("03-12T09:00")
    expect readers(inbox.after()) == ["chaltu"]
    chaltu.send(Server.roster.remove(member_id(chaltu, "Tsehay")))
    expect gist(inbox.after())[1..]
      == ["chaltu: {april_2}This gathering is now Almaz's. It starts at 16:00."]
  })
}

test "a host's reminder goes once, whenever her account is disabled or enabled" with scenarios {
  is_disabled_first = each(true, false)
  play(() => {
    chaltu = mikael().chaltu
    var inbox = inbox_at("03-12T08:00", reminded: [])
    if is_disabled_first { disable("almaz") }
    skip_to_new_york("03-12T09:00")
    expect readers(inbox.after()) == [if is_disabled_first { "chaltu" } else { "almaz" }]
    if is_disabled_first { enable("almaz") } else { disable("almaz") }
    expect inbox.after().is_empty()

    start_at(chaltu, 15)
    earlier = "{april_2}Almaz hosts. It now starts at 15:00."
    if is_disabled_first {
      expect gist(inbox.after()) == ["almaz: {earlier} {yours}", "chaltu: {earlier}"]
    } else {
      expect gist(inbox.after()) == ["chaltu: {earlier} {pass_on} Almaz."]
      enable("almaz")
      expect gist(inbox.after()) == ["almaz: {earlier} {yours}"]
    }
  })
}

// ## Turning them off

test "nobody is reminded while their reminders are off, or their account is disabled"
    with scenarios {
  play(() => {
    circle = mikael()
    list_tsehay_first(circle.id, circle.chaltu)
    circle.bekele.send(Server.account.set_gets_reminders(false))
    disable("almaz")
    var inbox = Inbox()
    skip_to_new_york("03-12T09:00")
    expect gist(inbox.after())
      == ["chaltu: {april_2}{at_tsehays} {pass_on} Tsehay, who should expect 9 guests."]

    skip_to_new_york("03-30T09:00")
    expect gist(inbox.after()) == ["chaltu: {april_2}{at_tsehays}"]
    skip_to_new_york("03-31T12:00")
    enable("almaz")
    expect gist(inbox.after()) == ["almaz: {april_2}{at_tsehays}"]

    signed_in("chaltu").send(Server.roster.close(circle.id))
    expect readers(inbox.after()) == ["almaz", "bekele"]
  })
}

test "a leader who turns reminders back on is asked, once, to pass on the one that's due"
    with scenarios {
  play(() => {
    Mikael { id, chaltu, .. } = mikael()
    list_tsehay_first(id, chaltu)
    chaltu.send(Server.account.set_gets_reminders(false))
    var inbox = inbox_at("03-12T09:00", reminded: [])

    skip_to_new_york("03-20T12:00")
    chaltu.send(Server.account.set_gets_reminders(true))
    expect gist(inbox.after(15m))
      == ["chaltu: {april_2}{at_tsehays} {pass_on} Tsehay, who should expect 9 guests."]
    expect inbox.after(2h).is_empty()
  })
}

test "a reminder says where to turn them off, and turning them on brings what was missed"
    with scenarios, test_tabs {
  play(() => {
    circle = mikael()
    var inbox = Inbox()
    skip_to_new_york("03-12T09:00")
    expect inbox.after().map(it => Text(it.text.cut_text("guests.\n\n").1 else "")) == [
      "Open the app: https://app.example/\n\nYou can turn off these reminders and corrections under Your account: https://app.example/account\n",
    ]

    (tab, switch) = (circle.almaz.open_tab("/"), "Email me reminders and corrections")
    tab.click("Account menu")
    tab.click("Email reminders")
    expect tab.is_checked(switch)
    tab.click(switch)
    tab.reload()
    expect not tab.is_checked(switch)
    start_at(circle.chaltu, 15)
    expect inbox.after().is_empty()

    tab.click(switch)
    expect gist(inbox.after()) == ["almaz: {april_2}Almaz hosts. It now starts at 15:00. {yours}"]
  })
}

// ## The last moment

test "a digest is held back if anything in it has changed since it was written" {
  var db = small_parish()
  db.circles.put("1", Circle { ..db.circle("1"), dates: [day("2027-03-03")] })
  now = day("2027-03-02").start_of_day()
  due = digest.due_to(db, "b", db.clock(now)) else panic("nothing is due")
  change = each(0..5)
  match change {
    1 => db.disabled.put("bekele", ())
    2 => db.reminders_off.put("bekele", ())
    3 => db.circles.put("1", db.circle("1").without_member("b"))
    4 => db.circles.put("1", db.circle("1").with_order(["b", "a"]))
    else => {}
  }

  expect begin_if_due(edit db, due, now) == (change == 0)
}
