import server/scenarios { set_peer }
import ./account { joined, signed_in }
import ./answering { applicant_to, seen_applicant, welcomed_by }
import ./asking { ask_to_join }
import ./circle { profile_of }
import ./circles { circle_of, founder }
import ./households { home, newcomer }
import ./main { play, skip_to_new_york }
import ./outbox { Inbox, Received, gist, readers }
import ./parish
import ./people { disable, enable }
import ./roster { member_id }
import ./sample_circle { mikael }

const hana_asks = "Hana, 3 people in Takoma, asks to join Mikael."
const leads_with_one = "You now lead Mikael. 1 request is waiting for your answer."
const closed = "Mikael has closed. {look_again}"

test "a request mails the leader, and its answer mails the newcomer" with scenarios {
  play(() => {
    (circle, hana) = (mikael(), newcomer(home("Hana", 3, 30)))
    var inbox = Inbox()
    ask_to_join(hana, "Mikael", "We've just moved.")
    expect inbox.after() == [
      Received {
        to: "chaltu",
        subject: "Mikael: Hana asks to join",
        text: "{hana_asks}\n\nOpen the app: https://app.example/lead\n",
      },
    ]

    hana.send(Server.asking.withdraw(circle.id))
    ask_to_join(hana, "Mikael")
    expect inbox.after().is_empty()

    circle.chaltu.send(Server.answering.welcome(seen_applicant(circle.chaltu, "Hana")))
    expect gist(inbox.after()) == [
      "hana: You've been welcomed to Mikael. Your likely first turn to host is on Friday 2 July 2027 (Sene 25).",
    ]

    _ = applicant_to(circle.chaltu, home("Yonas", 1, 30))
    expect gist(inbox.after()) == ["chaltu: Yonas, 1 person in Takoma, asks to join Mikael."]
    seen = seen_applicant(circle.chaltu, "Yonas")
    circle.chaltu.send(Server.answering.decline(seen, "Try us after Fasika"))
    expect gist(inbox.after()) == [
      "yonas: Your request to join Mikael was declined. The leader replied:\nTry us after Fasika You can ask Mikael again on Wednesday 31 March 2027 (Megabit 22).",
    ]
  })
}

test "a household causes one mail a day for each circle, by the parish's clock" with scenarios {
  play(() => {
    (circle, _) = (mikael(), founder(home("Dawit", 2, 30), profile_of("Gabriel")))
    var inbox = Inbox()
    hana = applicant_to(circle.chaltu, home("Hana", 3, 30))
    expect readers(inbox.after()) == ["chaltu"]
    for (at, expected) in [("03-01T23:30", 0), ("03-02T00:00", 1), ("03-02T20:00", 0)] {
      skip_to_new_york(at)
      hana.send(Server.asking.withdraw(circle.id))
      ask_to_join(hana, "Mikael")
      expect inbox.after().size == expected
    }

    hana.send(Server.asking.withdraw(circle.id))
    ask_to_join(hana, "Gabriel")
    expect readers(inbox.after()) == ["dawit"]
  })
}

test "requests that pile up in an outage make one mail, to whoever leads by then" with scenarios {
  play(() => {
    (circle, hana) = (mikael(), newcomer(home("Hana", 3, 30)))
    var inbox = Inbox()
    set_peer("smtp", :down)
    ask_to_join(hana, "Mikael")
    skip_to_new_york("03-02T12:00")
    hana.send(Server.asking.withdraw(circle.id))
    ask_to_join(hana, "Mikael")
    circle.chaltu.send(Server.roster.hand_over(member_id(circle.chaltu, "Almaz")))
    set_peer("smtp", :ok)
    expect gist(inbox.after()).sorted() == ["almaz: {hana_asks}", "almaz: {leads_with_one}"]
  })
}

test "a first turn beyond the dates is given as a month, or else as a count" with scenarios {
  play(() => {
    (circle, dawit) = (mikael(), founder(home("Dawit", 2, 30), profile_of("Gabriel")))
    var inbox = Inbox()
    for name in ["Hana", "Lulit", "Yonas"] { _ = welcomed_by(circle.chaltu, home(name, 1, 30)) }
    _ = welcomed_by(dawit, home("Zewdu", 1, 30))
    expect gist(inbox.after()).filter(it => it.starts_with("yonas") or it.starts_with("zewdu")) == [
      "yonas: You've been welcomed to Mikael. Your likely first turn to host is around September 2027.",
      "zewdu: You've been welcomed to Gabriel. Your likely first turn to host is after 3 gatherings. There are no dates yet.",
    ]
  })
}

test "a name in any script, or with a line break, doesn't stop a mail" with scenarios {
  play(() => {
    (dawit, hana) = (founder(home("Dawit", 2, 30), profile_of("ቅዱስ\r\nBcc: x")), joined("hana"))
    var inbox = Inbox()
    hana.send(Server.households.create(home("ሐና\u{0}\r.\n", 3, 30)))
    ask_to_join(hana, circle_of(dawit).profile.name)
    expect inbox.after().map(it => copy it.subject) == ["ቅዱስ  Bcc: x: ሐና  .  asks to join"]
  })
}

// ## Leaders, removals and closings

test "the office names a leader and closes the circle, and the disabled aren't told"
    with scenarios {
  play(() => {
    (circle, office) = (mikael(), signed_in("admin"))
    _ = applicant_to(circle.chaltu, home("Hana", 3, 30))
    var inbox = Inbox()
    _ = inbox.after()
    disable("chaltu")
    naming = Server.parish.name_leader(circle.id, member_id(circle.almaz, "Almaz"))
    office.send(naming)
    office.send(naming)
    expect gist(inbox.after()) == ["almaz: {leads_with_one}"]

    skip_to_new_york("03-02T12:00")
    office.send(Server.parish.close_circle(circle.id))
    expect gist(inbox.after()) == ["almaz: {closed}", "bekele: {closed}", "hana: {closed}"]
    enable("chaltu")
    for at in ["03-12T09:00", "03-30T09:00"] {
      skip_to_new_york(at)
      expect inbox.after().is_empty()
    }
  })
}

test "nobody is told of their own leaving or closing" with scenarios {
  play(() => {
    circle = mikael()
    var inbox = Inbox()
    circle.almaz.send(Server.roster.leave(circle.id))
    circle.chaltu.send(Server.roster.close(circle.id))
    expect gist(inbox.after()) == ["bekele: {closed}"]
  })
}

test "a letter that goes late is still true, or else is dropped" with scenarios {
  play(() => {
    circle = mikael()
    (almaz, chaltu) = (circle.almaz, circle.chaltu)
    _ = applicant_to(chaltu, home("Hana", 3, 30))
    var inbox = Inbox()
    _ = inbox.after()
    set_peer("smtp", :down)
    chaltu.send(Server.answering.welcome(seen_applicant(chaltu, "Hana")))
    for name in ["Hana", "Bekele"] { chaltu.send(Server.roster.remove(member_id(chaltu, name))) }
    ask_to_join(circle.bekele, "Mikael")
    chaltu.send(Server.answering.welcome(seen_applicant(chaltu, "Bekele")))
    chaltu.send(Server.roster.excuse(member_id(chaltu, "Bekele")))
    chaltu.send(Server.roster.hand_over(member_id(chaltu, "Almaz")))
    almaz.send(Server.roster.hand_over(member_id(almaz, "Chaltu")))
    set_peer("smtp", :ok)
    expect gist(inbox.after()) == [
      "bekele: You've been welcomed to Mikael. You're excused from hosting.",
      "chaltu: You now lead Mikael. 0 requests are waiting for your answer.",
      "hana: You've been removed from Mikael. {look_again}",
    ]
  })
}

test "a decline that goes after its circle has closed gives no day to ask again" with scenarios {
  play(() => {
    dawit = founder(home("Dawit", 2, 30), profile_of("Gabriel"))
    _ = applicant_to(dawit, home("Yonas", 1, 30))
    var inbox = Inbox()
    _ = inbox.after()
    set_peer("smtp", :down)
    dawit.send(Server.answering.decline(seen_applicant(dawit, "Yonas"), ""))
    dawit.send(Server.roster.close(circle_of(dawit).id))
    set_peer("smtp", :ok)
    expect gist(inbox.after())
      == ["yonas: Your request to join Gabriel was declined. Gabriel has since closed."]
  })
}

test "an account that's enabled gets no letter from before or while it was disabled"
    with scenarios {
  play(() => {
    circle = mikael()
    _ = applicant_to(circle.chaltu, home("Hana", 3, 30))
    var inbox = Inbox()
    _ = inbox.after()
    set_peer("smtp", :down)
    disable("almaz")
    circle.chaltu.send(Server.roster.close(circle.id))
    disable("bekele")
    for name in ["almaz", "bekele"] { enable(name) }
    set_peer("smtp", :ok)
    expect readers(inbox.after()) == ["hana"]
  })
}
