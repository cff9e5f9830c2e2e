import server/scenarios { set_peer }
import ./account { joined }
import ./answering { applicant_to, seen_applicant, welcomed_by }
import ./asking { ask_to_join }
import ./circle { profile_of }
import ./circles { circle_of, founder }
import ./households { home, newcomer }
import ./main { play }
import ./outbox { Inbox, Received, gist, mikael, readers, skip_to }
import ./roster { member_id }

const hana_asks = "Hana, 3 people in Takoma, asks to join Mikael."

test "a request mails the leader, and its answer mails the newcomer" with scenarios {
  play(() => {
    (circle, hana) = (mikael(), newcomer(home("Hana", 3, 30)))
    var inbox = Inbox()
    ask_to_join(hana, "Mikael", "We've just moved.")
    expect inbox.after() == [
      Received {
        to: "chaltu",
        subject: "Mikael: Hana asks to join",
        text: "{hana_asks}\n\nOpen the app: https://app.example/lead\n",
      },
    ]

    hana.send(Server.asking.withdraw(circle.id))
    ask_to_join(hana, "Mikael")
    expect inbox.after().is_empty()

    circle.chaltu.send(Server.answering.welcome(seen_applicant(circle.chaltu, "Hana")))
    expect gist(inbox.after()) == [
      "hana: You've been welcomed to Mikael. Your likely first turn to host is on Friday 2 July 2027 (Sene 25).",
    ]

    _ = applicant_to(circle.chaltu, home("Yonas", 1, 30))
    expect gist(inbox.after()) == ["chaltu: Yonas, 1 person in Takoma, asks to join Mikael."]
    seen = seen_applicant(circle.chaltu, "Yonas")
    circle.chaltu.send(Server.answering.decline(seen, "Try us after Fasika"))
    expect gist(inbox.after()) == [
      "yonas: Your request to join Mikael was declined. The leader replied:\nTry us after Fasika You can ask Mikael again on Wednesday 31 March 2027 (Megabit 22), and any other circle now.",
    ]
  })
}

test "a household causes one mail a day for each circle, by the parish's clock" with scenarios {
  play(() => {
    (circle, _) = (mikael(), founder(home("Dawit", 2, 30), profile_of("Gabriel")))
    var inbox = Inbox()
    hana = applicant_to(circle.chaltu, home("Hana", 3, 30))
    expect readers(inbox.after()) == ["chaltu"]
    for (at, expected) in [("03-01T23:30", 0), ("03-02T00:00", 1), ("03-02T20:00", 0)] {
      skip_to(at)
      hana.send(Server.asking.withdraw(circle.id))
      ask_to_join(hana, "Mikael")
      expect inbox.after().size == expected
    }

    hana.send(Server.asking.withdraw(circle.id))
    ask_to_join(hana, "Gabriel")
    expect readers(inbox.after()) == ["dawit"]
  })
}

test "requests that pile up in an outage make one mail, to whoever leads by then" with scenarios {
  play(() => {
    (circle, hana) = (mikael(), newcomer(home("Hana", 3, 30)))
    var inbox = Inbox()
    set_peer("smtp", :down)
    ask_to_join(hana, "Mikael")
    skip_to("03-02T12:00")
    hana.send(Server.asking.withdraw(circle.id))
    ask_to_join(hana, "Mikael")
    circle.chaltu.send(Server.roster.hand_over(member_id(circle.chaltu, "Almaz")))
    set_peer("smtp", :ok)
    expect gist(inbox.after()) == ["almaz: {hana_asks}"]
  })
}

test "a first turn beyond the dates is given as a month, or else as a count" with scenarios {
  play(() => {
    (circle, dawit) = (mikael(), founder(home("Dawit", 2, 30), profile_of("Gabriel")))
    var inbox = Inbox()
    for name in ["Hana", "Lulit", "Yonas"] { _ = welcomed_by(circle.chaltu, home(name, 1, 30)) }
    _ = welcomed_by(dawit, home("Zewdu", 1, 30))
    expect gist(inbox.after()).filter(it => it.starts_with("yonas") or it.starts_with("zewdu")) == [
      "yonas: You've been welcomed to Mikael. Your likely first turn to host is around September 2027.",
      "zewdu: You've been welcomed to Gabriel. Your likely first turn to host is after 3 gatherings. There are no dates yet.",
    ]
  })
}

test "a name in any script, or with a line break, doesn't stop a mail" with scenarios {
  play(() => {
    (dawit, hana) = (founder(home("Dawit", 2, 30), profile_of("ቅዱስ\r\nBcc: x")), joined("hana"))
    var inbox = Inbox()
    hana.send(Server.households.create(home("ሐና\u{0}\r.\n", 3, 30)))
    ask_to_join(hana, circle_of(dawit).profile.name)
    expect inbox.after().map(it => copy it.subject) == ["ቅዱስ  Bcc: x: ሐና  .  asks to join"]
  })
}
