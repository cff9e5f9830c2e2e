import server/scenarios { kill, start, stored_rows }
import ./account { signed_in }
import ./answering { welcomed_by }
import ./circle { day }
import ./dates
import ./households { home }
import ./main { play }
import ./outbox { Inbox, Received, gist, mikael, readers, skip_to }
import ./roster { member_id }

const april_2 = "News of Mikael: Friday 2 April 2027 (Megabit 24)\n"
const at_almazs = "Almaz hosts. It starts at 16:00."
const at_bekeles = "Bekele hosts. It starts at 16:00."
const yours = "It's your turn to host."

test "the host is reminded 21 days ahead and everyone 3, once, by the parish's clock"
    with scenarios {
  play(() => {
    _ = mikael()
    var inbox = Inbox()
    skip_to("03-12T08:44")
    expect inbox.after().is_empty()
    expect inbox.after(16m).map(it => copy it.subject) == ["Mikael: Your turn to host"]
    restart_at("03-12T12:00")
    expect inbox.after().is_empty()

    skip_to("03-30T08:44")
    expect inbox.after().is_empty()
    expect gist(inbox.after(16m)) == [
      "almaz: {april_2}{at_almazs} {yours}",
      "bekele: {april_2}{at_almazs}",
      "chaltu: {april_2}{at_almazs}",
    ]

    restart_at("03-30T12:00")
    for at in ["03-30T12:00", "04-02T15:00", "04-11T08:44"] {
      skip_to(at)
      expect inbox.after().is_empty()
    }

    expect gist(inbox.after(16m)) == [
      "bekele: News of Mikael: Sunday 2 May 2027 (Miyazya 24)\n{at_bekeles} {yours} Expect 6 guests.",
    ]
    expect stored_rows("told").size == 1
  })
}

fn restart_at(at: Str) {
  skip_to(at)
  kill()
  start([])
}

test "when the host goes, the next one is reminded at once, and she hears no more" with scenarios {
  is_removed = each(false, true)
  play(() => {
    circle = mikael()
    var inbox = Inbox()
    skip_to("03-12T09:00")
    expect gist(inbox.after()) == ["almaz: {april_2}{at_almazs} {yours} Expect 7 guests."]

    skip_to("03-20T12:00")
    var expected: List<Text> = ["bekele: {april_2}{at_bekeles} {yours} Expect 4 guests."]
    if is_removed {
      circle.chaltu.send(Server.roster.remove(member_id(circle.chaltu, "Almaz")))
      expected.insert(
        0,
        "almaz: You've been removed from Mikael. The app shows the circles that have room for you.",
      )
    } else {
      circle.almaz.send(Server.roster.leave(circle.id))
    }

    expect gist(inbox.after()) == expected
    skip_to("03-30T09:00")
    expect readers(inbox.after()) == ["bekele", "chaltu"]
  })
}

test "a new member is reminded late, and more guests are no news" with scenarios {
  play(() => {
    _ = mikael()
    var inbox = Inbox()
    skip_to("03-31T12:00")
    expect readers(inbox.after()) == ["almaz", "bekele", "chaltu"]
    _ = welcomed_by(signed_in("chaltu"), home("Hana", 3, 30))
    expect gist(inbox.after().filter(it => it.text.contains("News of")))
      == ["hana: {april_2}{at_almazs}"]
  })
}

test "a date that's added late is mailed at once, with all that's due in one mail" with scenarios {
  play(() => {
    circle = mikael()
    var inbox = Inbox()
    skip_to("03-01T12:00")
    circle.chaltu.send(Server.dates.add(circle.id, [day("2027-03-02"), day("2027-03-03")]))
    march_2 = "News of Mikael: Tuesday 2 March 2027 (Yekatit 23)\n{at_almazs}"
    march_3 = "Wednesday 3 March 2027 (Yekatit 24)\n{at_bekeles}"
    expect gist(inbox.after()) == [
      "almaz: {march_2} {yours} Expect 7 guests. {march_3}",
      "bekele: {march_2} {march_3} {yours} Expect 6 guests.",
      "chaltu: {march_2} {march_3}",
    ]
  })
}

test "a reminder is no longer due once its gathering has begun" with scenarios {
  (at, expected) = each(("04-02T15:50", 3), ("04-02T16:00", 0))
  play(() => {
    _ = mikael()
    var inbox = Inbox()
    skip_to(at)
    expect inbox.after().size == expected
  })
}
