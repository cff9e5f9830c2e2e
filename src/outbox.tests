// What the tests of mail share.
import server/scenarios { Checkpoint, checkpoint, wait }
import ./answering { seen_applicant }
import ./asking { ask_to_join }
import ./households { home, newcomer }
import ./listing
import ./main { play, skip_to_new_york }
import ./roster { member_id, put_in_order }
import ./sample_circle { mikael }

// `to` is the part of the address before the @.
pub data Received { to: Text, subject: Text, text: Text }

pub type Inbox { since: Checkpoint }

pub fn Inbox.new() -> Inbox { Inbox { since: checkpoint() } }

// Waits, and returns the mail about circles that has come since the last call, sorted by reader.
pub fn Inbox.after(edit self, time: Duration = 15m) -> List<Received> {
  wait(time, jumps: 15)
  calls = @since.outgoing_calls("MAIL").filter(it => it.body.contains("Open the app"))
  @since = checkpoint()
  calls
    .map(it => Received {
      to: it.text.cut(' ').1?.cut('@').0 else panic("no recipient"),
      subject: it.header("subject"),
      text: it.body.replace("\r\n", "\n"),
    })
    .sorted_by(it => copy it.to)
}

// Skips to a time in New York, and returns an inbox from which the reminders that were due by then
// are gone. `reminded` is who had one.
pub fn inbox_at(at: Str, reminded: [Text]) -> Inbox {
  var inbox = Inbox()
  skip_to_new_york(at)
  expect readers(inbox.after()) == reminded
  inbox
}

// Each mail's reader, and what it says before its link.
pub fn gist(mails: [Received]) -> List<Text> {
  mails.map(it => "{it.to}: {it.text.cut_text("\n\nOpen the app").0.replace("\n\n", " ")}")
}

pub fn readers(mails: [Received]) -> List<Text> { mails.map(it => copy it.to) }

test "no kind of mail has an address, a phone number, a note or another's email address"
    with scenarios {
  play(() => {
    circle = mikael()
    (almaz, chaltu) = (circle.almaz, circle.chaltu)
    (hana, yonas) = (newcomer(home("Hana", 3, 30)), newcomer(home("Yonas", 1, 30)))
    since = checkpoint()
    for asker in [hana, yonas] { ask_to_join(asker, "Mikael", "A private note") }
    wait(5s)
    chaltu.send(Server.answering.welcome(seen_applicant(chaltu, "Hana")))
    chaltu.send(Server.answering.decline(seen_applicant(chaltu, "Yonas"), "Not yet"))
    chaltu.send(Server.listing.add(circle.id, true, home("Tsehay", 1, 30)))
    skip_to_new_york("03-30T09:00")
    wait(5s)
    put_in_order(chaltu, ["Tsehay", "Almaz", "Bekele", "Chaltu", "Hana"])
    wait(5m)
    chaltu.send(Server.roster.remove(member_id(chaltu, "Hana")))
    chaltu.send(Server.roster.hand_over(member_id(chaltu, "Almaz")))
    wait(5s)
    almaz.send(Server.roster.close(circle.id))
    wait(5s)

    mails = since.outgoing_calls("MAIL")
    expect mails.size == 16 and mails.any(it => it.contains("Tsehay"))
    for it in mails {
      expect not ["Street", "555-0100", "private note"].any(secret => it.contains(secret))
      names = ["admin", "almaz", "bekele", "chaltu", "hana", "yonas"]
      expect names.count(name => it.contains("{name}@example.com")) == 1
    }
  })
}
