// What a newcomer is told of a request that ended without a welcome.
import test_tabs { css }
import server/scenarios { move_clock, wait }
import ./account { signed_in }
import ./answering { applicant_to, seen_applicant }
import ./asking { ask_to_join, id_of_circle }
import ./circle { profile_of }
import ./circles { change_profile, founder, id_of_own_circle }
import ./households { home, newcomer }
import ./main { play, skip_to_new_york, skip_to_utc }
import ./outbox { inbox_at, readers }
import ./parish
import ./people { disable, enable }
import ./roster
import ./sample_circle { everyone, mikael, mikael_from_march }

fn circles_noticed(name: Str) -> List<Text> {
  signed_in(name).send(Server.notices.mine()).map(it => copy it.circle_name)
}

test "a newcomer who stays away still learns of a decline, and of a closing"
    with scenarios, test_tabs {
  play(() => {
    chaltu = mikael_from_march(leader: "Chaltu").chaltu
    circle_id = id_of_own_circle(chaltu)
    _ = applicant_to(chaltu, home("Hana", 3, 12))
    chaltu.send(Server.answering.decline(seen_applicant(chaltu, "Hana"), "Try us after Fasika"))

    skip_to_utc("04-15T09:00")
    april = signed_in("hana").open_tab("/", browser: "april")
    expect april.is_visible("Try us after Fasika")
    april.click("Ask to join Mikael")
    april.click("Send request")
    expect april.count(css(".notice")) == 0
    april.close()

    signed_in("admin").send(Server.parish.close_circle(circle_id))
    skip_to_utc("06-01T09:00")
    june = signed_in("hana").open_tab("/", browser: "june")
    expect june.texts(css(".notice strong")) == ["Mikael closed before it answered."]
  })
}

test "a decline is still shown if its circle closes" with scenarios, test_tabs {
  play(() => {
    chaltu = mikael_from_march(leader: "Chaltu").chaltu
    hana = applicant_to(chaltu, home("Hana", 3, 12))
    chaltu.send(Server.answering.decline(seen_applicant(chaltu, "Hana"), "Try us after Fasika"))
    chaltu.send(Server.roster.close(id_of_own_circle(chaltu)))
    expect hana.open_tab("/").texts(css(".notice > *")) == [
      "Mikael couldn't welcome you this time.",
      "Try us after Fasika",
      "They answered on Mar 1, 2027.",
    ]
  })
}

test "a circle's new name mails nobody, and is used in its notices and its later mail"
    with scenarios, test_tabs {
  play(() => {
    chaltu = mikael().chaltu
    hana = applicant_to(chaltu, home("Hana", 3, 30))
    chaltu.send(Server.answering.decline(seen_applicant(chaltu, "Hana"), ""))
    wait(5s)
    var inbox = inbox_at("03-12T09:00", reminded: ["almaz"])
    change_profile(chaltu, profile_of("Kidus Mikael"))
    expect inbox.after().is_empty()

    tab = hana.open_tab("/")
    expect tab.texts(css(".notice > *")) == [
      "Kidus Mikael couldn't welcome you this time.",
      "You can ask them again from Mar 31, 2027.",
    ]
    tab.close()

    skip_to_new_york("03-30T09:00")
    mails = inbox.after()
    expect readers(mails) == everyone and mails.all(it => it.subject == "Kidus Mikael: A reminder")
  })
}

test "a decline outlasts a request in its 30 days, and goes for good at the first one after them"
    with scenarios {
  play(() => {
    chaltu = mikael_from_march(leader: "Chaltu").chaltu
    _ = founder(home("Dawit", 2, 20), profile_of("Gabriel"))
    hana = applicant_to(chaltu, home("Hana", 3, 12))
    chaltu.send(Server.answering.decline(seen_applicant(chaltu, "Hana"), ""))
    gabriel = id_of_circle(hana, "Gabriel")
    skip_to_utc("03-30T23:59")
    ask_to_join(signed_in("hana"), "Gabriel")
    skip_to_utc("03-31T00:00")
    signed_in("hana").send(Server.asking.withdraw(gabriel))
    expect circles_noticed("hana") == ["Mikael"]
    ask_to_join(signed_in("hana"), "Gabriel")
    expect circles_noticed("hana").is_empty()
    signed_in("admin").send(Server.parish.close_circle(gabriel))
    expect circles_noticed("hana") == ["Gabriel"]
  })
}

test "a closing is told to just those who were waiting, even one who was disabled" with scenarios {
  play(() => {
    chaltu = mikael_from_march(leader: "Chaltu").chaltu
    id = id_of_own_circle(chaltu)
    _ = applicant_to(chaltu, home("Hana", 3, 12))
    applicant_to(chaltu, home("Yonas", 1, 12)).send(Server.asking.withdraw(id))
    disable("hana")
    chaltu.send(Server.roster.close(id))
    enable("hana")
    expect circles_noticed("hana") == ["Mikael"]
    expect circles_noticed("yonas").is_empty() and circles_noticed("bekele").is_empty()
  })
}

// ## A newcomer's history

table Leader | account: Str {
  almaz      | "almaz"
  dawit      | "dawit"
}

type Absence = one_day | twenty_nine_days
type Event = asks(Leader) | is_declined_by(Leader) | closes(Leader) | stays_away(Absence)
type Events = List<Event> where it.size <= 8

// Asking a circle again ends its notice, so there's at most one from each.
data PlainNotice { circle: Text, day: Int, reply: Text? }

fn PlainNotice.lines(self) -> List<Text> {
  reply = @reply else return ["{@circle} closed before it answered."]
  ["{@circle} couldn't welcome you this time.", reply]
}

test "whatever becomes of her requests, a newcomer sees each ending until she moves on" (
  events: Events,
) with scenarios, test_tabs {
  set_time_limit(120s)
  play(() => {
    var names = Leader.all.map(leader => Text(leader.account))
    for name in names { _ = founder(home(name, 2, 20), profile_of(name)) }
    _ = newcomer(home("Hana", 3, 12))
    var notices = List<PlainNotice>(), today = 0
    var waiting_for: Leader? = none

    for step, event in events {
      hana = signed_in("hana")
      match event {
        :asks(leader) | :is_declined_by(leader) => {
          name = names[Int(leader)]
          if notices.any(it => it.circle == name and today < it.day + 30) { continue }
          if hana.send(Server.asking.waiting()) is some(request) {
            hana.send(Server.asking.withdraw(request.circle.id))
          }

          ask_to_join(hana, name)
          notices.retain(it => it.reply is not none and today < it.day + 30)
          waiting_for = leader
          if event is :is_declined_by(_) {
            (client, reply) = (signed_in(leader.account), "Reply {step}")
            client.send(Server.answering.decline(seen_applicant(client, "Hana"), reply))
            notices.push(PlainNotice { circle: name, day: today, reply })
            waiting_for = none
          }
        }
        :closes(leader) => {
          client = signed_in(leader.account)
          client.send(Server.roster.close(id_of_own_circle(client)))
          if waiting_for == leader {
            notices.push(PlainNotice { circle: names[Int(leader)], day: today, reply: none })
            waiting_for = none
          }

          names[Int(leader)] = "Circle {step}"
          client.send(Server.circles.start(profile_of(names[Int(leader)])))
        }
        :stays_away(absence) => {
          days = if absence is :one_day { 1 } else { 29 }
          move_clock(24h * days)
          today += days
        }
      }

      tab = signed_in("hana").open_tab("/", browser: "step {step}")
      expect tab.texts(css(".notice :is(strong, blockquote)")).sorted()
        == notices.flat_map(it => it.lines()).sorted()
      tab.close()
    }
  })
}
