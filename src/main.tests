// Scenes run the real main on a simulated network, disk and clock.
import calls { Seen }
import test_tabs { BrowserTab, css, open_tab, wait }
import tzdata
import server/scenarios { TestClient, move_clock }
import ./account { join_by_form, joined, sign_in_by_form }  // `joined` is for stet eval.
import ./answering { hosts_of, seen_applicant, welcome_after }
import ./asking { ask_to_join }
import ./circle { clock_at, day, profile_of }
import ./circles { circle_of, founder, id_of_own_circle }
import ./dates
import ./households { change_home, home, newcomer }
import ./matching
import ./outbox { Inbox }
import ./roster { member_id, order_of }

// Starts the server, with an admin and a simulated mail relay, and runs a scene.
pub fn play(scene: fn()) {
  settings: [Str] = [
    "ADMIN_EMAIL=admin@example.com",
    "ADMIN_PASSWORD=a-password",
    "SMTP={scenarios.mail_relay_address("smtp")}",
    "MAIL_FROM=app@example.com",
    "SITE_URL=https://app.example",
  ]

  scenarios.run(main, settings: settings, scene)
}

// These set the server's clock to a time in 2027, such as "03-12T09:00". A scene starts on 1 March
// and a session lasts 30 days, so from 31 March on, sign in again.
pub fn skip_to_utc(at: Str) { skip_to(at, "UTC") }
pub fn skip_to_new_york(at: Str) { skip_to(at, "America/New_York") }

fn skip_to(at: Str, time_zone: Str) {
  local = tzdata.load(time_zone) else panic("no such zone")
  :unique(moment) = local.to_moment(clock_at("2027-{at}")) else panic("not one time")
  move_clock(moment - Clock.now())
}

fn describe_by_form(tab: BrowserTab, name: Str, people: Int, guest_room: Int) {
  tab.type("Household name", name)
  tab.type("Neighborhood", "Takoma")
  tab.type("People in the household", "{people}")
  tab.type("Guests the home can hold", "{guest_room}")
  tab.click("Find my circles")
}

test "README.md's example goes from an empty parish to a first turn" with scenarios, test_tabs {
  set_time_limit(120s)
  play(() => {
    almaz = open_tab("/")
    sign_in_by_form(almaz, "admin", "a-password")
    describe_by_form(almaz, "Almaz", 2, 20)
    almaz.click("Parish")
    almaz.type("Time zone", "America/New_York")
    almaz.click("Save")
    almaz.click("Start a circle")
    almaz.type("Circle name", "Mikael")
    almaz.type("Monthly feast", "mikael")
    almaz.type("Neighborhood", "Takoma")
    almaz.type("Gatherings start at", "16:00")
    for button in ["Start this circle", "Add dates", "Add these dates"] { almaz.click(button) }
    expect almaz.count(css(".dates li")) == 12

    hana = open_tab("/", browser: "private")
    join_by_form(hana, "hana")
    describe_by_form(hana, "Hana", 3, 12)
    expect hana.has_text(css(".first-turn"), "After 3 gatherings as a guest")
    expect hana.texts(css(".first-turn .date")) == ["Sun, Jun 20, 2027"]
    for button in ["Ask to join Mikael", "Send request"] { hana.click(button) }

    var inbox = Inbox()
    wait(5s)
    for button in ["Lead (1 waiting)", "Welcome Hana"] { almaz.click(button) }
    expect inbox.after(5s).any(it => it.to == "hana" and it.text.contains("Sunday 20 June 2027"))
    expect hana.texts(css("dd")) == ["Sun, Jun 20, 2027", "2 guests"]
  })
}

// ## A circle's history
// The claims and the code share `Rotation.host` and the parish's clock. This goes by what people
// are sent, and keeps its own list of the circle's homes.

table Person | initial: Str {
  bekele     | "B"
  chaltu     | "C"
  dawit      | "D"
}

type Few = Int where 1 <= it <= 4
type Room = Int where 2 <= it <= 11

type Event =
  | joins(Person)
  | follows(Person, host: Few)
  | leaves(Person)
  | is_excused(Person)
  | changes(Person, Few, Room)
  | order_is_reversed
  | gathering_day_comes
  | gathering_begins
  | gathering_is_held

type Events = List<Event> where it.size <= 12

// It's 9:00, apart from in the evening, when it's 21:00. The circle meets at 16:00.
type Phase = day_before | morning | evening

data PlainHome {
  people: Int = 2,
  guest_room: Int = 6,
  is_member: Bool = false,
  is_host: Bool = false,
}

fn would_all_fit(homes: [PlainHome], newcomer: Int) -> Bool {
  var after = homes.filter(it => it.is_member)
  after.push(PlainHome { ..homes[newcomer], is_host: true })
  after.all(it => not it.is_host or after.sum(other => other.people) - it.people <= it.guest_room)
}

// The initial of each gathering's host, apart from this evening's.
fn coming_hosts(member: TestClient, phase: Phase) -> Text {
  circle = circle_of(member)
  circle.gatherings
    .filter(it => phase is not :evening or it.date != circle.today)
    .map(it => Text(it.host.details.name.first_bytes(1)))
    .join("")
}

// Each of these initials once, in the order that they first come.
fn first_turns(initials: Str) -> List<Text> {
  var firsts = List<Text>()
  for initial in initials.chars {
    if not firsts.has("{initial}") { firsts.push("{initial}") }
  }

  firsts
}

// The initials, with the newcomer's after each of the host's, but not among the first `settled`.
fn with_follower(initials: Str, newcomer: Str, host: Str, settled: Int) -> Text {
  kept = initials.first_bytes(settled - 1)
  kept + initials[kept.size..].replace(host, host + newcomer)
}

test "whatever has happened to a circle, its turns and its suggestions follow the brief" (
  events: Events,
) with scenarios {
  set_time_limit(120s)
  play(() => {
    almaz = founder(home("Almaz", 2, 8), profile_of("Mikael"))
    days = day("2027-03-02").through(day("2027-04-18"))
    almaz.send(Server.dates.add(id_of_own_circle(almaz), days.chunks(2).map(pair => pair[0])))
    var phase = Phase.day_before
    var tonights_host = ""  // This is empty until the evening.
    clients = Person.all.map(person => newcomer(home(person.initial, 2, 6)))
    var homes = List.filled(3, PlainHome {})
    homes.push(PlainHome { guest_room: 8, is_member: true, is_host: true })

    for event in events {
      before = coming_hosts(almaz, phase)
      match event {
        :joins(person) => {
          (at, client) = (Int(person), clients[Int(person)])
          offer = client.send(Server.matching.matches()).suggestions.first()
          expect (offer is not none) == (not homes[at].is_member and would_all_fit(homes, at))
          turn = offer?.first_turn.gatherings_before else continue
          ask_to_join(client, "Mikael")
          almaz.send(Server.answering.welcome(seen_applicant(almaz, person.initial)))
          (homes[at].is_member, homes[at].is_host) = (true, true)
          expect turn >= 3 + Int(phase is :morning)
            and coming_hosts(client, phase).starts_with(before.first_bytes(turn) + person.initial)
          expect before.bytes.all(host => before.first_bytes(turn).has(host))
        }
        :follows(person, number) => {
          (at, client) = (Int(person), clients[Int(person)])
          if homes[at].is_member or not would_all_fit(homes, at) { continue }
          ask_to_join(client, "Mikael")
          hosts = almaz.send(Server.answering.hosts_to_follow(id_of_own_circle(almaz)))
          expect hosts.size == homes.count(it => it.is_host)
          host = hosts[number % hosts.size]
          welcome_after(almaz, person.initial, host.name)
          (homes[at].is_member, homes[at].is_host) = (true, true)
          settled = 3 + Int(phase is :morning)
          expected = with_follower(before, person.initial, host.name[..1], settled)
          expect coming_hosts(client, phase) == expected[..before.size]
          expect circle_of(client).members.first_where(it => it.is_me)?.next_turn == host.first_turn
        }
        :leaves(person) | :is_excused(person) => {
          at = Int(person)
          if not homes[at].is_member { continue }
          if event is :leaves(_) {
            clients[at].send(Server.roster.leave(id_of_own_circle(clients[at])))
          } else {
            almaz.send(Server.roster.excuse(member_id(almaz, person.initial)))
          }

          (homes[at].is_member, homes[at].is_host) = (event is not :leaves(_), false)
          expect coming_hosts(almaz, phase).starts_with(before.replace(person.initial, ""))
        }
        :changes(person, people, guest_room) => {
          change_home(clients[Int(person)], home(person.initial, people, guest_room))
          homes[Int(person)] = PlainHome { ..homes[Int(person)], people, guest_room }
          expect coming_hosts(almaz, phase) == before
        }
        :order_is_reversed => {
          order = order_of(almaz)
          almaz.send(Server.roster.reorder(Seen.of(order), order.reversed()))
          expect coming_hosts(almaz, phase).starts_with(first_turns(before).reversed().join(""))
        }
        :gathering_day_comes => {
          if phase is not :day_before { continue }
          move_clock(24h)
          phase = :morning
          expect coming_hosts(almaz, phase) == before
        }
        :gathering_begins => {
          if phase is :evening { continue }
          move_clock(if phase is :morning { 12h } else { 36h })
          (phase, tonights_host) = (:evening, Text(before[..1]))
          expect coming_hosts(almaz, phase) == before[1..]
        }
        :gathering_is_held => {
          move_clock(match phase {
            :day_before => 48h
            :morning => 24h
            :evening => 12h
          })

          expected = if phase is :evening { before[..] } else { before[1..] }
          (phase, tonights_host) = (:day_before, "")
          expect coming_hosts(almaz, phase) == expected
        }
      }

      has_gone = Person.all.any(it => it.initial == tonights_host and not homes[Int(it)].is_member)
      expect hosts_of(almaz)
        == "{if has_gone { "" } else { tonights_host[..] }}{coming_hosts(almaz, phase)}"
    }
  })
}
