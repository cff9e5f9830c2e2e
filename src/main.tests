// Scenes run the real main on a simulated network, disk and clock.
import time
import server/scenarios { move_clock }
import ./account { joined }  // so that stet eval has it
import ./answering { hosts_of, seen_applicant }
import ./asking { ask_to_join }
import ./circle { day, profile_of }
import ./circles { founder, id_of_own_circle }
import ./dates
import ./households { change_home, home, newcomer }
import ./matching
import ./roster { member_id }

// Starts the server and runs a scene. Put any settings that the server needs here, as in "LIMIT=5".
pub fn play(scene: fn()) {
  settings: [Str] = [
    "ADMIN_EMAIL=admin@example.com",
    "ADMIN_PASSWORD=a-password",
    "SMTP={scenarios.mail_relay_address("smtp")}",
    "MAIL_FROM=app@example.com",
    "SITE_URL=https://app.example",
  ]

  scenarios.run(main, settings: settings, scene)
}

// Sets the server's clock to a time in UTC, such as "2027-03-02T16:00".
pub fn set_clock(to: Str) {
  move_clock((time.parse("{to}:00Z") else panic("not a time")) - Clock.now())
}

// ## A circle's history
// The claims and the code share `Rotation.host` and the parish's clock. This goes by what people
// are sent, and keeps its own list of the circle's homes.

table Person | initial: Str {
  bekele     | "B"
  chaltu     | "C"
  dawit      | "D"
}

type Few = Int where 1 <= it <= 4
type Room = Int where 2 <= it <= 11

type Event =
  | joins(Person)
  | leaves(Person)
  | is_excused(Person)
  | changes(Person, Few, Room)
  | gathering_day_comes
  | gathering_is_held

type Events = List<Event> where it.size <= 12

data PlainHome {
  people: Int = 2,
  guest_room: Int = 6,
  is_member: Bool = false,
  is_host: Bool = false,
}

fn would_all_fit(homes: [PlainHome], newcomer: Int) -> Bool {
  var after = homes.filter(it => it.is_member)
  after.push(PlainHome { ..homes[newcomer], is_host: true })
  after.all(it => not it.is_host or after.sum(other => other.people) - it.people <= it.guest_room)
}

test "whatever has happened to a circle, its turns and its suggestions follow the brief" (
  events: Events,
) with scenarios {
  set_time_limit(120s)
  play(() => {
    almaz = founder(home("Almaz", 2, 8), profile_of("Mikael"))
    days = day("2027-03-02").through(day("2027-04-18"))
    almaz.send(Server.dates.add(id_of_own_circle(almaz), days.chunks(2).map(pair => pair[0])))
    var is_gathering_day = false
    clients = Person.all.map(person => newcomer(home(person.initial, 2, 6)))
    var homes = List.filled(3, PlainHome {})
    homes.push(PlainHome { guest_room: 8, is_member: true, is_host: true })

    for event in events {
      before = hosts_of(almaz)
      match event {
        :joins(person) => {
          (at, client) = (Int(person), clients[Int(person)])
          offer = client.send(Server.matching.matches()).suggestions.first()
          expect (offer is not none) == (not homes[at].is_member and would_all_fit(homes, at))
          turn = offer?.first_turn.gatherings_before else continue
          ask_to_join(client, "Mikael")
          almaz.send(Server.answering.welcome(seen_applicant(almaz, person.initial)))
          (homes[at].is_member, homes[at].is_host) = (true, true)
          expect turn >= 3 + Int(is_gathering_day)
            and hosts_of(client).starts_with(before.first_bytes(turn) + person.initial)
          expect before.bytes.all(host => before.first_bytes(turn).has(host))
        }
        :leaves(person) | :is_excused(person) => {
          at = Int(person)
          if not homes[at].is_member { continue }
          if event is :leaves(_) {
            clients[at].send(Server.roster.leave(id_of_own_circle(clients[at])))
          } else {
            almaz.send(Server.roster.excuse(member_id(almaz, person.initial)))
          }

          (homes[at].is_member, homes[at].is_host) = (event is not :leaves(_), false)
          expect hosts_of(almaz).starts_with(before.replace(person.initial, ""))
        }
        :changes(person, people, guest_room) => {
          change_home(clients[Int(person)], home(person.initial, people, guest_room))
          homes[Int(person)] = PlainHome { ..homes[Int(person)], people, guest_room }
          expect hosts_of(almaz) == before
        }
        :gathering_day_comes => {
          if not is_gathering_day { move_clock(24h) }
          is_gathering_day = true
          expect hosts_of(almaz) == before
        }
        :gathering_is_held => {
          move_clock(if is_gathering_day { 24h } else { 48h })
          is_gathering_day = false
          expect hosts_of(almaz) == before[1..]
        }
      }
    }
  })
}
