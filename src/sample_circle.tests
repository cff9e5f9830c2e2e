// The circle that most scenes start from. It's called Mikael, and meets at 16:00. Almaz, Bekele and
// Chaltu host in that order, and are 2, 3 and 4 people.
import time { Date }
import server/scenarios { TestClient, wait }
import ./answering { applicant_to, welcomed_by }
import ./circle { day, profile_of }
import ./circles { founder, id_of_own_circle }
import ./dates
import ./households { Details, home }
import ./main { skip_to_new_york }
import ./parish { set_zone }
import ./roster { member_id, put_in_order }

pub data Mikael { id: Text, almaz: TestClient, bekele: TestClient, chaltu: TestClient }

pub const everyone: List<Text> = ["almaz", "bekele", "chaltu"]

const new_york = "America/New_York"

// Chaltu leads, and every home has room for 30 guests.
pub fn mikael(dates: List<Date> = monthly("2027-04-02", 5), zone: Str = new_york) -> Mikael {
  set_zone(zone)
  started_by(home("Chaltu", 4, 30), [home("Almaz", 2, 30), home("Bekele", 3, 30)], dates)
}

// Dawit and Eleni host too, after Chaltu, and the dates run from April to February. Hana is
// waiting, and it's noon on 1 March in New York.
pub fn mikael_of_five() -> Mikael {
  set_zone(new_york)
  others = [("Almaz", 2), ("Bekele", 3), ("Eleni", 1), ("Dawit", 2)].map(it => home(it.0, it.1, 30))
  circle = started_by(home("Chaltu", 4, 30), others, monthly("2027-04-02", 11))
  _ = applicant_to(circle.chaltu, home("Hana", 3, 30))
  wait(5s)
  skip_to_new_york("03-01T12:00")
  circle
}

// Its first gathering is tomorrow, by UTC, and its homes are smaller. Almaz started it, so any
// other leader lacks the leader role.
pub fn mikael_from_march(leader: Str = "Almaz") -> Mikael {
  others = [home("Bekele", 3, 11), home("Chaltu", 4, 15)]
  circle = started_by(home("Almaz", 2, 20), others, monthly("2027-03-02", 6))
  if leader != "Almaz" {
    circle.almaz.send(Server.roster.hand_over(member_id(circle.almaz, leader)))
  }

  circle
}

// That circle before anyone has joined Almaz.
pub fn almaz_with_dates(guest_room: Int = 20) -> TestClient {
  founder_with_dates(home("Almaz", 2, guest_room), monthly("2027-03-02", 6))
}

pub fn monthly(first: Str, count: Size) -> List<Date> {
  List.filled_by(count, months => day(first).plus_months(months) else panic("not a date"))
}

fn founder_with_dates(details: Details, dates: [Date]) -> TestClient {
  leader = founder(details, profile_of("Mikael"))
  leader.send(Server.dates.add(id_of_own_circle(leader), dates))
  leader
}

// Everyone hosts, in the order of their names.
fn started_by(first: Details, others: [Details], dates: [Date]) -> Mikael {
  leader = founder_with_dates(first, dates)
  var clients = Map<Text, TestClient>()
  clients[first.name] = leader
  for details in others { clients[details.name] = welcomed_by(leader, details) }
  put_in_order(leader, clients.keys().sorted().map(name => name[..]))
  wait(5s)  // so that the welcomes have been mailed
  Mikael {
    id: id_of_own_circle(leader),
    almaz: clients["Almaz"],
    bekele: clients["Bekele"],
    chaltu: clients["Chaltu"],
  }
}
