import server/scenarios { TestClient }
import ./circle { profile_of }
import ./households { home, newcomer }
import ./main { play }
import ./people { invited }

// Returns the leader of a new circle, whose only household is their own.
pub fn founder(details: Details, profile: Profile) -> TestClient {
  (leader, _) = invited(details.name.lower_ascii(), :leader)
  leader.send(Server.households.create(details))
  leader.send(Server.circles.start(profile))
  leader
}

pub fn circle_of(client: TestClient) -> MyCircle {
  client.send(Server.circles.mine()) else panic("they have no circle")
}

test "a leader starts one circle, and is its first host" with scenarios {
  play(() => {
    almaz = founder(home("Almaz", 2, 20), profile_of("Mikael"))
    [only] = circle_of(almaz).members else panic("there should be one member")
    expect only.is_me and only.is_leader and only.next_turn?.gatherings_before == 0
    expect almaz.send(Server.circles.start(profile_of("Another"))) fails e
      and e.message == "You're already in a circle."
  })
}

test "someone who isn't a leader can't start a circle" with scenarios {
  play(() => {
    hana = newcomer(home("Hana", 3, 12))
    expect hana.send(Server.circles.start(profile_of("Mikael"))) fails e and e.kind is :forbidden
    expect hana.send(Server.circles.mine()) is none
  })
}
