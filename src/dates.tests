// A scene starts on Monday, March 1, 2027.
import server/scenarios { TestClient, move_clock }
import ./circle { day, profile_of }
import ./circles { circle_of, founder }
import ./households { home }
import ./main { play }

fn dates_of(member: TestClient) -> List<Text> {
  circle_of(member).gatherings.map(gathering => "{gathering.date}")
}

test "dates are kept in order, once each, however they're entered" with scenarios {
  play(() => {
    almaz = founder(home("Almaz", 2, 20), profile_of("Mikael"))
    almaz.send(Server.dates.add([day("2027-05-02"), day("2027-03-01"), day("2027-05-02")]))
    almaz.send(Server.dates.add([day("2027-04-04"), day("2027-03-01")]))
    expect dates_of(almaz) == ["2027-03-01", "2027-04-04", "2027-05-02"]
    almaz.send(Server.dates.move(day("2027-03-01"), day("2027-06-06")))
    almaz.send(Server.dates.cancel(day("2027-05-02")))
    expect dates_of(almaz) == ["2027-04-04", "2027-06-06"]
    expect almaz.send(Server.dates.move(day("2027-04-04"), day("2027-06-06"))) fails e
      and e.message == "The circle already meets on that day."
  })
}

test "a date can't be in the past, or more than three years off" with scenarios {
  play(() => {
    almaz = founder(home("Almaz", 2, 20), profile_of("Mikael"))
    expect almaz.send(Server.dates.add([day("2027-04-04"), day("2027-02-28")])) fails e
      and e.message == "That date has already passed."
    expect almaz.send(Server.dates.add([day("2030-03-02")])) fails e
      and e.message == "Choose dates within the next three years."
    almaz.send(Server.dates.add([day("2030-03-01")]))
    expect almaz.send(Server.dates.move(day("2030-03-01"), day("2027-02-28"))) fails _
    expect dates_of(almaz) == ["2030-03-01"]
  })
}

test "a gathering that has been held can't be canceled" with scenarios {
  play(() => {
    almaz = founder(home("Almaz", 2, 20), profile_of("Mikael"))
    almaz.send(Server.dates.add([day("2027-03-01"), day("2027-04-04")]))
    move_clock(24h)
    expect dates_of(almaz) == ["2027-04-04"]
    expect almaz.send(Server.dates.cancel(day("2027-03-01"))) fails e
      and e.message.contains("has passed")
  })
}
