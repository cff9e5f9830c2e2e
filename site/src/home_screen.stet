// The first screen, which depends on how far along someone is.
import ../../src/asking
import ../../src/circles
import ../../src/households
import ../../src/matching
import ../../src/notices
import ./finder { Finder }
import ./household_forms { NewHousehold }
import ./layout { Shell }
import ./my_circle { CircleHome }

view HomeScreen() at "/" in Shell {
  live home = await Server.households.mine()
  live circle = await Server.circles.mine()
  live matches = await Server.matching.matches()
  live waiting = await Server.asking.waiting()
  live endings = await Server.notices.mine()

  if @circle is some(circle) {
    <CircleHome circle={circle}/>
  } else if @home is some(home) {
    <Finder home={home} matches={@matches} waiting={@waiting} notices={@endings}/>
  } else {
    <NewHousehold/>
  }
}
