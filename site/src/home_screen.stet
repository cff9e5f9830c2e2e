// The first screen, which depends on how far along someone is.
import ../../src/households
import ./household_forms { NewHousehold }
import ./layout { Shell }

view HomeScreen() at "/" in Shell {
  live details = await Server.households.mine()

  if @details is some(details) { <h1>"Welcome, {details.name}"</h1> } else { <NewHousehold/> }
}
