// The first screen.
import ../../src/sailors
import ./family_screen { Family }
import ./layout { Shell }

view HomeScreen() at "/" in Shell {
  live overview = await Server.sailors.overview()

  <Family overview={@overview}/>
}
