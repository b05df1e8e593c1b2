// The first screen is the day's board for staff, and their own children for everyone else.
import ../../src/account
import ../../src/sailors
import ./board { Board }
import ./family_screen { Family }
import ./layout { Shell }
import ./midnight

view HomeScreen() at "/" in Shell {
  live is_staff = await Server.account.is_staff()
  live sent = await Server.sailors.overview()
  live overview = midnight.current_overview(@sent)

  if @is_staff { <Board overview={@overview}/> } else { <Family overview={@overview}/> }
}
