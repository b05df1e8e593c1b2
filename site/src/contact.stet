// Whether the server is answering this screen. Stet only says that a screen is behind when a query
// fails, and an unanswered save holds up every query, so that none does.
import tab
import ../../src/sailors

// Together these are under five seconds. The limit leaves time for a lost call's second try.
const pause = 1.5s
const time_limit = 3s

pub var is_lost = false

// Keeps `is_lost` up to date, for as long as it's drawn.
pub view ContactCheck() {
  task keep_asking {
    run while tab.visible

    loop {
      if not await is_answered() {
        @is_lost = true
      } else if @is_lost {
        // Nothing says when a refresh has ended, so this waits for the answer to a later call.
        Server.refresh()
        await sleep(pause)
        @is_lost = not await is_answered()
      }

      await sleep(pause)
    }
  }
}

fn is_answered() -> Bool {
  await race(
    () => {
      _ = await Server.sailors.clock() catch error { return error.kind is :signed_out }
      true
    },
    () => {
      await sleep(time_limit)
      false
    },
  )
}
