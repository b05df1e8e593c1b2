// Keeps asking the server for the time. An answer sets the clock in midnight.stet, and the lack of
// one means that this screen is behind. Stet only says so when a query fails, and an unanswered
// save holds up every query, so that none does.
import tab
import ../../src/sailors
import ./midnight

// Together these are under five seconds. The limit leaves time for a lost call's second try.
const pause = 1.5s
const time_limit = 3s

pub var is_lost = false

// Keeps `is_lost` and the clock up to date, for as long as it's drawn.
pub view ContactCheck() {
  task keep_asking {
    run while tab.visible

    loop {
      if not await is_answered_in_time() {
        @is_lost = true
        ask_patiently()
      } else if @is_lost {
        // Nothing says when a refresh has ended, so this waits for the answer to a later call.
        Server.refresh()
        await sleep(pause)
        @is_lost = not await is_answered_in_time()
      }

      await sleep(pause)
    }
  }

  // A slow connection may miss the limit every time, and the clock still has to be set.
  action ask_patiently() {
    skip if running

    _ = await ask_the_time()
  }
}

fn is_answered_in_time() -> Bool {
  await race(
    () => await ask_the_time(),
    () => {
      await sleep(time_limit)
      false
    },
  )
}

// Returns whether the server answered.
fn ask_the_time() -> Bool {
  asked = Clock.now()
  time = await Server.sailors.clock() catch error { return error.kind is :signed_out }

  // Counting all of the wait makes midnight come early, if anything.
  midnight.set_clock(time + (Clock.now() - asked))
  true
}
