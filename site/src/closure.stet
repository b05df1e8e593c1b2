// Whether the water is closed, and how instructors close and reopen it.
import calls
import icons { Icon }
import locale
import widgets/dialog
import ../../src/readings { Day, ShownClosure }
import ../../src/water
import ./layout { Field }

pub view ClosedNotice(today: Day, may_reopen: Bool = false) {
  if today.closure is some(closure) {
    <div class="alert danger closed" role="alert">
      <Icon name={icons.ban}/>
      <div class="why">
        <strong>"The water was closed at {locale.moment_time(closure.at)}"</strong>
        <p class="note">{closure.reason}</p>
      </div>
      if may_reopen { <ReopenButton closure={closure}/> }
    </div>
  }
}

view ReopenButton(closure: ShownClosure) {
  live decision = calls.deciding_on(closure)

  <button
    on.click={
      if await dialog.confirm(
        "Reopen the water?",
        detail: "It was closed for: {closure.reason}",
        accept: "Reopen",
      ) {
        await Server.water.reopen(@decision.seen)
      }
    }
  >
    "Reopen the water"
  </button>
}

pub view CloseButton(today: Day) {
  var is_asking = false

  if today.closure is none {
    <div class="closing">
      <button on.click={@is_asking = true}><Icon name={icons.ban}/>"Close the water"</button>
    </div>
  }
  if @is_asking {
    <dialog.Dialog aria-label="Closing the water" on.close={@is_asking = false}>
      <form
        on.submit={
          await Server.water.close(form)
          @is_asking = false
        }
      >
        <h2>"Close the water"</h2>
        <p>
          "Nobody launches until it's reopened, or until midnight. Every parent sees the reason."
        </p>
        <Field label="Reason" name="reason" autocomplete="off" autofocus/>
        <footer>
          <button type="button" on.click={@is_asking = false}>"Cancel"</button>
          <button class="danger">"Close it"</button>
        </footer>
      </form>
    </dialog.Dialog>
  }
}
