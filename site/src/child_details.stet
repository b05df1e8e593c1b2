// How the parent who registered a child corrects their name, or deletes them.
import calls
import editing { Draft }
import router
import widgets/dialog
import ../../src/children
import ../../src/sailors { Sailor }
import ./layout { Field }

pub view ChildDetails(sailor: Sailor) {
  live decision = calls.deciding_on(sailor.name)
  var is_renaming = false

  action delete() {
    skip if running

    detail = "Their logbook goes too, for you and for the school. This can't be undone."
    if await dialog.confirm(
      "Delete {sailor.name}?",
      detail: detail,
      accept: "Delete",
      is_destructive: true,
    ) {
      await Server.children.delete(sailor.id, @decision.seen)
      router.replace("/family")
    }
  }

  <button class="ghost" on.click={@is_renaming = true}>"Correct name"</button>
  if sailor.enrollment is not :enrolled(_) {
    <button class="ghost" on.click={delete()}>"Delete child"</button>
  }
  if @is_renaming {
    <RenameDialog sailor={sailor} on.close={@is_renaming = false}/>
  }
}

view RenameDialog(sailor: Sailor, on.close) {
  var draft = Draft.of(sailor.name)

  <dialog.Dialog aria-label="Correct the name" on.close={on.close()}>
    <form
      edits={edit @draft}
      key={sailor.id}
      on.submit={
        await Server.children.rename(sailor.id, form)
        await on.close()
      }
    >
      <Field label="Child's full name" value={edit @draft} required autofocus/>
      <footer>
        <button type="button" on.click={on.close()}>"Cancel"</button>
        <button class="primary">"Save name"</button>
      </footer>
    </form>
  </dialog.Dialog>
}
