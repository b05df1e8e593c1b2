// The invitations to be a child's second parent that the user hasn't answered.
import editing { Draft }
import ../../share/wind { Knots }
import ../../src/parents { Invitation }
import ./wind_field { WindField }

pub view Invitations() {
  live invitations = Server.parents.invitations()

  for invitation in @invitations else [] { <InvitationForm invitation={invitation}/> }
}

view InvitationForm(invitation: Invitation) {
  var limit = Draft<Knots>.blank()

  <form
    class="card"
    edits={edit @limit}
    key={invitation.id}
    on.submit={await Server.parents.accept(invitation.id, form)}
  >
    <hgroup>
      <h2>"Are you a parent of {invitation.child_name}?"</h2>
      <p>
        "{invitation.from_name} ({invitation.from_email}) has invited you. You'll each have a limit, and the lower one applies."
      </p>
    </hgroup>
    <WindField label="Strongest wind you allow" knots={edit @limit}/>
    <footer>
      <button type="button" on.click={await Server.parents.decline(invitation.id)}>
        "Decline"
      </button>
      <button class="primary">"Accept"</button>
    </footer>
  </form>
}
