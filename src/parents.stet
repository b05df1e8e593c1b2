// Sharing a child with a second parent, who then has a limit of their own.
import calls { Seen }
import email { Email }
import server/backend { Tx, User }
import server/members { Members }
import ../share/wind { Knots }
import ./access
import ./account
import ./children
import ./state { State, database }

// No mail is sent, and the reply doesn't say whether the address has an account.
export mutation invite(user: User, edit db: State, id: Text, address: Email) {
  claim db.has_limits_of(old db)

  var child = access.child_registered_by(db, user, id)
  invited = state.email_key("{address}")
  if invited == state.email_key(child.first_parent.email) {
    fail calls.invalid("That's your own address.", field: "address")
  }

  if child.second_parent is not :nobody {
    fail calls.invalid("A second parent has already been invited.")
  }

  child.second_parent = :invited(invited)
  db.save_child(id, child)
}

// A child's second parent, as a screen showed them. They have no limit until they accept.
pub data Second { address: Text?, limit: Knots? }

// This is how an invitation is withdrawn, and how the second parent leaves.
export mutation remove_second(user: User, edit db: State, id: Text, seen: Seen<Second>) {
  // Nobody lifts a limit that they haven't seen.
  claim if succeeds and (old db).saved_child(id)?.second_parent is some(:joined(second)) {
    seen.value.limit == second.limit
  }

  var child = access.own_child(db, user, id)
  limit = child.parents().get(1)?.limit
  seen.check_unchanged(Second { address: child.second_parent.address(), limit })
  access.check_may_remove_second(user, child)
  child.second_parent = :nobody
  db.save_child(id, child)
}

// This is all that someone sees of a child before they accept.
pub data Invitation { key id: Text, child_name: Text, from_name: Text, from_email: Text }

export query invitations(user: User) -> List<Invitation> {
  invitations_for(database.state(), database.members(), user)
}

fn invitations_for(db: State, accounts: Members, user: User) -> List<Invitation> {
  claim every sent in result {
    is_invitation_to(state.email_key_of(accounts, user.id), sent, db)
  }

  access.invitations(db, accounts, user).map(((id, child)) => Invitation {
    id,
    child_name: child.name,
    from_name: account.name_of(db, child.first_parent.id),
    from_email: child.first_parent.email,
  })
}

// Whether the child's invitation is open and is for this address, and says only whose it is.
spec fn is_invitation_to(address: Text?, sent: Invitation, db: State) -> Bool {
  Invitation { id, child_name, from_name, from_email } = sent
  child = db.saved_child(id) else return false
  child.second_parent is :invited(invited)
    and address == invited
    and child_name == child.name
    and from_name == db.saved_name(child.first_parent.id)
    and from_email == child.first_parent.email
}

export mutation accept(user: User, edit db: State, edit tx: Tx, id: Text, limit: Knots) {
  claim if succeeds {
    db.saved_child(id)?.second_parent is some(:joined(second)) and second.limit == limit
  }

  var child = access.child_invited_to(db, tx.members, user, id)
  child.second_parent = :joined(children.caller_as_parent(tx, limit))
  db.save_child(id, child)
}

export mutation decline(user: User, edit db: State, edit tx: Tx, id: Text) {
  claim db.has_limits_of(old db)

  var child = access.child_invited_to(db, tx.members, user, id)
  child.second_parent = :nobody
  db.save_child(id, child)
}
