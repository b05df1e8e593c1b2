// What parents do for their own children.
import calls
import unicode
import server/backend { Tx, User }
import server/private_rows { Private }
import ../share/wind { Knots }
import ./access
import ./state { Child, Parent, State }

pub type ChildName = state.ChildName

// Anyone may join, so this keeps one account from flooding the instructors' lists.
const max_children = 12

export mutation register(
  user: User,
  edit db: State,
  edit tx: Tx,
  name: ChildName,
  limit: Knots,
) -> Text {
  siblings = access.own_children(db, user)
  if siblings.size >= max_children {
    fail calls.invalid("One account can have up to {max_children} children.")
  }

  check_name_is_free(name, siblings.map(file => file.child.name))
  id = tx.new_id()
  first_parent = Parent { id: tx.user_id, limit, limit_set_at: tx.now }
  db.children.insert(id, Private(id, Child { name, first_parent }))
  id
}

fn check_name_is_free(name: Str, taken: [ChildName]) {
  if taken.any(other => unicode.name_key(other) == unicode.name_key(name)) {
    fail calls.invalid("You already have a child with that name.", field: "name")
  }
}
