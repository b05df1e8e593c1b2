// What parents do for their own children.
import calls { Edit, Seen }
import server/backend { Tx, User }
import ../share/wind { Knots }
import ./access
import ./spelling
import ./state { Child, Parent, State }

pub type ChildName = state.ChildName

// Anyone may join, so this keeps one account from flooding the instructors' lists.
const max_children = 12

export mutation register(
  user: User,
  edit db: State,
  edit tx: Tx,
  name: ChildName,
  limit: Knots,
) -> Text {
  claim if succeeds { db.limit_set_by(tx.user_id, result) == limit }

  siblings = access.own_children(db, user)
  if siblings.size >= max_children {
    fail calls.invalid("One account can have up to {max_children} children.")
  }

  check_name_is_free(name, siblings)
  id = tx.new_id()
  first_parent = caller_as_parent(tx, limit)
  db.add_child(id, Child { name, first_parent })
  id
}

// An Edit keeps a form that was left open, or a save that arrives late, from undoing a newer limit.
export mutation set_limit(
  user: User,
  edit db: State,
  edit tx: Tx,
  id: Text,
  change: Edit<Knots>,
) -> Knots {
  // A parent who has seen their own limit can always change it, and gets the one they asked for.
  claim every wanted: Knots {
    if (old db).limit_set_by(user.id, id) is some(seen)
        and identical(change, Edit.of(seen, wanted)) {
      succeeds and result == wanted
    }
  }

  // The two ids are always the same, but a proof doesn't know that.
  claim if succeeds and tx.user_id == user.id { db.limit_set_by(user.id, id) == result }
  claim every other: Text {
    if other != user.id and other != tx.user_id {
      db.limit_set_by(other, id) == (old db).limit_set_by(other, id)
    }
  }

  var child = access.own_child(db, user, id)
  mine = child.parents().first_where(parent => parent.id == user.id) else panic("it's their child")
  limit = change.over(mine.limit)
  if child.first_parent.id == user.id {
    child.first_parent = caller_as_parent(tx, limit)
  } else {
    child.second_parent = :joined(caller_as_parent(tx, limit))
  }

  db.save_child(id, child)
  limit
}

export mutation rename(user: User, edit db: State, id: Text, change: Edit<ChildName>) -> ChildName {
  claim db.has_limits_of(old db)

  var child = access.child_registered_by(db, user, id)
  check_is_off_the_board(child)
  logged_as = child.earlier_name else child.name
  child.name = change.over(child.name)
  if child.earlier_name is not none or db.outings.count_under(id) > 0 {
    is_back = spelling.key_of(child.name) == spelling.key_of(logged_as)
    child.earlier_name = if is_back { none } else { logged_as }
  }

  check_name_is_free(child.name, access.own_children(db, user).filter(file => file.id != id))
  db.save_child(id, child)
  child.name
}

export mutation delete(user: User, edit db: State, id: Text, seen: Seen<ChildName>) {
  child = access.child_registered_by(db, user, id)
  seen.check_unchanged(child.name)
  check_is_off_the_board(child)
  _ = db.outings.remove_range(:under(id))
  db.landings.remove(id)
  db.last_trips.remove(id)
  db.children.remove(id)
}

pub fn caller_as_parent(tx: Tx, limit: Knots) -> Parent {
  caller = tx.members.get(tx.user_id) else panic("whoever is signed in has an account")
  Parent { id: tx.user_id, email: caller.name, limit, limit_set_at: tx.now }
}

// An enrolled child may be on the water, so their name has to stay on the board, and stay theirs.
fn check_is_off_the_board(child: Child) {
  if child.enrollment is :enrolled(_) {
    fail calls.invalid("Ask an instructor to take {child.name} off the roll first.")
  }
}

fn check_name_is_free(name: Str, siblings: [access.ChildFile]) {
  if siblings.any(file => spelling.key_of(file.child.name) == spelling.key_of(name)) {
    fail calls.invalid("You already have a child with that name.", field: "name")
  }
}
