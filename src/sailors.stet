// What the screens show of each child. Parents and instructors call the same queries, so they can't
// be told different things.
import extra/text_order
import server/backend { Staff, User }
import ../share/enrollment { Enrollment }
import ../share/wind { Knots }
import ./access { ChildFile }
import ./account
import ./state { State }

pub data ParentLimit { name: Text, email: Text, is_me: Bool, limit: Knots, set_at: Moment }

pub data Sailor {
  key id: Text,
  name: Text,
  is_mine: Bool,
  limit: Knots,
  parents: List<ParentLimit>,
  enrollment: Enrollment,
}

fn describe(db: State, user: User, file: ChildFile) -> Sailor {
  child = file.child
  parents = [child.first_parent].map(parent => ParentLimit {
    name: account.name_of(db, parent.id),
    email: parent.email,
    is_me: parent.id == user.id,
    limit: parent.limit,
    set_at: parent.limit_set_at,
  })

  Sailor {
    id: file.id,
    name: child.name,
    is_mine: file.is_mine,
    limit: child.limit(),
    parents,
    enrollment: child.enrollment,
  }
}

pub data Overview { sailors: List<Sailor> }

// Every child whom the user may see, by name.
export query overview(user: User, db: State) -> Overview {
  var sailors = access.visible_children(db, user).map(file => describe(db, user, file))
  text_order.sort_by(edit sailors, sailor => sailor.name)
  Overview { sailors }
}

export query roll(staff: Staff, db: State) -> List<Sailor> {
  overview(User.of_staff(staff), db).sailors
}

pub data Profile { sailor: Sailor }

export query profile(user: User, db: State, id: Text) -> Profile {
  Profile { sailor: describe(db, user, access.child(db, user, id)) }
}
