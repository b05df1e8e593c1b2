// What the screens show of each child. Parents and instructors call the same queries, so they can't
// be told different things.
import extra/text_order
import server/backend { User }
import ../share/wind { Knots }
import ./access { ChildFile }
import ./state { State }

pub data Sailor { key id: Text, name: Text, is_mine: Bool, limit: Knots }

fn Sailor.new(file: ChildFile) -> Sailor {
  Sailor { id: file.id, name: file.child.name, is_mine: file.is_mine, limit: file.child.limit() }
}

pub data Overview { sailors: List<Sailor> }

// Every child whom the user may see, by name.
export query overview(user: User, db: State) -> Overview {
  var sailors = access.visible_children(db, user).map(file => Sailor(file))
  text_order.sort_by(edit sailors, sailor => sailor.name)
  Overview { sailors }
}
