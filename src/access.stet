// Who may see and do what. Queries and mutations get their rows from these functions, and don't
// test the user themselves.
import server/backend { User }
import server/private_rows { Reader }
import ./roles
import ./state { Child, State }

// A child whom the user may see. Only this module can make one.
pub check ChildFile {
  pub readonly id: Text,
  pub readonly child: Child,
  pub readonly is_mine: Bool,
  reader: Reader,
}

// Returns none if there's no such child, or if the user may not see them.
pub fn find(db: State, user: User, id: Str) -> ChildFile? {
  // Only staff and a child's own parents can open the child's file.
  claim if result is some(opened) { user.role >= 1 or opened.child.first_parent.id == user.id }
  claim if result is some(opened) { opened.id == id and opened.reader.owner == id }

  reader = private_rows.read_as(id)
  stored = try db.children.get(id)
  child = try stored.read(reader)
  is_mine = child.has_parent(user.id)
  if is_mine or roles.is_staff(user.role) { ChildFile { id, child, is_mine, reader } } else { none }
}

pub fn own_children(db: State, user: User) -> List<ChildFile> {
  db.children.all_with_key(it => it.parent, user.id).keys().filter_map(id => find(db, user, id))
}

pub fn visible_children(db: State, user: User) -> List<ChildFile> {
  if not roles.is_staff(user.role) { return own_children(db, user) }
  db.children.all().keys().filter_map(id => find(db, user, id))
}
