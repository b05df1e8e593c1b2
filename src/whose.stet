// Finds the children who share a name. share/namesake.stet has what's then said of them.
import ../share/namesake { Namesake }
import ./access { ChildFile }
import ./account
import ./spelling
import ./state { Parent, State }

// Takes children's names by their ids, and returns a group of ids for each that's shared.
pub fn groups_among(names: Map<Text, Text>) -> List<List<Text>> {
  claim every group in result {
    every id in group { names.has(id) }
  }

  var groups = Map<Text, List<Text>>()
  for id, name in names {
    invariant every _, group in groups {
      every other in group { names.has(other) }
    }

    groups.get_or_insert(spelling.key_of(name), []).push(id)
  }

  groups.values().filter(group => group.size > 1)
}

// Those of these children who have this name, apart from the one with this id.
pub fn others_named(db: State, files: [ChildFile], id: Str, name: Str) -> List<Namesake> {
  name_key = spelling.key_of(name)
  files
    .filter(file => file.id != id and spelling.key_of(file.child.name) == name_key)
    .map(file => child_of(db, file).as_namesake())
    .sorted_by(other => namesake.comes_last(other.enrollment))
}

// What the refusal of a call about these children calls each of them, by id.
pub fn names_in_refusal(db: State, files: [ChildFile]) -> Map<Text, Text> {
  groups = groups_among(Map.of(files, file => (file.id, Text(file.child.name))))
  Map.of(files, file => (file.id, child_of(db, file).name_in_refusal(groups)))
}

// Why a call can't be carried out for one child, as in "is already afloat".
pub data Refusal { child_id: Text, reason: Text }

// A sentence for each refusal, in a call that's about these children.
pub fn sentences(db: State, files: [ChildFile], refusals: [Refusal]) -> Text {
  names = names_in_refusal(db, files)
  refusals.map(refusal => "{names[refusal.child_id]} {refusal.reason}.").join(" ")
}

fn child_of(db: State, file: ChildFile) -> namesake.Child {
  parents = file.child.parents().map(parent => parent_of(db, parent))
  namesake.Child { id: file.id, name: file.child.name, parents, enrollment: file.child.enrollment }
}

pub fn parent_of(db: State, parent: Parent) -> namesake.Parent {
  namesake.Parent { name: account.name_of(db, parent.id), email: parent.email }
}
