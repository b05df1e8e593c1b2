// Children who share a name have to be told apart, or one could sail on the other's limit. This
// says when an instructor is told whose a child is, and in what words. src/whose.stet finds the
// namesakes, and site/src/whose.stet draws them.
import ./enrollment { Enrollment }

pub data Parent { name: Text, email: Text }

pub fn Parent.with_address(self) -> Text { "{@name} ({@email})" }

// The parent who registered the child comes first.
pub data Child { id: Text, name: Text, parents: List<Parent>, enrollment: Enrollment }

pub fn Child.parents_with_addresses(self) -> List<Text> {
  @parents.map(parent => parent.with_address())
}

// ## Beside a child's own name

// `groups` has a group of ids for each name that's shared. On the board that's among all the
// children, and in a refusal it's among those that the call is about.
fn Child.parent_to_name(self, groups: [List<Text>]) -> Parent? {
  if groups.any(ids => ids.has(@id)) { @parents.first() } else { none }
}

pub fn Child.caption(self, groups: [List<Text>]) -> Text? {
  parent = try @parent_to_name(groups)
  "Child of {parent.with_address()}"
}

pub fn Child.name_in_alert(self, groups: [List<Text>]) -> Text {
  parent = @parent_to_name(groups) else return @name
  "{@name} (child of {parent.name}, {parent.email})"
}

pub fn Child.name_in_refusal(self, groups: [List<Text>]) -> Text {
  parent = @parent_to_name(groups) else return @name
  "{@name} (child of {parent.email})"
}

// ## Before enrolling a child

// Another child of the same name. `parents` has their names and addresses.
pub data Namesake { id: Text, parents: List<Text>, enrollment: Enrollment }

pub fn Child.as_namesake(self) -> Namesake {
  Namesake { id: @id, parents: @parents_with_addresses(), enrollment: @enrollment }
}

pub fn Namesake.sentence(self) -> Text {
  verb = if @parents.size == 1 { "has" } else { "have" }
  "{@parents.join(" and ")} {verb} a child of that name · {@enrollment.label()}"
}

// Namesakes are sorted by this, since a copy is likelier to be of a child whom the school knows.
pub fn comes_last(enrollment: Enrollment) -> Bool { enrollment is :waiting }
