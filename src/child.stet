// A child and their parents, as they're saved.
part of state

pub type ChildName = Text
  where not it.is_blank() and it.char_count() <= 60, "Enter a name of up to 60 characters."

// One of a child's parents, and the strongest wind that they allow. Anyone can type any name, so
// instructors go by the confirmed email address.
pub data Parent { id: Text, email: Text, limit: Knots, limit_set_at: Moment }

// An invitation holds the `email_key` of the address that it's for.
pub type SecondParent = nobody | invited(Text) | joined(Parent)

// Accounts ignore the case of an address, so invitations do too.
pub fn email_key(address: Str) -> Text { address.lower_ascii() }

pub fn email_key_of(accounts: members.Members, user_id: Str) -> Text? {
  email_key((try accounts.get(user_id)).name)
}

pub fn SecondParent.address(self) -> Text? {
  match self {
    :nobody => none
    :invited(address) => address
    :joined(parent) => parent.email
  }
}

// The first parent is the one who registered the child.
pub data Child {
  name: ChildName,
  first_parent: Parent,
  second_parent: SecondParent = :nobody,
  enrollment: Enrollment = :waiting,
  // What a child who has outings was called, from when they're renamed until they're next enrolled.
  earlier_name: ChildName? = none,
}

pub fn Child.parents(self) -> List<Parent> {
  if @second_parent is :joined(second) { [@first_parent, second] } else { [@first_parent] }
}

pub fn Child.has_parent(self, user_id: Str) -> Bool {
  // The rules and access.stet both rest on this, so only this claim would notice a slip in it.
  claim result
    == (@first_parent.id == user_id or (@second_parent is :joined(second) and second.id == user_id))

  @parents().any(parent => parent.id == user_id)
}

// The lower of the parents' limits.
pub fn Child.limit(self) -> Knots {
  claim every parent in @parents() { result <= parent.limit }
  claim any parent in @parents() { result == parent.limit }

  if @second_parent is :joined(second) {
    min(@first_parent.limit, second.limit)
  } else {
    @first_parent.limit
  }
}

// What claims compare a limit with. It calls neither `limit` nor `parents`, so that a slip there
// can't change both.
pub spec fn Child.lower_limit(self) -> Int {
  :joined(second) = @second_parent else return @first_parent.limit
  min(@first_parent.limit, second.limit)
}

pub data ChildIndexes {
  parent: store.Index<Text>,
  invited: store.Index<Text>,
  boat: store.Index<Text>,
}

pub ChildIndexes is store.Indexes<Text, Private<Child>> {
  fn add_keys(edit self, _id: Text, stored: Private<Child>) {
    child = stored.read_for_index(@parent)
    @parent.add(child.first_parent.id)
    if child.second_parent is :joined(second) { @parent.add(second.id) }
    if child.second_parent is :invited(address) { @invited.add(address) }
    if child.enrollment is :enrolled(boat) { @boat.add(boat) }
  }
}
