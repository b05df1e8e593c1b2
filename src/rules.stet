// What each rule in `State.rules` asks of one changed row. A row is none before it's added, and
// after it's removed.
part of state

// The rules have to read every family's rows. main.stet claims that no query can call this.
fn unsealed<T: Copy + Owned>(stored: Private<T>?) -> T? {
  row = try stored
  row.read(private_rows.read_as(row.owner))
}

// Whether every limit but the user's own is as it was.
fn keeps_others_limits(old_child: Child?, new_child: Child?, user_id: Str) -> Bool {
  child = new_child else return true
  child.first_parent.id == user_id or old_child?.first_parent == child.first_parent
}

fn keeps_enrollment(old_child: Child?, new_child: Child?) -> Bool {
  child = new_child else return old_child?.enrollment is not some(:enrolled(_))
  child.enrollment == (old_child?.enrollment else :waiting)
}

fn is_signed(old_outing: Outing?, new_outing: Outing?, user_id: Str) -> Bool {
  outing = new_outing else return true
  original = old_outing else return outing.logged_by == user_id
  outing.logged_by == original.logged_by and outing.corrected_by == user_id
}
