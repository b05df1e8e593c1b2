// What the screens show of each child. Parents and instructors call the same queries, so they can't
// be told different things.
import time
import extra/text_order
import server/backend { Now, Staff, User }
import ../share/enrollment { Enrollment }
import ../share/report { Report }
import ../share/wind { Knots }
import ./access { ChildFile }
import ./account
import ./state { Outing, State }

pub data ParentLimit { name: Text, email: Text, is_me: Bool, limit: Knots, set_at: Moment }

pub data Sailor {
  key id: Text,
  name: Text,
  is_mine: Bool,
  limit: Knots,
  parents: List<ParentLimit>,
  enrollment: Enrollment,
}

fn describe(db: State, user: User, file: ChildFile) -> Sailor {
  child = file.child
  parents = [child.first_parent].map(parent => ParentLimit {
    name: account.name_of(db, parent.id),
    email: parent.email,
    is_me: parent.id == user.id,
    limit: parent.limit,
    set_at: parent.limit_set_at,
  })

  Sailor {
    id: file.id,
    name: child.name,
    is_mine: file.is_mine,
    limit: child.limit(),
    parents,
    enrollment: child.enrollment,
  }
}

pub data Overview { sailors: List<Sailor> }

// Every child whom the user may see, by name.
export query overview(user: User, db: State) -> Overview {
  var sailors = access.visible_children(db, user).map(file => describe(db, user, file))
  text_order.sort_by(edit sailors, sailor => sailor.name)
  Overview { sailors }
}

export query roll(staff: Staff, db: State) -> List<Sailor> {
  overview(User.of_staff(staff), db).sailors
}

pub data LogEntry { key id: Text, report: Report, logged_by: Text }

pub fn log_entry(db: State, id: Str, outing: Outing) -> LogEntry {
  LogEntry { id, report: outing.report, logged_by: account.name_of(db, outing.logged_by) }
}

// The logbook has the latest outing first.
pub data Profile { today: time.Date, sailor: Sailor, logbook: List<LogEntry> }

export query profile(user: User, db: State, now: Now, id: Text) -> Profile {
  file = access.child(db, user, id)
  var logbook =
    access.outings(db, file).map(((outing_id, outing)) => log_entry(db, outing_id, outing))
  logbook.sort_by(entry => entry.report.day.day_number())
  logbook.reverse()
  Profile { today: db.date_at(now), sailor: describe(db, user, file), logbook }
}
