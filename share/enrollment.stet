// Whether a child is on the school's roll, and in which boat type.

pub type Enrollment = waiting | enrolled(boat: Text) | off_roll

pub fn Enrollment.current_boat(self) -> Text? {
  if self is :enrolled(boat) { boat } else { none }
}

pub fn Enrollment.label(self) -> Text {
  match self {
    :waiting => "Waiting to be enrolled"
    :enrolled(boat) => boat
    :off_roll => "Off the roll"
  }
}
