// What an instructor is told about another child of the same name.
import ./enrollment { Enrollment }

pub fn whose(parents: [Text], enrollment: Enrollment) -> Text {
  verb = if parents.size == 1 { "has" } else { "have" }
  "{parents.join(" and ")} {verb} a child of that name · {enrollment.label()}"
}
