// A child's placing for today, with the reason and what would change it.
import ../../share/enrollment { Enrollment }
import ../../src/sailors { Sailor }
import ./placing_label { PlacingLabel }
import ./reasons { Case }

pub view TodaysVerdict(sailor: Sailor) {
  if case_of(sailor) is some(case) {
    <div class="verdict placed-{case.verdict.placing.name}">
      <p class="headline"><PlacingLabel placing={case.verdict.placing} as_clearance={true}/></p>
      <dl>
        <dt>"Why"</dt>
        <dd>{case.reason()}</dd>
        <dt>"What would change it"</dt>
        <dd>{case.what_would_change_it()}</dd>
      </dl>
    </div>
  } else {
    <div class="verdict unplaced">
      <p class="headline">"Not placed yet"</p>
      <p>"{sailor.name} {why_unplaced(sailor.enrollment)}"</p>
    </div>
  }
}

fn case_of(sailor: Sailor) -> Case? {
  Case {
    name: sailor.name,
    boat: try sailor.enrollment.current_boat(),
    limit: sailor.limit,
    verdict: try sailor.verdict,
    next_step: sailor.next_step,
  }
}

table why_unplaced(enrollment: Enrollment) -> Str {
  :waiting     => "is waiting for an instructor to enroll them and choose their boat."
  :enrolled(_) => "will be placed as soon as an instructor enters today's wind."
  :off_roll    => "isn't on the school's roll. Ask an instructor if that's a mistake."
}
