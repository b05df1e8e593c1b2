// Puts a placing into words: why it is what it is, and what experience would change it.
import ../../share/placing { Verdict, outings_to_sail_alone }
import ../../share/wind { Knots, in_knots }

// `next_step` is the verdict in the lightest wind that the child's experience doesn't yet cover.
pub data Case { name: Text, boat: Text, limit: Knots, verdict: Verdict, next_step: Verdict? }

pub fn Case.reason(self) -> Text {
  (wind, limit) = (in_knots(@verdict.wind), in_knots(@limit))
  if @verdict.placing is :ashore {
    return "Today's wind of {wind} is over the parent's limit of {limit}."
  }

  counted = match outings_to_sail_alone - @verdict.outings_missing {
    0 => "but {@name} has no unaided outings"
    1 => "but {@name} has only one unaided outing"
    else => "and {@name} has at least two unaided outings"
  }

  "Today's wind is within the limit of {limit}, {counted} in the {@boat} at {wind} or more."
}

pub fn Case.what_would_change_it(self) -> Text {
  match @verdict.placing {
    :with_instructor => "{@missing(@verdict)} would clear {@name} to sail alone in this wind."
    :alone => @how_to_go_further()
    :ashore => "No experience can override a parent's limit. {@if_the_limit_allowed()}"
  }
}

fn Case.how_to_go_further(self) -> Text {
  if @next_step is some(next) and next.placing is :with_instructor {
    "{@name} is cleared up to {in_knots(next.wind - 1)}. {@missing(next)} would extend that."
  } else {
    "{@name} is cleared for every wind that the limit allows, so needs no more experience."
  }
}

fn Case.if_the_limit_allowed(self) -> Text {
  if @verdict.outings_missing == 0 { return "If it allowed this wind, {@name} would sail alone." }
  "If it allowed this wind, {@name} would sail with an instructor. {@missing(@verdict)} would then be needed to sail alone."
}

fn Case.missing(self, verdict: Verdict) -> Text {
  outings = if verdict.outings_missing == 1 {
    "One more unaided outing"
  } else {
    "Two unaided outings"
  }

  "{outings} in the {@boat} at {in_knots(verdict.wind)} or more"
}
