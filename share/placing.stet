// The school's rule for who may sail in what wind.
import ./report { Report }
import ./wind { Knots }

pub const outings_to_sail_alone = 2

// A label heads one of the board's lists. Beside one child it would read as where they are, so
// there the placing is worded as a clearance.
pub table Placing | label: Str                   | clearance: Str {
  alone           | "Sailing alone"              | "Cleared to sail alone"
  with_instructor | "Sailing with an instructor" | "Cleared to sail only with an instructor"
  ashore          | "Staying ashore"             | "Not cleared to sail"
}

// Whether an outing counts toward sailing this boat type alone in this wind.
pub fn counts(outing: Report, boat: Str, wind: Knots) -> Bool {
  outing.outcome == :unaided and outing.boat == boat and outing.wind >= wind
}

// A placing in one wind. `outings_missing` is how many more outings that count the child needs to
// sail alone, if the limit allows it.
pub data Verdict { placing: Placing, wind: Knots, outings_missing: Int }

pub fn decide(outings: [Report], boat: Str, limit: Knots, wind: Knots) -> Verdict {
  claim (result.placing == :ashore) == (wind > limit)
  claim (result.placing == :alone) == (wind <= limit and experience(outings, boat, wind) >= 2)
  claim result.outings_missing == max(0, 2 - experience(outings, boat, wind))
  claim result.wind == wind

  outings_missing =
    max(0, outings_to_sail_alone - outings.count(outing => counts(outing, boat, wind)))
  Verdict { placing: placing_for(wind > limit, outings_missing), wind, outings_missing }
}

table placing_for(is_over_limit: Bool, outings_missing: Int) -> Placing {
  true  | _ => :ashore
  false | 0 => :alone
  false | _ => :with_instructor
}

// The strongest wind in which the child's experience would let them sail this boat type alone.
fn proven_wind(outings: [Report], boat: Str) -> Knots? {
  claim every wind: Knots {
    (experience(outings, boat, wind) >= 2) == (result is some(proven) and wind <= proven)
  }

  var strongest = -1, second_strongest = -1
  for done, outing in outings {
    invariant second_strongest <= strongest <= 60
    invariant every wind: Knots {
      (experience(outings[..done], boat, wind) >= 1) == (wind <= strongest)
        and (experience(outings[..done], boat, wind) >= 2) == (wind <= second_strongest)
    }

    if not counts(outing, boat, 0) { continue }
    second_strongest = max(second_strongest, min(strongest, outing.wind))
    strongest = max(strongest, outing.wind)
  }

  Knots.of(second_strongest)
}

// The strongest wind in which the child may sail alone, going by both experience and the limit.
pub fn cleared_up_to(outings: [Report], boat: Str, limit: Knots) -> Knots? {
  claim is_clearance(result, outings, boat, limit)

  min(try proven_wind(outings, boat), limit)
}

// The verdict in the lightest wind that the child's experience doesn't cover, if there is one.
pub fn next_step(outings: [Report], boat: Str, limit: Knots) -> Verdict? {
  claim is_next_step(result, outings, boat, limit)

  lightest = try Knots.of((proven_wind(outings, boat) else -1) + 1)
  decide(outings, boat, limit, lightest)
}

// ## What's proved of the rule

// The brief's own words. This doesn't call `counts`, so that a slip there can't change both.
pub spec fn experience(outings: [Report], boat: Str, wind: Int) -> Int {
  outings.count(
    outing => outing.outcome == :unaided and outing.boat == boat and outing.wind >= wind
  )
}

// The brief's placing. This doesn't call `decide`, for the same reason.
pub spec fn due_placing(outings: [Report], boat: Str, limit: Int, wind: Int) -> Placing {
  if wind > limit { return :ashore }
  if experience(outings, boat, wind) >= 2 { :alone } else { :with_instructor }
}

// Whether a verdict is the right one for its own wind.
pub spec fn is_due(verdict: Verdict, outings: [Report], boat: Str, limit: Int) -> Bool {
  verdict.placing == due_placing(outings, boat, limit, verdict.wind)
    and verdict.outings_missing == max(0, 2 - experience(outings, boat, verdict.wind))
}

// The child sails alone in every wind up to `cleared`, and in no other.
pub spec fn is_clearance(cleared: Knots?, outings: [Report], boat: Str, limit: Int) -> Bool {
  every wind: Knots {
    (due_placing(outings, boat, limit, wind) == :alone) == (cleared is some(top) and wind <= top)
  }
}

// The child's experience covers every wind below the step's, and no other. With no step, it covers
// them all.
pub spec fn is_next_step(step: Verdict?, outings: [Report], boat: Str, limit: Int) -> Bool {
  verdict = step else return every wind: Knots { experience(outings, boat, wind) >= 2 }
  is_due(verdict, outings, boat, limit) and every wind: Knots {
    (experience(outings, boat, wind) >= 2) == (wind < verdict.wind)
  }
}

spec fn freedom(placing: Placing) -> Int {
  match placing {
    :ashore => 0
    :with_instructor => 1
    :alone => 2
  }
}

pub proof fn more_wind_never_frees_a_child(
  outings: [Report],
  boat: Str,
  limit: Knots,
  lighter: Knots,
  stronger: Knots,
) {
  require lighter <= stronger
  claim freedom(decide(outings, boat, limit, stronger).placing)
    <= freedom(decide(outings, boat, limit, lighter).placing)
}

pub proof fn one_good_day_is_never_enough(outings: [Report], boat: Str, limit: Knots, wind: Knots) {
  require outings.count(outing => outing.outcome == :unaided) <= 1
  claim decide(outings, boat, limit, wind).placing != :alone
}

// What parents are told is exact: that many more outings clear the child, and fewer don't.
pub proof fn missing_outings_are_exact(
  outings: [Report],
  more: [Report],
  together: [Report],
  boat: Str,
  limit: Knots,
  wind: Knots,
) {
  require together == outings + more and wind <= limit
  claim (decide(together, boat, limit, wind).placing == :alone)
    == (experience(more, boat, wind) >= decide(outings, boat, limit, wind).outings_missing)
}
