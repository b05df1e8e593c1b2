import time

fn unaided(wind: Knots, boat: Str = "Optimist") -> Report {
  Report { day: time.Date { year: 2027, month: 2, day: 20 }, boat, wind, outcome: :unaided }
}

fn helped(wind: Knots) -> Report { Report { ..unaided(wind), outcome: :helped } }

fn placed(outings: [Report], limit: Knots, wind: Knots) -> Placing {
  decide(outings, "Optimist", limit, wind).placing
}

test "sailing alone takes two unaided outings in this wind or stronger" {
  expect placed([], 20, each(0, 12)) == :with_instructor
  expect placed([unaided(18)], 20, 12) == :with_instructor
  expect placed([unaided(18), unaided(11)], 20, 12) == :with_instructor
  expect placed([unaided(12), unaided(12)], 20, 12) == :alone
  expect placed([unaided(0), unaided(0)], 0, 0) == :alone
}

test "an outing with help, or in another boat type, doesn't count" {
  outings = [unaided(15), helped(15), unaided(15, "Topper"), unaided(15, "Topper")]
  expect decide(outings, "Optimist", 20, 12)
    == Verdict { placing: :with_instructor, wind: 12, outings_missing: 1 }
}

test "the limit itself is allowed, and one knot more overrides any experience" {
  outings = [unaided(30), unaided(30), unaided(30)]
  expect placed(outings, 12, 12) == :alone
  expect placed(outings, 12, 13) == :ashore
}

test "the proven wind is that of the second strongest unaided outing, in any order" {
  outings = [unaided(9), helped(25), unaided(18), unaided(22, "Topper"), unaided(14), unaided(6)]
  expect proven_wind(outings, "Optimist") == 14
  expect proven_wind(outings, "Topper") is none
  expect proven_wind([unaided(0), unaided(0)], "Optimist") == 0
}

test "the next step is one knot past the proven wind, even if that's over the limit" {
  outings = [unaided(18), unaided(13)]
  expect next_step(outings, "Optimist", 14)
    == Verdict { placing: :with_instructor, wind: 14, outings_missing: 1 }
  expect next_step(outings, "Optimist", 13)
    == Verdict { placing: :ashore, wind: 14, outings_missing: 1 }
  expect next_step([], "Optimist", 0)
    == Verdict { placing: :with_instructor, wind: 0, outings_missing: 2 }
  expect next_step([unaided(60), unaided(60)], "Optimist", 20) is none
}
