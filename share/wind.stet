// Wind strengths, and the words for them.

pub const max_knots = 60

pub type Knots = Int where 0 <= it <= max_knots, "Enter a whole number of knots, from 0 to 60."

pub fn in_knots(knots: Int) -> Text { knots.with_noun("knot", "knots") }

// The Beaufort scale, which tells a parent who doesn't sail what a number of knots is like.
pub table Force   | from: Int | title: Str        | water: Str {
  calm            | 0         | "calm"            | "The water is like a mirror."
  light_air       | 1         | "light air"       | "Ripples on the water. Boats drift along."
  light_breeze    | 4         | "light breeze"    | "Small wavelets that don't break."
  gentle_breeze   | 7         | "gentle breeze"   | "Large wavelets, with a few whitecaps."
  moderate_breeze | 11        | "moderate breeze" | "Small waves, with frequent whitecaps."
  fresh_breeze    | 17        | "fresh breeze"    | "Many whitecaps and some spray. Dinghies may capsize."
  strong_breeze   | 22        | "strong breeze"   | "Large waves and foam. Hard work even for experts."
  near_gale       | 28        | "near gale"       | "The sea heaps up. Too much for most dinghies."
  gale            | 34        | "gale"            | "High, breaking waves. Dangerous in a dinghy."
  strong_gale     | 41        | "strong gale"     | "High waves and dense foam. Dangerous in a dinghy."
  storm           | 48        | "storm"           | "Very high waves. Dangerous in any boat."
  violent_storm   | 56        | "violent storm"   | "Huge waves. Dangerous in any boat."
}

pub fn force_of(knots: Int) -> Force {
  Force.all.last_where(force => force.from <= knots) else :calm
}

pub fn Force.label(self) -> Text { "Force {Int(self)}, {@title}" }

expect force_of(0).label() == "Force 0, calm"
expect force_of(each(11, 16)).label() == "Force 4, moderate breeze"

expect [3, 6, 10, 21, 27, 33, 40, 47, 55, 60].map(top => Int(force_of(top)))
  == [1, 2, 3, 5, 6, 7, 8, 9, 10, 11]

expect in_knots(1) == "1 knot" and in_knots(12) == "12 knots"
