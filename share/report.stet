// What an instructor writes about one outing.
import fields
import time
import ./wind { Knots, in_knots }

pub type BoatType = Text
  where not it.is_blank() and it.char_count() <= 30, "Enter a boat type of up to 30 characters."

pub type Note = Text where it.char_count() <= 1_000, "Keep the note to 1,000 characters."

pub table Outcome | label: Str {
  unaided         | "Unaided"
  helped          | "Needed help"
}

pub data Report { day: time.Date, boat: BoatType, wind: Knots, outcome: Outcome, note: Note = "" }

pub fn Report.summary(self) -> Text {
  "{@boat} in {in_knots(@wind)}, {@outcome.label.lower_ascii()}"
}

pub data LogEntry { key id: Text, report: Report, logged_by: Text, corrected_by: Text? }

pub LogEntry is fields.Fields
