// Today's wind, which instructors enter as it changes.
import calls { Seen }
import time
import server/backend { Staff, Tx }
import ../share/wind { Knots }
import ./account
import ./state { Reading, State }

// A screen is sent these two in place of what's saved. `entered_by` is a name here, and not an id.
pub data ShownReading { key id: Text, wind: Knots, at: Moment, entered_by: Text }

pub data ShownClosure { id: Text, reason: Text, at: Moment }

// A day at the school. Its latest reading comes first.
pub data Day {
  date: time.Date,
  ends_at: Moment,
  readings: List<ShownReading>,
  closure: ShownClosure?,
}

pub fn today(db: State, now: Moment) -> Day {
  // Yesterday's wind clears nobody for today.
  claim is_today(result, db, now)
  claim (result.closure is not none) == db.is_closed_at(now)
  claim if result.closure is some(sent) {
    db.closure?.id == sent.id and db.closure?.reason == sent.reason
  }

  // None of the day's readings is left out, and children are placed in the last that was entered.
  // Later ids sort after earlier ones, even if the clock goes back.
  claim every id: Text {
    if is_of_today_from(db, id, now) {
      any reading in result.readings { reading.id == id }
    }
  }

  claim every reading in result.readings { reading.id <= result.readings[0].id }

  date = db.date_at(now)
  var readings = List<ShownReading>()
  for row in db.readings.all().reversed() {
    invariant every reading in readings { reading.id <= readings[0].id }
    invariant every id: Text {
      if _rest.rows_left().has(id) {
        readings.is_empty() or id < readings[0].id
      } else {
        db.readings.row(id) is none or any reading in readings { reading.id == id }
      }
    }

    Reading { wind, at, entered_by } = row.value()
    if db.date_at(at) != date { break }
    readings.push(ShownReading {
      id: row.key(),
      wind,
      at,
      entered_by: account.name_of(db, entered_by),
    })
  }

  closure = db.closure_at(now).map(it => ShownClosure { id: it.id, reason: it.reason, at: it.at })
  Day { date, ends_at: db.end_of(date), readings, closure }
}

// Whether this reading, and each that was entered after it, is dated today.
spec fn is_of_today_from(db: State, id: Str, now: Moment) -> Bool {
  db.readings.row(id) is not none and every later: Text {
    if later >= id and db.readings.row(later) is some(saved) {
      db.date_at(saved.at) == db.date_at(now)
    }
  }
}

// Whether this is the school's date, and each of its readings was saved on that date.
spec fn is_today(day: Day, db: State, now: Moment) -> Bool {
  day.date == db.date_at(now) and every reading in day.readings {
    db.readings.row(reading.id) is some(saved)
      and (reading.wind, reading.at) == (saved.wind, saved.at)
      and db.date_at(saved.at) == day.date
  }
}

// `replacing` is the reading that the instructor saw, so one that was held up on its way can't
// replace a newer one.
export mutation enter(
  _: Staff,
  edit db: State,
  edit tx: Tx,
  replacing: Seen<ShownReading?>,
  wind: Knots,
) {
  // This adds one reading, of the wind that was entered.
  claim if succeeds {
    any id: Text {
      (old db).readings.row(id) is none
        and db.readings.differs_only_at((old db).readings, id)
        and db.readings.row(id)?.wind == wind
    }
  }

  replacing.check_unchanged(
    today(db, tx.now).readings.first(),
    message: "Today's wind has just changed. Enter yours again if it's newer.",
  )
  db.readings.insert(tx.new_id(), Reading { wind, at: tx.now, entered_by: tx.user_id })
}
