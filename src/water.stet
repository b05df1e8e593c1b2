// Instructors close the water, and reopen it.
import calls { Seen }
import server/backend { Staff, Tx }
import ./readings { ShownClosure }
import ./state { Closure, Reason, State }

// The limit isn't on `Reason`, since an earlier release may have saved a longer one.
pub type NewReason = Reason where it.char_count() <= 200, "Keep the reason to 200 characters."

// This is never refused for being behind. If the water is already closed, the newer reason stands.
export mutation close(_: Staff, edit db: State, edit tx: Tx, reason: NewReason) {
  claim succeeds and db.is_closed_at(tx.now) and db.closure?.reason == reason

  db.closure = Closure { id: tx.new_id(), reason, at: tx.now }
}

// Each closure has its own id, so a late press can't lift a newer one.
export mutation reopen(_: Staff, edit db: State, edit tx: Tx, seen: Seen<ShownClosure>) {
  claim if succeeds { db.closure is none }
  claim if succeeds and (old db).is_closed_at(tx.now) { (old db).closure?.id == seen.value.id }

  if readings.today(db, tx.now).closure is some(current) {
    seen.check_unchanged(
      current,
      message: "The water has been closed again. Check why before you reopen it.",
    )
  }

  db.closure = none
}
