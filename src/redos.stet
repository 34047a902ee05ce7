// "Record it again": when a canceled charge can be redone, and what that brings back. A redo is
// then recorded like any other replacement.
import calls
import ../share/gear { Model }
import ./access
import ./pieces
import ./rows { Charge, Report }
import ./state { State }

// The id of the piece that canceling this charge put back. It's none if the charge stands, or was
// canceled by a release that didn't number the pieces.
//
// That id isn't saved, but the piece's number is, and the charge that put piece N on is the one
// that took piece N - 1 off.
pub fn put_back_by(db: State, id: Str, charge: Charge) -> Text? {
  number = try charge.canceled?.piece_number
  if number == 1 { return pieces.first_at(charge.spot_id) }  // No charge put that one on.

  // The charge to find still stands, or has been canceled since, which put piece N - 1 back. Any
  // that came between the two was canceled before this one was made, and put back piece N or a
  // later one.
  for row in db.charges.all().before(id).reversed() {
    earlier = row.value()
    if earlier.spot_id != charge.spot_id { continue }
    if earlier.stands() or earlier.canceled?.piece_number == number - 1 {
      return pieces.put_on_by(row.key(), earlier)
    }
  }

  panic("every piece but a spot's first was put on by a charge")
}

// Whether this charge was canceled, and its piece is on the kit and waiting to be charged for.
pub fn is_allowed(db: State, id: Str, charge: Charge) -> Bool {
  put_back_by(db, id, charge) == pieces.on_kit(db, charge.spot_id)
    and db.spots.get(charge.spot_id)?.is_retired == false
}

// A canceled charge, and the piece that it had put on, as that was when it came off again.
pub data Redo { charge: Charge, new_piece_id: Text, new_model: Model, new_report: Report? }

// Fails unless this charge can be recorded again at this spot just now.
pub fn checked(db: State, spot_id: Str, charge_id: Str) -> Redo {
  charge = access.charge(db, charge_id)
  if charge.spot_id != spot_id or not is_allowed(db, charge_id, charge) {
    // This kind of refusal also takes away a form that's already open.
    fail calls.forbidden(
      "That charge can't be recorded again, since its piece isn't the one on the kit."
    )
  }

  canceled = charge.canceled else panic("only a canceled charge can be redone")
  Redo {
    new_piece_id: pieces.put_on_by(charge_id, charge),
    new_model: canceled.new_model,
    new_report: canceled.new_report,
    charge,
  }
}
