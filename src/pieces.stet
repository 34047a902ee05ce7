// Which piece is which. A date or a model can't say that, since either can be corrected. So a
// spot's first piece goes by the spot's id, and any other by that of the charge that first put it
// on.
import ./rows { Charge }
import ./state { State }

// The id of the piece that this spot was added with.
pub fn first_at(spot_id: Str) -> Text { Text(spot_id) }

// The id of the piece that this charge put on.
pub fn put_on_by(charge_id: Str, charge: Charge) -> Text {
  charge.restored_piece_id else Text(charge_id)
}

// The id of the piece that's at this spot now. An id sorts after earlier ones.
pub fn on_kit(db: State, spot_id: Str) -> Text {
  latest = db.charges.all_with_key(it => it.standing, spot_id).reversed().limit(1).to_list()
  [(charge_id, charge)] = latest else return first_at(spot_id)
  put_on_by(charge_id, charge)
}

// Returns why a form that opened for this piece can't be sent, or none if it can.
pub fn refusal(db: State, spot_id: Str, piece_id: Str) -> Str? {
  claim (result is none) == (on_kit(db, spot_id) == piece_id)

  if on_kit(db, spot_id) == piece_id { return none }
  standing = db.charges.all_with_key(it => it.standing, spot_id).to_list()
  if piece_id == first_at(spot_id)
      or standing.any(((id, charge)) => put_on_by(id, charge) == piece_id) {
    return "The piece that this form opened for has already been replaced, so it records nothing."
  }

  "The piece that this form opened for came off when a charge was canceled, so it records nothing."
}
