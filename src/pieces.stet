// Which piece is which. A date or a model can't say that, since either can be corrected. So a
// spot's first piece goes by the spot's id, and any other by that of the charge that first put it
// on.
import ./rows { Charge }
import ./state { State }

// The id of the piece that this charge put on.
pub fn put_on_by(id: Str, charge: Charge) -> Text { charge.restored_piece_id else Text(id) }

// The id of the piece that's at this spot now. An id sorts after earlier ones.
pub fn on_kit(db: State, spot_id: Str) -> Text {
  latest = db.charges.all_with_key(it => it.standing, spot_id).reversed().limit(1).to_list()
  [(id, charge)] = latest else return Text(spot_id)
  put_on_by(id, charge)
}

// The id of the piece that canceling this charge put back. It's none if the charge stands, or was
// canceled by a release that didn't number the pieces.
pub fn put_back_by(db: State, id: Str, charge: Charge) -> Text? {
  if (try charge.canceled?.piece_number) == 1 { return copy charge.spot_id }

  // Any charge that was made while that piece was on the kit has a later date.
  for row in db.charges.all().before(id).reversed() {
    earlier = row.value()
    if earlier.spot_id == charge.spot_id and earlier.replaced == charge.piece.installed {
      return put_on_by(row.key(), earlier)
    }
  }

  panic("every piece but a spot's first was put on by a charge")
}

// Returns why a form that opened for this piece can't be sent, or none if it can.
pub fn refusal(db: State, spot_id: Str, piece_id: Str) -> Str? {
  claim (result is none) == (on_kit(db, spot_id) == piece_id)

  if on_kit(db, spot_id) == piece_id { return none }
  standing = db.charges.all_with_key(it => it.standing, spot_id).to_list()
  if piece_id == spot_id or standing.any(((id, charge)) => put_on_by(id, charge) == piece_id) {
    return "The piece that this form opened for has already been replaced, so it records nothing."
  }

  "The piece that this form opened for came off when a charge was canceled, so it records nothing."
}
