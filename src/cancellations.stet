// What happens when a charge turns out to be wrong. It's never edited, but a keeper can cancel it.
// redos.stet is about recording it again.
import calls
import server/backend { Staff, Tx }
import ./access
import ./pieces
import ./reports
import ./rows { Cancellation, Charge, Spot }
import ./state { State }
import ./wear

// Returns why this charge can't be canceled, or none if it can.
pub fn refusal(db: State, id: Str, charge: Charge) -> Str? {
  if not charge.stands() { return "That charge has already been canceled." }
  spot = db.spots.get(charge.spot_id) else panic("a spot is never removed")
  if spot.is_retired {
    return "This piece has been taken off the kit, so its charges are final."
  }

  // A spot's standing charges follow one another, so only the latest ends as this piece went on.
  if spot.piece.installed != charge.replaced {
    return "This piece has been replaced again since. Cancel that charge first."
  }

  if db.paid_shares.count_under(id) > 0 {
    return "Some of this has been paid. Have that marked as unpaid first, and record it as a payment."
  }

  none
}

// Puts the old piece back, with its report. The charge stays on the record, and its sessions stay
// frozen.
export mutation cancel(_: Staff, edit db: State, edit tx: Tx, id: Text) {
  charge = access.charge(db, id)
  if refusal(db, id, charge) is some(reason) { fail calls.invalid(reason) }
  spot = access.spot(db, charge.spot_id)
  db.spots.put(charge.spot_id, Spot { ..spot, piece: charge.piece })
  db.charges.put(id, Charge {
    ..charge,
    canceled: Cancellation {
      canceled_by: tx.user_id,
      at: tx.now,
      piece_number: db.charges.count_by(it => it.standing, charge.spot_id),
      new_model: spot.piece.model,
      new_report: db.reports.get(charge.spot_id),
    },
  })

  reports.restore(edit db, charge.spot_id, charge.report)
}
