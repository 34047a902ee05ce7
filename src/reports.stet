// How a drummer tells the room that a piece has given out. Nothing here is used to work out a
// share.
import calls { Seen }
import fields
import server/backend { Tx, User }
import ../share/gear { Damage }
import ./access
import ./account
import ./pieces
import ./rows { Report }
import ./state { State }

pub data Break { reporter: Text, damage: Text, reported: Moment, may_withdraw: Bool }

pub Break is fields.Fields

pub fn break_at(user: User, db: State, spot_id: Str) -> Break? {
  report = try db.reports.get(spot_id)
  Break {
    reporter: account.name_of(db, report.reporter_id),
    damage: report.damage,
    reported: report.reported,
    may_withdraw: access.may_withdraw(user.id, user.role, report),
  }
}

// Gives a piece that has just gone on the kit the report that it had before, or none.
pub fn restore(edit db: State, spot_id: Str, report: Report?) {
  if report is some(earlier) {
    db.reports.put(spot_id, earlier)
  } else {
    db.reports.remove(spot_id)
  }
}

// `piece_id` says which piece is meant, since it may have been replaced while the form was open.
export mutation add(edit db: State, edit tx: Tx, spot_id: Text, piece_id: Text, damage: Damage) {
  claim if succeeds { pieces.on_kit(old db, spot_id) == piece_id }

  _ = access.spot(db, spot_id)
  if pieces.refusal(db, spot_id, piece_id) is some(reason) { fail calls.invalid(reason) }
  if db.reports.get(spot_id) is some(earlier) {
    fail calls.invalid("{account.name_of(db, earlier.reporter_id)} has already reported that.")
  }

  db.reports.insert(spot_id, Report { reporter_id: tx.user_id, damage, reported: tx.now })
}

export mutation withdraw(edit db: State, edit tx: Tx, spot_id: Text, reported: Seen<Moment>) {
  reported.check_unchanged(access.report_to_withdraw(db, tx, spot_id).reported)
  db.reports.remove(spot_id)
}
