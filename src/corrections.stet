// The record of how sessions were changed after they were logged, which everyone in the room can
// see. It's made of saved sessions, which have no notes.
import fields
import server/backend { Now, Tx, User }
import server/private_rows
import ../share/minutes { moment_of }
import ../share/roster { Drummer }
import ./access
import ./drummers { drummer }
import ./rows { Correction, Life, Session }
import ./state { State }
import ./wear

// Puts `after` in place of a saved session, or deletes that if it's none, and records the change.
pub fn save(edit db: State, edit tx: Tx, id: Str, before: Session, after: Session?) {
  if after == before { return }
  db.corrections.insert((id, tx.new_id()), Correction { made: tx.now, before, after })
  if after is some(session) { db.sessions.put(id, session) } else { db.sessions.remove(id) }
}

// `start` is when the session began before the correction, and `new_start` is none if it was
// deleted. `before` and `after` are its minutes on the piece.
pub data CorrectionRow {
  key id: Text,
  drummer_id: Text,
  made: Moment,
  start: Moment,
  new_start: Moment?,
  before: Int,
  after: Int,
}

pub CorrectionRow is fields.Fields

// One drummer's corrections, newest first, and the minutes that they add up to.
pub data NetChange { drummer: Drummer, minutes: Int, corrections: List<CorrectionRow> }

// The corrections that changed a session's minutes on this piece. If there's a charge, it's just
// those that were made before it.
pub fn net_changes(db: State, life: Life, charge_id: Str? = none) -> List<NetChange> {
  claim never uses private_rows.read_as  // So it can't open anyone's note.

  var by_drummer = Map<Text, List<CorrectionRow>>()
  for row in rows_for(db, life, charge_id).sorted_by(it => copy it.id).reversed() {
    by_drummer.get_or_insert(row.drummer_id, []).push(row)
  }

  by_drummer.map((id, corrections) => NetChange {
    drummer: drummer(db, id),
    minutes: corrections.sum(row => row.after - row.before),
    corrections,
  })
}

spec fn minutes_after(correction: Correction, life: Life) -> Int {
  if correction.after is some(session) { wear.minutes_on(session, life) } else { 0 }
}

spec fn is_listed(id: Str, correction: Correction, life: Life, charge_id: Str?) -> Bool {
  wear.minutes_on(correction.before, life) != minutes_after(correction, life)
    and not (charge_id is some(limit) and id > limit)
}

fn rows_for(db: State, life: Life, charge_id: Str?) -> List<CorrectionRow> {
  // No correction to this piece is hidden, and none is made up or put down to someone else.
  claim every entry in db.corrections.entries() {
    if is_listed(entry.0.1, entry.1, life, charge_id) {
      any row in result { row.id == entry.0.1 }
    }
  }

  claim every row in result {
    any entry in db.corrections.entries() {
      is_listed(entry.0.1, entry.1, life, charge_id)
        and row.id == entry.0.1
        and row.drummer_id == entry.1.before.drummer_id
        and row.made == entry.1.made
        and row.before == wear.minutes_on(entry.1.before, life)
        and row.after == minutes_after(entry.1, life)
    }
  }

  var found = List<CorrectionRow>()
  for ((_, id), correction) in db.corrections.all().to_list() {
    if charge_id is some(limit) and id > limit { continue }  // An id sorts after earlier ones.
    before = wear.minutes_on(correction.before, life)
    after = correction.after.map(session => wear.minutes_on(session, life)) else 0
    if before == after { continue }
    found.push(CorrectionRow {
      id,
      drummer_id: correction.before.drummer_id,
      made: correction.made,
      start: moment_of(correction.before.start),
      new_start: correction.after.map(session => moment_of(session.start)),
      before,
      after,
    })
  }

  found
}

export query for_piece(_user: User, db: State, now: Now, spot_id: Text) -> List<NetChange> {
  net_changes(db, access.spot(db, spot_id).life(spot_id, now))
}
