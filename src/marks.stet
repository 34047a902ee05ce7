// How a drummer says "I used my own" for a spot that wasn't there to tick when they logged a
// session. A mark counts as a swap, but isn't an edit, so a frozen session can have one.
import calls
import server/backend { Tx }
import ./access
import ./rows { Session }
import ./state { State }

export mutation set(edit db: State, edit tx: Tx, spot_id: Text, session_id: Text, is_marked: Bool) {
  claim if succeeds {
    db.sessions.row(session_id)?.marked.has(spot_id) == is_marked
  }

  claim db.sessions.differs_only_at((old db).sessions, session_id)

  saved = access.session_to_mark(db, tx.user_id, spot_id, session_id)
  check_open(db, spot_id)
  mark(edit db, spot_id, session_id, saved, is_marked)
}

export mutation set_all(edit db: State, edit tx: Tx, spot_id: Text, is_marked: Bool) {
  sessions = access.markable_sessions(db, tx.user_id, spot_id)
  check_open(db, spot_id)
  for (id, saved) in sessions { mark(edit db, spot_id, id, saved, is_marked) }
}

// Returns why this spot's marks can't be changed just now, or none if they can.
fn refusal(db: State, spot_id: Str) -> Str? {
  if db.charges.count_by(it => it.standing, spot_id) == 0 { return none }
  "This has been charged for. The charge has to be canceled first, before you can mark or unmark a session."
}

fn check_open(db: State, spot_id: Str) {
  if refusal(db, spot_id) is some(reason) { fail calls.invalid(reason) }
}

fn mark(edit db: State, spot_id: Str, id: Str, saved: Session, is_marked: Bool) {
  if saved.marked.has(spot_id) == is_marked { return }
  var marked = saved.marked.filter(other_id => other_id != spot_id)
  if is_marked { marked.push(spot_id) }
  db.sessions.put(id, Session { ..saved, marked })
}
