// How a drummer says "I used my own" for a spot that wasn't there to tick when they logged a
// session. A mark counts as a swap, but isn't an edit, so a frozen session can have one.
import calls
import fields
import server/backend { Now, Tx, User }
import ../share/minutes { moment_of }
import ./access
import ./corrected_hours
import ./rows { Session }
import ./sessions { Swappable }
import ./state { State }
import ./wear

// `counted` is how many of the session's minutes count toward the piece as things stand.
pub data Markable {
  key session_id: Text,
  start: Moment,
  minutes: Int,
  counted: Int,
  is_marked: Bool,
}

pub Markable is fields.Fields

// `refusal` says why the marks can't be changed just now, and is none if they can.
pub data Marks { sessions: List<Markable>, refusal: Text? }

export query for_piece(user: User, db: State, now: Now, spot_id: Text) -> Marks {
  life = access.spot(db, spot_id).life(spot_id, now)
  Marks {
    sessions: access.markable_sessions(db, user.id, spot_id).map(((id, session)) => Markable {
      session_id: id,
      start: moment_of(session.start),
      minutes: session.minutes,
      counted: wear.minutes_on(session, life),
      is_marked: session.marked.has(spot_id),
    }),
    refusal: refusal(db, spot_id).map(reason => Text(reason)),
  }
}

// The spots where the user can mark a session. A piece that went on after all of those had ended is
// left out, since a mark would make no difference to it.
export query open_spots(user: User, db: State) -> List<Swappable> {
  open = access.spots(db).filter(
    ((id, spot)) => refusal(db, id) is none
      and access.markable_sessions(db, user.id, id)
        .any(((_, session)) => session.end() > spot.piece.installed)
  )
  open.map(((id, spot)) => Swappable { id, name: spot.name })
}

export mutation set(edit db: State, edit tx: Tx, spot_id: Text, session_id: Text, is_marked: Bool) {
  claim if succeeds {
    db.sessions.row(session_id)?.marked.has(spot_id) == is_marked
  }

  claim db.sessions.differs_only_at((old db).sessions, session_id)

  saved = access.session_to_mark(db, tx.user_id, spot_id, session_id)
  check_open(db, spot_id)
  mark(edit db, edit tx, spot_id, session_id, saved, is_marked)
}

export mutation set_all(edit db: State, edit tx: Tx, spot_id: Text, is_marked: Bool) {
  sessions = access.markable_sessions(db, tx.user_id, spot_id)
  check_open(db, spot_id)
  for (id, saved) in sessions { mark(edit db, edit tx, spot_id, id, saved, is_marked) }
}

// Returns why this spot's marks can't be changed just now, or none if they can.
fn refusal(db: State, spot_id: Str) -> Str? {
  if db.charges.count_by(it => it.standing, spot_id) == 0 { return none }
  "This has been charged for. The charge has to be canceled first, before you can mark or unmark a session."
}

fn check_open(db: State, spot_id: Str) {
  if refusal(db, spot_id) is some(reason) { fail calls.invalid(reason) }
}

fn mark(edit db: State, edit tx: Tx, spot_id: Str, id: Str, saved: Session, is_marked: Bool) {
  if saved.marked.has(spot_id) == is_marked { return }
  var marked = saved.marked.filter(other_id => other_id != spot_id)
  if is_marked { marked.push(spot_id) }
  corrected_hours.save(edit db, edit tx, id, saved, Session { ..saved, marked })
}
