// How a drummer says "I used my own" for a spot that wasn't there to tick when they logged a
// session. A mark counts as a swap, but isn't an edit, so a frozen session can have one.
import calls
import fields
import server/backend { Now, Tx, User }
import ../share/minutes { moment_of }
import ./access
import ./corrections
import ./rows { Session }
import ./sessions { Swappable }
import ./state { State }
import ./wear

// `counted` is how many of the session's minutes count toward the piece as things stand.
pub data Markable {
  key session_id: Text,
  start: Moment,
  minutes: Int,
  counted: Int,
  is_marked: Bool,
}

pub Markable is fields.Fields

// `refusal` says why the marks can't be changed just now, and is none if they can.
pub data Marks { sessions: List<Markable>, refusal: Text? }

export query for_piece(user: User, db: State, now: Now, spot_id: Text) -> Marks {
  life = access.spot(db, spot_id).life(spot_id, now)
  Marks {
    sessions: access.markable_sessions(db, user.id, spot_id).map(((id, session)) => Markable {
      session_id: id,
      start: moment_of(session.start),
      minutes: session.minutes,
      counted: wear.minutes_on(session, life),
      is_marked: session.marked.has(spot_id),
    }),
    refusal: refusal(db, spot_id).map(reason => Text(reason)),
  }
}

// The spots where the user can mark a session. A piece that went on after all of those had ended is
// left out, since a mark would make no difference to it. So is a spot that they've dismissed.
export query open_spots(user: User, db: State) -> List<Swappable> {
  open = access.spots(db).filter(
    ((id, spot)) => refusal(db, id) is none
      and not db.dismissals.has((user.id, id))
      and access.markable_sessions(db, user.id, id)
        .any(((_, session)) => session.end() > spot.piece.installed)
  )
  open.map(((id, spot)) => Swappable { id, name: spot.name })
}

// Takes a spot out of the user's notice for good. They can still mark their sessions for it.
export mutation dismiss(edit db: State, edit tx: Tx, spot_id: Text) {
  _ = access.spot(db, spot_id)
  if db.dismissals.has((tx.user_id, spot_id)) { return }
  db.dismissals.insert((tx.user_id, spot_id), tx.now)
}

// Whether a session is just as it was, but for its mark for this spot.
spec fn differs_only_in_mark(before: Session?, after: Session?, spot_id: Str) -> Bool {
  (some(previous), some(session)) = (before, after) else return before is none and after is none
  identical(Session { ..session, marked: previous.marked }, previous) and every other_id: Text {
    other_id == spot_id or session.marked.has(other_id) == previous.marked.has(other_id)
  }
}

export mutation set(edit db: State, edit tx: Tx, spot_id: Text, session_id: Text, is_marked: Bool) {
  claim if succeeds {
    db.sessions.row(session_id)?.marked.has(spot_id) == is_marked
  }

  claim db.sessions.differs_only_at((old db).sessions, session_id)
  claim differs_only_in_mark(
    (old db).sessions.row(session_id),
    db.sessions.row(session_id),
    spot_id,
  )

  saved = access.session_to_mark(db, tx.user_id, spot_id, session_id)
  check_open(db, spot_id)
  mark(edit db, edit tx, spot_id, session_id, saved, is_marked)
}

export mutation set_all(edit db: State, edit tx: Tx, spot_id: Text, is_marked: Bool) {
  claim every id: Text {
    differs_only_in_mark((old db).sessions.row(id), db.sessions.row(id), spot_id)
  }

  sessions = access.markable_sessions(db, tx.user_id, spot_id)
  check_open(db, spot_id)
  for done, (id, saved) in sessions {
    invariant every i in done..sessions.size {
      db.sessions.row(sessions[i].0) is some(row) and identical(row, sessions[i].1)
    }

    invariant every any_id: Text {
      differs_only_in_mark((old db).sessions.row(any_id), db.sessions.row(any_id), spot_id)
    }

    invariant every any_id: Text {
      db.corrections.count_in(:under(any_id)) >= (old db).corrections.count_in(:under(any_id))
    }

    // Whatever has changed so far could be marked, and is on the record, as `State.rules` asks.
    invariant every any_id: Text {
      identical(db.sessions.row(any_id), (old db).sessions.row(any_id))
        or (any_id < spot_id
          and db.spots.row(spot_id)?.takes_marks == true
          and db.corrections.count_in(:under(any_id))
            > (old db).corrections.count_in(:under(any_id)))
    }

    mark(edit db, edit tx, spot_id, id, saved, is_marked)
  }
}

// Returns why this spot's marks can't be changed just now, or none if they can.
fn refusal(db: State, spot_id: Str) -> Str? {
  if db.charges.count_by(it => it.standing, spot_id) == 0 { return none }
  "This has been charged for. The charge has to be canceled first, before you can mark or unmark a session."
}

fn check_open(db: State, spot_id: Str) {
  if refusal(db, spot_id) is some(reason) { fail calls.invalid(reason) }
}

fn mark(edit db: State, edit tx: Tx, spot_id: Str, id: Str, saved: Session, is_marked: Bool) {
  if saved.marked.has(spot_id) == is_marked { return }
  var marked = saved.marked.filter(other_id => other_id != spot_id)
  if is_marked { marked.push(spot_id) }
  corrections.save(edit db, edit tx, id, saved, Session { ..saved, marked })
}
