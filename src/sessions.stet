// How drummers log their sessions, and correct them.
import calls { Edit, Seen }
import fields
import json { Json }
import server/backend { Tx, User }
import server/private_rows { Private }
import ../share/minutes { minute_of }
import ../share/playing { Length, Note }
import ./access
import ./cancellations
import ./corrections
import ./entered
import ./late_sessions
import ./rows { Session }
import ./state { State }

// A session is entered by its end, since most are logged just as they finish. `swapped` has the ids
// of the spots where the drummer used their own gear.
pub data Entry { finished: Moment, minutes: Length, swapped: List<Text> = [], note: Note = "" }

pub Entry is fields.Fields, Json

// The note is blank unless the session is the user's own.
pub fn entry_of(user: User, db: State, id: Str, session: Session) -> Entry {
  Session { minutes, swapped, .. } = session
  Entry { finished: session.finished(), minutes, swapped, note: access.note(db, user, id) }
}

// A spot that can be ticked.
pub data Swappable { key id: Text, name: Text }

export query swappable(_user: User, db: State) -> List<Swappable> {
  access.spots(db).map(((id, spot)) => Swappable { id, name: spot.name })
}

// A starting point for a drummer's next session.
pub data Habit { minutes: Length = 60, swapped: List<Text> = [] }

// A tick that's carried over unnoticed makes the others pay more. So a swap is only taken for a
// habit once it has been made twice running.
export query habit(user: User, db: State) -> Habit {
  own_sessions = db.sessions.all_with_key(it => it.drummer, user.id).values()
  [latest, previous, ..] = own_sessions.sorted_by(session => -session.start) else return Habit {}
  usual =
    latest.swapped.filter(id => previous.swapped.has(id) and db.spots.get(id)?.is_retired == false)
  Habit { minutes: latest.minutes, swapped: usual }
}

// `missed` names the pieces that the session would have counted toward, but are already charged
// for.
pub data Logged { id: Text, missed: List<Text> }

// Whether the session that's saved has the times and the swaps that were entered.
spec fn is_saved_as(entry: Entry, db: State, id: Str) -> Bool {
  db.sessions.row(id) is some(saved)
    and saved.minutes == entry.minutes
    and saved.start + saved.minutes == minute_of(entry.finished)
    and every spot_id: Text { saved.swapped.has(spot_id) == entry.swapped.has(spot_id) }
}

export mutation log(edit db: State, edit tx: Tx, entry: Entry) -> Logged {
  claim if succeeds { is_saved_as(entry, db, result.id) }

  id = tx.new_id()
  session = checked_session(db, tx, id, entry)
  db.sessions.insert(id, session)
  db.notes.insert((tx.user_id, id), Private(tx.user_id, entry.note))
  Logged { id, missed: late_sessions.missed_pieces(db, id, session) }
}

export mutation update(
  user: User,
  edit db: State,
  edit tx: Tx,
  id: Text,
  change: Edit<Entry>,
) -> Entry {
  // The form doesn't have the session's marks, and leaves them as they are.
  claim db.sessions.row(id)?.marked == (old db).sessions.row(id)?.marked

  saved = access.session_to_change(db, tx.user_id, id)
  entry = change.over(entry_of(user, db, id, saved))
  session = checked_session(db, tx, id, entry)
  corrections.save(edit db, edit tx, id, saved, session)
  db.notes.put((tx.user_id, id), Private(tx.user_id, entry.note))
  entry_of(user, db, id, session)
}

export mutation delete(user: User, edit db: State, edit tx: Tx, id: Text, seen: Seen<Entry>) {
  saved = access.session_to_change(db, tx.user_id, id)
  seen.check_unchanged(entry_of(user, db, id, saved))
  corrections.save(edit db, edit tx, id, saved, none)
  db.notes.remove((tx.user_id, id))
}

fn checked_session(db: State, tx: Tx, id: Str, entry: Entry) -> Session {
  if not entry.swapped.all(spot_id => db.spots.has(spot_id)) {
    fail calls.invalid("Something that you swapped isn't part of the kit.")
  }

  session = Session {
    drummer_id: tx.user_id,
    start: entered.past_minute(entry.finished - 1m * entry.minutes, tx.now, "finished"),
    minutes: entry.minutes,
    swapped: db.spots.all().keys().filter(spot_id => entry.swapped.has(spot_id)),
    marked: db.sessions.get(id)?.marked else [],
  }

  if session.end() > minute_of(tx.now) {
    fail calls.invalid("That session hasn't ended yet. Log it once it's over.", field: "finished")
  }

  if db.overlaps_another(id, session) {
    fail calls.invalid("You've already logged a session that overlaps this one.", field: "finished")
  }

  session
}
