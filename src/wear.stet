// Which sessions count toward a piece, and for how long.
import ./rows { Life, Session, Use }

spec fn is_playing(session: Session, life: Life, minute: Int) -> Bool {
  session.start <= minute < session.start + session.minutes
    and life.installed <= minute < life.removed
    and not session.swapped.has(life.spot_id)
    and not session.marked.has(life.spot_id)
}

// How many of a session's minutes were played on this piece.
pub fn minutes_on(session: Session, life: Life) -> Int {
  claim 0 <= result <= session.minutes

  // What's counted is one stretch, and is just the minutes in which the piece was being played.
  spec first = max(session.start, life.installed)
  claim every minute: Int {
    is_playing(session, life, minute) == (first <= minute < first + result)
  }

  if session.swapped.has(life.spot_id) or session.marked.has(life.spot_id) { return 0 }
  (from, to) = (max(session.start, life.installed), min(session.end(), life.removed))
  if from < to { to - from } else { 0 }
}

// A replacement neither loses a minute of a session nor counts one twice.
pub proof fn each_minute_counts_once(session: Session, life: Life, replaced: Int) {
  require life.installed <= replaced <= life.removed
  claim minutes_on(session, Life { ..life, removed: replaced })
      + minutes_on(session, Life { ..life, installed: replaced })
    == minutes_on(session, life)
}

// Whatever a drummer marks or unmarks for other spots, their time on this one stays the same.
pub proof fn other_marks_change_nothing(session: Session, marked: List<Text>, life: Life) {
  require marked.has(life.spot_id) == session.marked.has(life.spot_id)
  claim minutes_on(Session { ..session, marked }, life) == minutes_on(session, life)
}

// The sessions that count toward a piece, out of some that are given with their ids.
pub fn uses(sessions: [(Text, Session)], life: Life) -> List<Use> {
  // Each drummer is put down for all the minutes that they played the piece, and for no others.
  claim every drummer_id: Text {
    result.sum(use => if use.drummer_id == drummer_id { use.minutes } else { 0 })
      == sessions.sum(((_, session)) => if session.drummer_id == drummer_id {
        minutes_on(session, life)
      } else {
        0
      })
  }

  claim result.sum(use => use.minutes) == sessions.sum(((_, session)) => minutes_on(session, life))

  // Every session that counts is named, which is what freezes it.
  claim every entry in sessions {
    if minutes_on(entry.1, life) > 0 {
      any use in result { use.session_id == entry.0 }
    }
  }

  // No other is named, and each is put down to its own drummer, for the minutes that it counts.
  claim every use in result {
    any entry in sessions {
      use.session_id == entry.0
        and use.drummer_id == entry.1.drummer_id
        and use.minutes == minutes_on(entry.1, life)
    }
  }

  var found = List<Use>()
  for (session_id, session) in sessions {
    minutes = minutes_on(session, life)
    if minutes > 0 {
      found.push(Use { session_id, drummer_id: session.drummer_id, minutes })
    }
  }

  found
}
