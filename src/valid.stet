// What's true of all the saved rows at every moment. `State.rules` proves that every change keeps
// it so, and `State.invariants` that a server only starts on rows of which it's true. None of this
// runs, and it calls none of the code that it checks.
import ./rows { Charge, Session }
import ./state { State }

pub spec fn is_valid(db: State) -> Bool { has_sessions_apart(db) and has_unbroken_lives(db) }

pub proof fn new_room_is_valid() { claim is_valid(State {}) }

// ## Sessions

pub spec fn clash(one: Session, other: Session) -> Bool {
  one.drummer_id == other.drummer_id
    and one.start < other.start + other.minutes
    and other.start < one.start + one.minutes
}

// No drummer has two sessions that share a minute.
pub spec fn has_sessions_apart(db: State) -> Bool {
  every id: Text {
    every other_id: Text {
      if id != other_id
          and db.sessions.row(id) is some(session)
          and db.sessions.row(other_id) is some(other) {
        not clash(session, other)
      }
    }
  }
}

// ## Charges

pub spec fn stands_at(charge: Charge, spot_id: Str) -> Bool {
  charge.spot_id == spot_id and charge.canceled is none
}

// From its first piece on, each minute at a spot belongs to just one piece. That's either one that
// has a standing charge, or the one that's there now.
pub spec fn has_unbroken_lives(db: State) -> Bool {
  every spot_id: Text { has_no_overlap(db, spot_id) and has_no_gap(db, spot_id) }
}

// No two standing charges share a minute, and each ended before the present piece went on.
pub spec fn has_no_overlap(db: State, spot_id: Str) -> Bool {
  every id: Text {
    if db.charges.row(id) is some(charge) and stands_at(charge, spot_id) {
      db.spots.row(spot_id) is some(spot)
        and charge.replaced <= spot.piece.installed
        and every other_id: Text {
          if other_id != id
              and db.charges.row(other_id) is some(other)
              and stands_at(other, spot_id) {
            charge.replaced <= other.piece.installed or other.replaced <= charge.piece.installed
          }
        }
    }
  }
}

// Whenever a piece came off, the next went on in the same minute.
pub spec fn has_no_gap(db: State, spot_id: Str) -> Bool {
  every id: Text {
    if db.charges.row(id) is some(charge) and stands_at(charge, spot_id) {
      db.spots.row(spot_id)?.piece.installed == charge.replaced or any next_id: Text {
        db.charges.row(next_id) is some(next)
          and stands_at(next, spot_id)
          and next.piece.installed == charge.replaced
      }
    }
  }
}
