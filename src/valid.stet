// What's true of all the saved rows at every moment. `State.rules` proves that every change keeps
// it so, and `State.invariants` that a server only starts on rows of which it's true. None of this
// runs, and it calls none of the code that it checks.
import ./rows { Session }
import ./state { State }

pub spec fn clash(one: Session, other: Session) -> Bool {
  one.drummer_id == other.drummer_id
    and one.start < other.start + other.minutes
    and other.start < one.start + one.minutes
}

// No drummer has two sessions that share a minute.
pub spec fn has_sessions_apart(db: State) -> Bool {
  every id: Text {
    every other_id: Text {
      if id != other_id
          and db.sessions.row(id) is some(session)
          and db.sessions.row(other_id) is some(other) {
        not clash(session, other)
      }
    }
  }
}

pub proof fn new_room_is_valid() { claim has_sessions_apart(State {}) }
