// The tests that `State.rules` and `State.invariants` make of every change. Each compares the State
// before the change with the State after it.
import server/saved_state { Tx }
import ../share/minutes { minute_of }
import ./roles
import ./state { State }

// ## People and the kit

pub fn only_own_name(before: State, after: State, tx: Tx) -> Bool {
  roles.is_keeper(tx.role) or after.names.all_changes(before.names, (id, _, _) => id == tx.user_id)
}

pub fn only_keepers_change_kit(before: State, after: State, tx: Tx) -> Bool {
  roles.is_keeper(tx.role) or after.spots.all_changes(before.spots, (_, _, _) => false)
}

// ## Sessions

pub fn only_own_sessions(before: State, after: State, tx: Tx) -> Bool {
  after.sessions.all_old_rows(before.sessions, session => session.drummer_id == tx.user_id)
    and after.sessions.all_new_values(
      before.sessions,
      session => session.drummer_id,
      id => id == tx.user_id,
    )
}

pub fn only_own_notes(before: State, after: State, tx: Tx) -> Bool {
  after.notes.all_old_rows(before.notes, note => note.owner == tx.user_id)
    and after.notes.all_new_values(before.notes, note => note.owner, id => id == tx.user_id)
}

pub fn sessions_have_ended(before: State, after: State, tx: Tx) -> Bool {
  after.sessions.all_new_values(
    before.sessions,
    session => session.end(),
    end => end <= minute_of(tx.now),
  )
}

pub fn sessions_are_apart(before: State, after: State) -> Bool {
  after.sessions.all_changes(before.sessions, (id, _, changed) => {
    session = changed else return true
    not after.overlaps_another(id, session)
  })
}
