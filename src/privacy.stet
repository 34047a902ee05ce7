// Proves that what a drummer's note says makes no difference to what anyone else is sent about a
// session. Nothing calls this code. The list of sessions is made of the same rows, but its search,
// order and count are only tested, in access.tests.
import server/backend { User }
import server/private_rows { Private }
import ../share/playing { Note }
import ./history
import ./state { State }

type Outcome<T, E> = replied(T) | refused(E)

fn outcome<T, E>(call: fn() -> T fails E) -> Outcome<T, E> {
  :replied(call() catch refusal { return :refused(refusal) })
}

// The author writes, rewrites or removes a note. `fails nothing` makes sure that refusals are
// compared too.
pub fn note_changes_no_session_screen(
  edit db: State,
  viewer: User,
  asked_id: Text,
  author_id: Text,
  session_id: Text,
  note: Note?,
) -> ProofOnly<Bool> fails nothing {
  claim result

  if author_id == viewer.id { return proof_only(true) }
  before = outcome(() => history.session(viewer, db, asked_id))
  match note {
    some(text) => db.notes.put((author_id, session_id), Private(author_id, text))
    none => db.notes.remove((author_id, session_id))
  }

  after = outcome(() => history.session(viewer, db, asked_id))
  proof_only(identical(before, after))
}
