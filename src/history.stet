// What has been played, which everyone in the room can see.
import server/backend { User }
import ./access
import ./account
import ./sessions { Entry, entry_of }
import ./state { State }

// `refusal` says why the user can't change the session, and is none if they can.
pub data SessionPage { key id: Text, drummer: Text, entry: Entry, refusal: Text? }

export query session(user: User, db: State, id: Text) -> SessionPage {
  found = access.session(db, id)
  SessionPage {
    id,
    drummer: account.name_of(db, found.drummer_id),
    entry: entry_of(user, db, id, found),
    refusal: access.session_refusal(user.id, found).map(reason => Text(reason)),
  }
}
