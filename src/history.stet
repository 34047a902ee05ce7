// What has been played, which everyone in the room can see.
import server/backend { User }
import ./access
import ./account
import ./rows { Session }
import ./sessions { Entry, entry_of }
import ./state { State }

// `swapped` has the pieces' names. `refusal` says why the user can't change the session, and is
// none if they can.
pub data SessionPage {
  key id: Text,
  drummer: Text,
  entry: Entry,
  swapped: List<Text>,
  refusal: Text?,
}

export query session(user: User, db: State, id: Text) -> SessionPage {
  found = access.session(db, id)
  SessionPage {
    id,
    drummer: account.name_of(db, found.drummer_id),
    entry: entry_of(user, db, id, found),
    swapped: swapped_names(db, found),
    refusal: access.session_refusal(user.id, found).map(reason => Text(reason)),
  }
}

fn swapped_names(db: State, played: Session) -> List<Text> {
  played.swapped.filter_map(id => db.spots.get(id).map(spot => Text(spot.name)))
}
