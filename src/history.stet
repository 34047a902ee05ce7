// What has been played, which everyone in the room can see.
import fields
import text_search
import unicode
import extra/data_table { Query, ServerPage }
import server/backend { Now, User }
import ../share/minutes { minute_of, moment_of }
import ../share/roster { Drummer }
import ./access
import ./account
import ./cancellations
import ./drummers { drummer }
import ./late_sessions
import ./rows { Session }
import ./sessions { Entry, entry_of }
import ./state { State }

// `swapped` and `marked` have the pieces' names.
pub data SessionRow {
  key id: Text,
  drummer: Drummer,
  entry: Entry,
  swapped: List<Text>,
  marked: List<Text>,
  is_frozen: Bool,
}

pub SessionRow is fields.Fields

fn row_of(user: User, db: State, id: Str, played: Session) -> SessionRow {
  SessionRow {
    id,
    drummer: drummer(db, played.drummer_id),
    entry: entry_of(user, db, id, played),
    swapped: spot_names(db, played.swapped),
    marked: spot_names(db, played.marked),
    is_frozen: db.is_frozen(id),
  }
}

fn spot_names(db: State, spot_ids: [Text]) -> List<Text> {
  spot_ids.filter_map(id => db.spots.get(id).map(spot => Text(spot.name)))
}

pub data UsedIn { key charge_id: Text, name: Text, replaced: Moment, is_canceled: Bool }

// `missed` names the pieces that it came too late for. `refusal` says why the user can't change the
// session, and is none if they can.
pub data SessionPage { row: SessionRow, used_in: List<UsedIn>, missed: List<Text>, refusal: Text? }

export query session(user: User, db: State, id: Text) -> SessionPage {
  found = access.session(db, id)
  SessionPage {
    row: row_of(user, db, id, found),
    used_in: db.charges
      .all_with_key(it => it.session, id)
      .to_list()
      .map(((charge_id, charge)) => UsedIn {
        charge_id,
        name: charge.name,
        replaced: moment_of(charge.replaced),
        is_canceled: not charge.stands(),
      }),
    missed: late_sessions.missed_pieces(db, id, found),
    refusal: access.session_refusal(db, user.id, id, found).map(reason => Text(reason)),
  }
}

export query list(user: User, db: State, query: Query) -> ServerPage<SessionRow> {
  (words, drummer_ids) = (query.search_words(), query.filter_values("drummer"))
  var found = db.sessions.all_by(it => it.start).to_list()
  found.retain(((_, played)) => drummer_ids.is_empty() or drummer_ids.has(played.drummer_id))
  found.retain(((id, played)) => words.is_empty() or has_words(row_of(user, db, id, played), words))

  order = query.order("-when")
  match order.field {
    "minutes" => found.sort_by(((_, played)) => played.minutes)
    "drummer" =>
      found.sort_by(((_, played)) => unicode.name_key(account.name_of(db, played.drummer_id)))
    else => {}
  }

  if order.is_descending { found.reverse() }
  page = query.page_of(found)
  ServerPage {
    rows: page.rows.map(((id, played)) => row_of(user, db, id, played)),
    total: page.total,
    query,
  }
}

// This searches the row that the user would be sent, so it can't find someone else's note. The
// words are already folded.
fn has_words(row: SessionRow, words: [Text]) -> Bool {
  pieces = "{row.swapped.join(" ")} {row.marked.join(" ")}"
  text = text_search.fold("{row.drummer.name} {pieces} {row.entry.note}")
  words.all(word => text.contains(word))
}

// Everyone who has logged a session.
export query players(_user: User, db: State) -> List<Drummer> {
  ids = db.names.all().keys().filter(id => db.sessions.count_by(it => it.drummer, id) > 0)
  ids.map(id => drummer(db, id))
}

pub data Stretch { start: Moment, minutes: Int }
pub data Playing { drummer: Drummer, sessions: List<Stretch> }

// This is a day over twelve weeks, since the page divides it into weeks in its own time zone.
const recent_time = 85 * 24h

export query recent(user: User, db: State, now: Now) -> List<Playing> {
  lately = db.sessions.all_by(it => it.start).from(minute_of(now - recent_time)).values()
  everyone = players(user, db).map(player => Playing {
    drummer: player,
    sessions: lately
      .filter(it => it.drummer_id == player.id)
      .map(it => Stretch { start: moment_of(it.start), minutes: it.minutes }),
  })

  everyone.filter(playing => not playing.sessions.is_empty())
}
