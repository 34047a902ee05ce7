// The sessions that were logged or corrected too late for a charge. They change nothing in it,
// unless a keeper cancels the charge and records it again.
import ../share/playing { longest_session }
import ./rows { Charge, Session, Use }
import ./state { State }
import ./wear

// The sessions that would have counted toward a charge, had they been logged before it was made.
pub fn late_uses(db: State, charge: Charge) -> List<Use> {
  if not charge.stands() { return [] }
  counted = Set.of(charge.uses.map(use => copy use.session_id))
  nearby = db.sessions
    .all_by(it => it.start)
    .from(charge.piece.installed - longest_session)
    .before(charge.replaced)
  wear.uses(nearby.to_list().filter(((id, _)) => not counted.has(id)), charge.life())
}

// The names of the pieces that this session has come too late for.
pub fn missed_pieces(db: State, id: Str, session: Session) -> List<Text> {
  missed = db.charges.all()
    .values()
    .filter(charge => charge.stands() and wear.minutes_on(session, charge.life()) > 0)
    .filter(charge => not charge.uses.any(use => use.session_id == id))
  missed.map(charge => Text(charge.name))
}
