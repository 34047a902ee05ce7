// Who may see and do what. Everyone who is signed in was invited, and may see the whole kit and
// what has been played on it. An export that takes `Staff` is for keepers, and every other test of
// who is asking is here.
import calls
import server/backend { Tx, User }
import server/private_rows { Private }
import ../share/playing { Note }
import ./roles
import ./rows { Charge, Payment, Report, Session, Spot, StepKind }
import ./state { State }

// ## The kit

pub fn spot(db: State, spot_id: Str) -> Spot {
  found = db.spots.get(spot_id) else fail calls.not_found("There's no such piece on the kit.")
  if found.is_retired {
    fail calls.not_found("That piece has been taken off the kit.")
  }

  found
}

// The spots that are on the kit now, with their ids, in the order of the drawing.
pub fn spots(db: State) -> List<(Text, Spot)> {
  claim every entry in result {
    db.spots.row(entry.0) is some(saved) and identical(saved, entry.1)
  }

  claim every id: Text {
    (db.spots.row(id)?.is_retired == false) == any entry in result { entry.0 == id }
  }

  claim every i in 0..result.size {
    every j in 0..i { result[i].0 != result[j].0 }
  }

  db.spots.all()
    .to_list()
    .filter(((_, spot)) => not spot.is_retired)
    .sorted_by(((_, spot)) => Int(spot.place))
}

pub fn may_withdraw(user_id: Str, rank: Int, report: Report) -> Bool {
  report.reporter_id == user_id or roles.is_keeper(rank)
}

pub fn report_to_withdraw(db: State, tx: Tx, spot_id: Str) -> Report {
  report =
    db.reports.get(spot_id) else fail calls.not_found("That report has already been dealt with.")
  if not may_withdraw(tx.user_id, tx.role, report) {
    fail calls.forbidden("Only whoever reported it, or a keeper, can withdraw a report.")
  }

  report
}

// ## Sessions

pub fn session(db: State, id: Str) -> Session {
  db.sessions.get(id) else fail calls.not_found("That session has been deleted.")
}

// Returns why the user can't edit or delete this session, or none if they can. The screens ask this
// too, so they offer only what the server would allow.
pub fn session_refusal(db: State, user_id: Str, id: Str, saved: Session) -> Str? {
  claim (result is none) == (saved.drummer_id == user_id and not db.is_frozen(id))

  if db.is_frozen(id) {
    return "This session has been used in a charge, so it's frozen."
  }

  if saved.drummer_id != user_id {
    return "Only the drummer who logged a session can change it."
  }

  none
}

pub fn session_to_change(db: State, user_id: Str, id: Str) -> Session {
  saved = session(db, id)
  if session_refusal(db, user_id, id, saved) is some(reason) { fail calls.forbidden(reason) }
  saved
}

// The user's sessions that can be marked for this spot, with their ids. An id sorts after earlier
// ones, so these are the ones that were logged before the spot was added.
pub fn markable_sessions(db: State, user_id: Str, spot_id: Str) -> List<(Text, Session)> {
  claim if succeeds {
    every entry in result {
      db.sessions.row(entry.0) is some(saved)
        and identical(saved, entry.1)
        and saved.drummer_id == user_id
        and entry.0 < spot_id
        and db.spots.row(spot_id)?.takes_marks == true
    }
  }

  claim if succeeds {
    every i in 0..result.size {
      every j in 0..i { result[i].0 != result[j].0 }
    }
  }

  if not spot(db, spot_id).takes_marks { return [] }
  db.sessions.all().before(spot_id).to_list().filter(((_, played)) => played.drummer_id == user_id)
}

pub fn session_to_mark(db: State, user_id: Str, spot_id: Str, session_id: Str) -> Session {
  saved = session(db, session_id)
  if saved.drummer_id != user_id {
    fail calls.forbidden("Only the drummer who logged a session can mark it.")
  }

  if not spot(db, spot_id).takes_marks {
    fail calls.invalid("That piece was on the kit before sessions could be marked.")
  }

  if session_id >= spot_id {
    fail calls.invalid("That piece was there to tick when you logged this session.")
  }

  saved
}

// Someone else's note reads as blank.
pub fn note(db: State, user: User, session_id: Str) -> Note {
  stored = db.notes.get((user.id, session_id)) else return ""
  own(user, stored) else ""
}

// Returns none if the row is someone else's.
pub fn own<T>(user: User, stored: Private<T>) -> read T? {
  from stored

  claim if result is not none { stored.owner == user.id }

  stored.read(private_rows.read_as(user.id))
}

// ## Charges

pub fn charge(db: State, id: Str) -> Charge {
  db.charges.get(id) else fail calls.not_found("There's no such charge.")
}

// This leaves out anyone who hasn't accepted their invitation, since that can still be withdrawn.
pub fn may_be_buyer(db: State, keeper_id: Str, buyer_id: Str) -> Bool {
  buyer_id == keeper_id
    or db.sessions.count_by(it => it.drummer, buyer_id) > 0
    or db.charges.count_by(it => it.buyer, buyer_id) > 0
}

// Returns why the user can't mark this debtor's share as unpaid, or none if they can.
pub fn share_refusal(user_id: Str, rank: Int, saved: Charge, debtor_id: Str) -> Str? {
  if not saved.stands() { return "That charge has been canceled." }
  if not saved.is_owed_by(debtor_id) { return "They owe nothing for that charge." }
  if user_id == debtor_id {
    return "You can't unmark your own share. Ask the person you paid."
  }

  if user_id == saved.buyer_id or roles.is_keeper(rank) { return none }
  "Only the person who is owed, or a keeper, can mark a share as unpaid."
}

pub fn check_share(db: State, tx: Tx, charge_id: Str, debtor_id: Str) {
  saved = charge(db, charge_id)
  if share_refusal(tx.user_id, tx.role, saved, debtor_id) is some(reason) {
    fail calls.forbidden(reason)
  }
}

// ## Payments

// Anyone else is square, and may not even have accepted their invitation.
pub fn may_be_in_payment(db: State, id: Str) -> Bool {
  db.sessions.count_by(it => it.drummer, id) > 0
    or db.charges.count_by(it => it.buyer, id) > 0
    or db.payments.count_by(it => it.person, id) > 0
}

pub fn may_record(user_id: Str, rank: Int, payer_id: Str, payee_id: Str) -> Bool {
  user_id == payer_id or may_confirm(user_id, rank, payer_id, payee_id)
}

pub fn may_record_whole_plan(rank: Int) -> Bool { roles.is_keeper(rank) }

pub fn may_confirm(user_id: Str, rank: Int, payer_id: Str, payee_id: Str) -> Bool {
  user_id != payer_id and (user_id == payee_id or roles.is_keeper(rank))
}

// Returns why this step isn't the user's to take, or none if it is.
pub fn step_refusal(user_id: Str, rank: Int, saved: Payment, kind: StepKind) -> Str? {
  if kind is :withdrawn {
    if user_id == saved.payer_id { return none }
    return "Only the payer can withdraw a payment."
  }

  if may_confirm(user_id, rank, saved.payer_id, saved.payee_id) { return none }
  "Only the payee, or a keeper who isn't the payer, can confirm, decline or reverse a payment."
}

pub fn payment_to_change(db: State, tx: Tx, id: Str, kind: StepKind) -> Payment {
  saved = db.payments.get(id) else fail calls.not_found("There's no such payment.")
  if step_refusal(tx.user_id, tx.role, saved, kind) is some(reason) { fail calls.forbidden(reason) }
  saved
}
