// The tests that `State.rules` and `State.invariants` make of every change. Each compares the State
// before the change with the State after it.
import server/saved_state { Tx }
import ../share/minutes { minute_of }
import ./billing { Bill }
import ./roles
import ./rows { Charge, Payment, Session, Step }
import ./state { State }
import ./valid

// ## People and the kit

pub fn only_own_name(before: State, after: State, tx: Tx) -> Bool {
  roles.is_keeper(tx.role) or after.names.all_changes(before.names, (id, _, _) => id == tx.user_id)
}

pub fn names_differ(before: State, after: State) -> Bool {
  after.names.all_changes(before.names, (id, _, changed) => {
    name = changed else return true
    not after.has_namesake(id, name)
  })
}

pub fn only_keepers_change_kit(before: State, after: State, tx: Tx) -> Bool {
  roles.is_keeper(tx.role) or after.spots.all_changes(before.spots, (_, _, _) => false)
}

// Sessions and charges name a spot, so it's never removed. Once it's off the kit, it's never
// edited.
pub fn spots_are_kept(before: State, after: State) -> Bool {
  after.spots.all_changes(before.spots, (_, old_spot, new_spot) => {
    new_spot is not none and old_spot?.is_retired != true
  })
}

pub fn currency_is_settled(before: State, after: State, tx: Tx) -> Bool {
  after.currency == before.currency
    or (roles.is_keeper(tx.role) and before.charges.size() == 0 and before.payments.size() == 0)
}

pub fn only_own_reports(before: State, after: State, tx: Tx) -> Bool {
  after.reports.all_changes(before.reports, (spot_id, old_report, new_report) => {
    (old_report is none or old_report?.reporter_id == tx.user_id or roles.is_keeper(tx.role))
      and (new_report is none
        or new_report?.reporter_id == tx.user_id
        or is_restored(before, after, spot_id))
  })
}

// Whether another piece has gone on at this spot, with a report that one of its charges had kept.
fn is_restored(before: State, after: State, spot_id: Str) -> Bool {
  report = after.reports.get(spot_id)
  before.spots.get(spot_id)?.piece.installed != after.spots.get(spot_id)?.piece.installed
    and before.charges.all()
      .values()
      .any(
        charge => charge.spot_id == spot_id
          and (charge.report == report or charge.canceled?.new_report == report)
      )
}

// ## Sessions

pub fn only_own_sessions(before: State, after: State, tx: Tx) -> Bool {
  after.sessions.all_old_rows(before.sessions, session => session.drummer_id == tx.user_id)
    and after.sessions.all_new_values(
      before.sessions,
      session => session.drummer_id,
      id => id == tx.user_id,
    )
}

pub fn only_own_notes(before: State, after: State, tx: Tx) -> Bool {
  after.notes.all_changes(before.notes, ((drummer_id, _), _, note) => {
    drummer_id == tx.user_id and (note is none or note?.owner == tx.user_id)
  })
}

pub fn sessions_have_ended(before: State, after: State, tx: Tx) -> Bool {
  after.sessions.all_new_values(
    before.sessions,
    session => session.end(),
    end => end <= minute_of(tx.now),
  )
}

pub fn sessions_are_apart(before: State, after: State) -> Bool {
  if before.sessions.size() == 0 { return all_sessions_are_apart(after) }
  after.sessions.all_changes(before.sessions, (id, _, changed) => {
    session = changed else return true
    not after.overlaps_another(id, session)
  })
}

// This is the test at a start, when every row is new.
fn all_sessions_are_apart(db: State) -> Bool {
  claim result == valid.has_sessions_apart(db)

  for row in db.sessions.all() {
    if db.overlaps_another(row.key(), row.value()) { return false }
  }

  true
}

// This covers a session's note too, and the very change that makes the charge. Its marks have a
// rule of their own.
pub fn used_sessions_are_frozen(before: State, after: State) -> Bool {
  after.sessions.all_changes(before.sessions, (id, old_session, new_session) => {
    may_change_session(before, after, id) or differ_only_in_marks(old_session, new_session)
  })
    and after.notes.all_changes(
      before.notes,
      ((_, id), _, _) => may_change_session(before, after, id),
    )
}

fn may_change_session(before: State, after: State, id: Str) -> Bool {
  not before.sessions.has(id) or not (before.is_frozen(id) or after.is_frozen(id))
}

fn differ_only_in_marks(old_session: Session?, new_session: Session?) -> Bool {
  (some(previous), some(session)) = (old_session, new_session) else return false
  Session { ..session, marked: previous.marked } == previous
}

// This tests each mark that's made or taken away, unless its session is deleted.
pub fn marks_are_allowed(before: State, after: State) -> Bool {
  after.sessions.all_changes(before.sessions, (id, old_session, new_session) => {
    session = new_session else return true
    previous = old_session else return session.marked.is_empty()
    session.marked.all(spot_id => previous.marked.has(spot_id) or may_mark(after, id, spot_id))
      and previous.marked.all(
        spot_id => session.marked.has(spot_id) or may_mark(after, id, spot_id)
      )
  })
}

// An id sorts after earlier ones.
fn may_mark(db: State, session_id: Str, spot_id: Str) -> Bool {
  session_id < spot_id
    and db.spots.get(spot_id)?.takes_marks == true
    and db.charges.count_by(it => it.standing, spot_id) == 0
}

pub fn only_own_dismissals(before: State, after: State, tx: Tx) -> Bool {
  after.dismissals.all_changes(before.dismissals, ((drummer_id, _), dismissed, _) => {
    drummer_id == tx.user_id and dismissed is none
  })
}

// Logging a session isn't a correction.
pub fn corrections_are_recorded(before: State, after: State) -> Bool {
  after.sessions.all_changes(before.sessions, (id, old_session, _) => {
    old_session is none or after.corrections.count_under(id) > before.corrections.count_under(id)
  })
}

// An edit that changes only the note isn't recorded, so the record can't even tell of one.
pub fn corrections_are_true(before: State, after: State, tx: Tx) -> Bool {
  after.corrections.all_changes(before.corrections, ((id, _), old_correction, new_correction) => {
    (none, some(correction)) = (old_correction, new_correction) else return false
    correction.made == tx.now
      and before.sessions.get(id) == correction.before
      and after.sessions.get(id) == correction.after
      and correction.after != correction.before
  })
}

// ## Charges

pub fn only_keepers_charge(before: State, after: State, tx: Tx) -> Bool {
  roles.is_keeper(tx.role) or after.charges.all_changes(before.charges, (_, _, _) => false)
}

// A new charge is for the piece that was on the kit, and for the sessions that had been logged.
pub fn charges_follow_hours(before: State, after: State) -> Bool {
  after.charges.all_changes(before.charges, (_, old_charge, new_charge) => {
    (none, some(charge)) = (old_charge, new_charge) else return true
    before.spots.get(charge.spot_id)?.piece == charge.piece
      and billing.bill(before, charge.life(), charge.price)
        == Bill { uses: charge.uses, shares: charge.shares }
  })
}

pub fn charges_are_past(before: State, after: State, tx: Tx) -> Bool {
  after.charges.all_new_values(
    before.charges,
    charge => charge.replaced,
    replaced => replaced <= minute_of(tx.now),
  )
}

pub fn charges_are_signed(before: State, after: State, tx: Tx) -> Bool {
  after.charges.all_new_values(before.charges, charge => charge.recorded_by, id => id == tx.user_id)
    and after.charges.all_new_values(
      before.charges,
      charge => charge.canceled,
      canceled => canceled is none
        or (canceled?.canceled_by == tx.user_id and canceled?.at == tx.now),
    )
}

// All that can happen to a charge is that it's canceled, once.
pub fn charges_are_kept(before: State, after: State) -> Bool {
  after.charges.all_changes(before.charges, (_, old_charge, new_charge) => {
    previous = old_charge else return true
    new_charge is some(charge) and Charge { ..charge, canceled: none } == previous
  })
}

// A charge puts the new piece on at the minute that the old one came off, and canceling it undoes
// just that. Neither can happen at a spot that has been taken off the kit.
pub fn kit_follows_charges(before: State, after: State) -> Bool {
  after.charges.all_changes(before.charges, (_, old_charge, new_charge) => {
    charge = new_charge else return true
    old_spot = before.spots.get(charge.spot_id) else return false
    new_spot = after.spots.get(charge.spot_id) else return false
    if old_spot.is_retired { return false }
    if old_charge is none {
      charge.stands() and new_spot.piece.installed == charge.replaced
    } else {
      old_spot.piece.installed == charge.replaced and new_spot.piece == charge.piece
    }
  })
}

// A piece that comes off leaves its report with the charge, and one that's put back has its own.
pub fn reports_follow_pieces(before: State, after: State) -> Bool {
  after.charges.all_changes(before.charges, (_, _, changed) => {
    charge = changed else return true
    outgoing = before.reports.get(charge.spot_id)
    canceled = charge.canceled else return charge.report == outgoing
    canceled.new_report == outgoing and after.reports.get(charge.spot_id) == charge.report
  })
}

pub fn lives_are_unbroken(before: State, after: State) -> Bool {
  if before.spots.size() == 0 { return all_lives_are_unbroken(after) }
  after.spots.all_changes(before.spots, (id, _, _) => has_lives_in_a_row(after, id))
    and after.charges.all_changes(before.charges, (_, _, changed) => {
      charge = changed else return true
      has_lives_in_a_row(after, charge.spot_id)
    })
}

// This is the test at a start, when every row is new.
fn all_lives_are_unbroken(db: State) -> Bool {
  claim if result { valid.has_unbroken_lives(db) }

  for row in db.charges.all() {
    if not db.spots.has(row.value().spot_id) { return false }
  }

  db.spots.all().keys().all(id => has_lives_in_a_row(db, id))
}

// Whether each of a spot's pieces came off just as the next went on, up to the one that's there.
fn has_lives_in_a_row(db: State, spot_id: Str) -> Bool {
  claim if result { valid.has_no_overlap(db, spot_id) }
  claim if result { valid.has_no_gap(db, spot_id) }

  var standing = db.charges.all_with_key(it => it.standing, spot_id).to_list()
  standing.sort_by(((_, charge)) => charge.replaced)
  prove every id: Text {
    if db.charges.row(id) is some(charge) and valid.stands_at(charge, spot_id) {
      any i in 0..standing.size { standing[i].0 == id }
    }
  }

  prove every entry in standing {
    db.charges.row(entry.0) is some(charge)
      and identical(charge, entry.1)
      and valid.stands_at(charge, spot_id)
  }

  (_, latest) = standing.last() else return true
  for i in 1..standing.size {
    if standing[i - 1].1.replaced != standing[i].1.piece.installed { return false }
  }

  prove every i in 0..standing.size { standing[i].1.replaced <= latest.replaced }

  prove every i in 0..standing.size - 1 {
    standing[i + 1].1.piece.installed == standing[i].1.replaced
  }

  db.spots.get(spot_id)?.piece.installed == latest.replaced
}

// ## Payments

// One that its payer records waits, and any other is confirmed at once.
pub fn payments_are_signed(before: State, after: State, tx: Tx) -> Bool {
  after.payments.all_changes(before.payments, (_, old_payment, new_payment) => {
    (none, some(payment)) = (old_payment, new_payment) else return true
    if payment.recorded_by != tx.user_id or payment.recorded != tx.now { return false }
    if tx.user_id == payment.payer_id { return payment.steps.is_empty() }
    (tx.user_id == payment.payee_id or roles.is_keeper(tx.role))
      and payment.steps == [Step { kind: :confirmed, taken_by: tx.user_id, taken: tx.now }]
  })
}

pub fn payments_are_allowed(before: State, after: State) -> Bool {
  after.payments.all_changes(before.payments, (_, old_payment, new_payment) => {
    (none, some(payment)) = (old_payment, new_payment) else return true
    has_taken_part(before, payment.payer_id)
      and has_taken_part(before, payment.payee_id)
      and not before.has_waiting_payment(payment.payer_id, payment.payee_id)
  })
}

fn has_taken_part(db: State, id: Str) -> Bool {
  db.sessions.count_by(it => it.drummer, id) > 0
    or db.charges.count_by(it => it.buyer, id) > 0
    or db.payments.count_by(it => it.person, id) > 0
}

// All that can happen to a payment is that it gets another step.
pub fn payments_are_kept(before: State, after: State) -> Bool {
  after.payments.all_changes(before.payments, (_, old_payment, new_payment) => {
    previous = old_payment else return true
    payment = new_payment else return false
    payment.steps.size == previous.steps.size + 1
      and Payment { ..payment, steps: payment.steps[..previous.steps.size] } == previous
  })
}

pub fn steps_are_in_turn(before: State, after: State, tx: Tx) -> Bool {
  after.payments.all_changes(before.payments, (_, old_payment, new_payment) => {
    (some(previous), some(payment)) = (old_payment, new_payment) else return true
    step = payment.steps.last() else return false
    is_payer = tx.user_id == payment.payer_id
    is_allowed = match (previous.steps.last()?.kind, step.kind) {
      (none, :withdrawn) => is_payer
      (none, :confirmed | :declined) | (some(:confirmed), :reversed) =>
        not is_payer and (tx.user_id == payment.payee_id or roles.is_keeper(tx.role))
      else => false
    }

    is_allowed and step.taken_by == tx.user_id and step.taken == tx.now
  })
}

// The rules above should make this so. It's the harm itself, in case one of them allows too much.
pub fn payers_move_no_balance(before: State, after: State, tx: Tx) -> Bool {
  after.payments.all_changes(before.payments, (_, old_payment, new_payment) => {
    new_payment?.payer_id != tx.user_id
      or (old_payment?.steps.last()?.kind == :confirmed)
        == (new_payment?.steps.last()?.kind == :confirmed)
  })
}

pub fn payments_leave_charges(before: State, after: State) -> Bool {
  after.payments.all_changes(before.payments, (_, _, _) => false)
    or (after.charges.all_changes(before.charges, (_, _, _) => false)
      and after.paid_shares.all_changes(before.paid_shares, (_, _, _) => false))
}

// ## Paid shares

// So the ones that an earlier release marked can't be edited either.
pub fn no_share_is_marked(before: State, after: State) -> Bool {
  after.paid_shares.all_changes(before.paid_shares, (_, _, paid) => paid is none)
}

pub fn paid_shares_are_vouched_for(before: State, after: State, tx: Tx) -> Bool {
  after.paid_shares.all_changes(before.paid_shares, ((charge_id, debtor_id), _, _) => {
    is_buyer = after.charges.get(charge_id)?.buyer_id == tx.user_id
    debtor_id != tx.user_id and (is_buyer or roles.is_keeper(tx.role))
  })
}

pub fn paid_shares_are_kept(before: State, after: State) -> Bool {
  after.paid_shares.all_changes(before.paid_shares, (key, old_paid, new_paid) => {
    old_paid is none
      or (new_paid is none
        and after.unmarkings.count_under(key) > before.unmarkings.count_under(key))
  })
}

pub fn unmarkings_are_true(before: State, after: State, tx: Tx) -> Bool {
  after.unmarkings.all_changes(
    before.unmarkings,
    ((charge_id, debtor_id, _), old_unmarking, new_unmarking) => {
      (none, some(unmarking)) = (old_unmarking, new_unmarking) else return false
      unmarking.unmarked_by == tx.user_id
        and unmarking.unmarked == tx.now
        and before.paid_shares.get((charge_id, debtor_id)) == unmarking.paid
        and not after.paid_shares.has((charge_id, debtor_id))
    },
  )
}

pub fn only_debts_are_paid(before: State, after: State) -> Bool {
  after.paid_shares.all_changes(before.paid_shares, ((charge_id, debtor_id), _, paid) => {
    paid is none or (after.charges.get(charge_id) is some(charge) and charge.is_owed_by(debtor_id))
  })
}

pub fn paid_charges_stand(before: State, after: State) -> Bool {
  after.paid_shares.all_changes(before.paid_shares, ((charge_id, _), _, paid) => {
    paid is none or (after.charges.get(charge_id) is some(charge) and charge.stands())
  })
    and after.charges.all_changes(before.charges, (id, _, changed) => {
      (changed is some(charge) and charge.stands()) or after.paid_shares.count_under(id) == 0
    })
}
