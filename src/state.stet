// What the server saves, and the rules that it follows. Rows are held in memory, and each change is
// synced to a log on disk before the reply is sent.
import server/members
import server/private_rows { Private }
import server/saved_state
import server/store
import ../share/playing { Note, longest_session }
import ../share/prices { Currency }
import ./names
import ./roles { Role }
import ./rows {
  Charge, ChargeIndexes, Correction, PaidShare, Payment, PaymentIndexes, Report, Session,
  SessionIndexes, Spot, SpotIndexes, ShareUnmarking,
}
import ./rules
import ./valid

// A form shows the message that follows each `where`.
pub type UserName = Text
  where not it.is_blank() and it.char_count() <= 100, "Enter a name of up to 100 characters."

// Everyone in the room may see all of these rows, except for the private ones. A table's key is its
// row's id, unless a comment says otherwise.
pub type State {
  pub currency: Currency = :usd,
  pub spots: store.Table<Text, Spot, store.InMemory, SpotIndexes> = store.Table(),
  pub sessions: store.Table<Text, Session, store.InMemory, SessionIndexes> = store.Table(),
  pub charges: store.Table<Text, Charge, store.InMemory, ChargeIndexes> = store.Table(),
  pub payments: store.Table<Text, Payment, store.InMemory, PaymentIndexes> = store.Table(),

  // By user id. Show these to others, and not email addresses.
  pub names: store.Table<Text, UserName> = store.Table(),

  // By spot id.
  pub reports: store.Table<Text, Report> = store.Table(),

  // By drummer id and session id.
  pub notes: store.Table<(Text, Text), Private<Note>> = store.Table(),

  // By session id and the correction's own id.
  pub corrections: store.Table<(Text, Text), Correction> = store.Table(),

  // When a drummer dismissed the notice about marks, by drummer id and spot id.
  pub dismissals: store.Table<(Text, Text), Moment> = store.Table(),

  // By charge id and debtor id.
  pub paid_shares: store.Table<(Text, Text), PaidShare> = store.Table(),

  // By a paid share's key, and then the unmarking's own id.
  pub unmarkings: store.Table<(Text, Text, Text), ShareUnmarking> = store.Table(),
}

// Paid shares were first saved as "payments", and a saved name can't be given to another table.
pub State is store.Tables {
  payments as "transfers"
  paid_shares as "payments"
  unmarkings as "reversals"
}

pub const database = saved_state.Database<State>.new()

// Users sign in with an email address that they've shown is theirs. Their session is in a cookie.
pub const store_options: saved_state.Options = saved_state.Options {
  members: members.Options {
    token_transport: :cookie,
    names: :confirmed_emails,
    top_role: Role.keeper.rank(),  // so that a keeper who leaves can be removed by another
  },
}

pub State is saved_state.Stored {
  keeps_members = true
  keeps_jobs = true
  staff_role = Role.keeper.rank()  // The lowest rank for an export that takes `Staff`.

  // This runs after every change, whichever mutation made it. If a rule is broken, nothing is
  // saved, and `stet prove` shows that no mutation breaks one. rules.stet has what each rule tests,
  // and rules.tests breaks each on purpose.
  fn rules(before: State, after: State, edit tx: saved_state.Tx) {
    // A new table won't compile until it's listed here, as a reminder to give it a rule.
    State {
      currency: _,
      names: _,
      spots: _,
      reports: _,
      sessions: _,
      notes: _,
      corrections: _,
      dismissals: _,
      charges: _,
      payments: _,
      paid_shares: _,
      unmarkings: _,
    } = after

    kept_names = tx.keeps_rule(
      "only a keeper can set someone else's name",
      rules.only_own_name(before, after, tx),
    )
    proved require kept_names

    // This one is checked on every change, but not proved.
    tx.guard_rule("no two people have the same name", rules.names_differ(before, after))

    kept_kit = tx.keeps_rule(
      "only a keeper can change the kit",
      rules.only_keepers_change_kit(before, after, tx),
    )
    proved require kept_kit

    kept_spots = tx.keeps_rule(
      "a spot is never erased, and taking it off the kit is final",
      rules.spots_are_kept(before, after),
    )
    proved require kept_spots

    kept_currency = tx.keeps_rule(
      "only a keeper sets the currency, before the first charge or payment",
      rules.currency_is_settled(before, after, tx),
    )
    proved require kept_currency

    kept_reports = tx.keeps_rule(
      "a report is its reporter's, though a keeper can remove or restore it",
      rules.only_own_reports(before, after, tx),
    )
    proved require kept_reports

    kept_own_sessions = tx.keeps_rule(
      "drummers change only their own sessions",
      rules.only_own_sessions(before, after, tx),
    )
    proved require kept_own_sessions

    kept_notes =
      tx.keeps_rule("drummers change only their own notes", rules.only_own_notes(before, after, tx))
    proved require kept_notes

    kept_ended = tx.keeps_rule(
      "a session is logged once it's over",
      rules.sessions_have_ended(before, after, tx),
    )
    proved require kept_ended

    kept_frozen = tx.keeps_rule(
      "a session that was used in a charge is frozen",
      rules.used_sessions_are_frozen(before, after),
    )
    proved require kept_frozen

    kept_marks = tx.keeps_rule(
      "a mark is for a spot that came after the session, and has no standing charge",
      rules.marks_are_allowed(before, after),
    )
    proved require kept_marks

    kept_dismissals = tx.keeps_rule(
      "a drummer dismisses only their own notice, and for good",
      rules.only_own_dismissals(before, after, tx),
    )
    proved require kept_dismissals

    kept_recorded = tx.keeps_rule(
      "every change to a session is recorded",
      rules.corrections_are_recorded(before, after),
    )
    proved require kept_recorded

    kept_corrections = tx.keeps_rule(
      "a correction says just what happened, and is never edited or erased",
      rules.corrections_are_true(before, after, tx),
    )
    proved require kept_corrections

    kept_keepers_charge =
      tx.keeps_rule("only a keeper can make a charge", rules.only_keepers_charge(before, after, tx))
    proved require kept_keepers_charge

    kept_division = tx.keeps_rule(
      "a charge is the price divided by the hours",
      rules.charges_follow_hours(before, after),
    )
    proved require kept_division

    kept_past =
      tx.keeps_rule("a charge isn't dated in the future", rules.charges_are_past(before, after, tx))
    proved require kept_past

    kept_signed_charges = tx.keeps_rule(
      "a charge names who recorded it, and who canceled it and when",
      rules.charges_are_signed(before, after, tx),
    )
    proved require kept_signed_charges

    kept_charges =
      tx.keeps_rule("a charge is never edited or erased", rules.charges_are_kept(before, after))
    proved require kept_charges

    kept_swap = tx.keeps_rule(
      "a charge puts the new piece on, and canceling it puts the old one back",
      rules.kit_follows_charges(before, after),
    )
    proved require kept_swap

    kept_piece_reports = tx.keeps_rule(
      "a report goes with its piece, and comes back with it",
      rules.reports_follow_pieces(before, after),
    )
    proved require kept_piece_reports

    kept_recorders = tx.keeps_rule(
      "a payment is recorded by its payer, its payee or a keeper, in their own name",
      rules.payments_are_signed(before, after, tx),
    )
    proved require kept_recorders

    kept_people = tx.keeps_rule(
      "a payment is between people who have taken part, and doesn't join one that waits",
      rules.payments_are_allowed(before, after),
    )
    proved require kept_people

    kept_payments = tx.keeps_rule(
      "a payment's people, amount and past steps are never changed or erased",
      rules.payments_are_kept(before, after),
    )
    proved require kept_payments

    kept_steps = tx.keeps_rule(
      "a payment's step is taken in turn, by someone who may, in their own name",
      rules.steps_are_in_turn(before, after, tx),
    )
    proved require kept_steps

    kept_own_payments = tx.keeps_rule(
      "nobody can make their own payment count, or stop it from counting",
      rules.payers_move_no_balance(before, after, tx),
    )
    proved require kept_own_payments

    kept_apart =
      tx.keeps_rule("no payment changes a charge", rules.payments_leave_charges(before, after))
    proved require kept_apart

    kept_closed =
      tx.keeps_rule("no share is marked as paid any more", rules.no_share_is_marked(before, after))
    proved require kept_closed

    kept_paid_shares = tx.keeps_rule(
      "a share is unmarked by the buyer or a keeper, and never the debtor",
      rules.paid_shares_are_vouched_for(before, after, tx),
    )
    proved require kept_paid_shares

    kept_on_record = tx.keeps_rule(
      "a paid share stays on the record when it's unmarked",
      rules.paid_shares_are_kept(before, after),
    )
    proved require kept_on_record

    kept_unmarkings = tx.keeps_rule(
      "an unmarking says just what happened, and is never edited or erased",
      rules.unmarkings_are_true(before, after, tx),
    )
    proved require kept_unmarkings

    // Only the tests in rules.tests skip the proof, since they break rules on purpose.
    if not tx.skips_proof {
      proved require if valid.is_valid(before) { valid.is_valid(after) }
    }
  }

  // A new release also tests these on all the rows that it starts with.
  fn invariants(before: State, after: State, edit checks: saved_state.Checks) {
    // These guards are strict enough that whatever rows pass them are valid. Each proof comes right
    // after its guard, and isn't found further down.
    checks.guard_rule("a drummer's sessions don't overlap", rules.sessions_are_apart(before, after))
    proved require if valid.has_sessions_apart(before) and checks.have_passed() {
      valid.has_sessions_apart(after)
    }

    checks.guard_rule(
      "no time at a spot is charged for twice, or left out",
      rules.lives_are_unbroken(before, after),
    )
    proved require if valid.has_unbroken_lives(before) and checks.have_passed() {
      valid.has_unbroken_lives(after)
    }

    kept_paid_charges = checks.keeps_rule(
      "nothing is paid toward a canceled charge",
      rules.paid_charges_stand(before, after),
    )
    proved require kept_paid_charges

    kept_debts = checks.keeps_rule(
      "a paid share is one that was owed",
      rules.only_debts_are_paid(before, after),
    )
    proved require kept_debts
  }
}

// Whether anyone but this user goes by this name, however it's capitalized or spaced.
pub fn State.has_namesake(self, user_id: Str, name: Str) -> Bool {
  for row in @names.all() {
    if row.key() != user_id and names.key_of(row.value()) == names.key_of(name) { return true }
  }

  false
}

// Whether the same drummer has another session that shares a minute with this one.
pub fn State.overlaps_another(self, id: Str, session: Session) -> Bool {
  claim result == any other_id: Text {
    other_id != id and @sessions.row(other_id) is some(other) and valid.clash(session, other)
  }

  for row in @sessions
      .all_by(it => it.start)
      .from(session.start - longest_session)
      .before(session.end()) {
    other = row.value()
    if row.key() != id and other.drummer_id == session.drummer_id and other.end() > session.start {
      return true
    }
  }

  false
}

pub fn State.has_waiting_payment(self, payer_id: Str, payee_id: Str) -> Bool {
  claim result == any id: Text {
    @payments.row(id) is some(it)
      and it.payer_id == payer_id
      and it.payee_id == payee_id
      and it.steps.is_empty()
  }

  @payments.count_by(it => it.waiting, (payer_id, payee_id)) > 0
}

// How many payments there have ever been from this payer to this payee.
pub fn State.payment_count(self, payer_id: Text, payee_id: Text) -> Int {
  @payments.count_by(it => it.pair, (payer_id, payee_id))
}

pub fn State.is_frozen(self, session_id: Str) -> Bool {
  @charges.count_by(it => it.session, session_id) > 0
}

// Any session that a charge has used is frozen, even if the charge has been canceled since.
pub proof fn using_a_session_freezes_it(db: State, charge_id: Text, at: Size) {
  claim if db.charges.row(charge_id) is some(charge) and at < charge.uses.size {
    db.is_frozen(charge.uses[at].session_id)
  }
}
