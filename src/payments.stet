// What one drummer has paid another. The money itself changes hands outside the app.
import calls
import fields
import extra/data_table { Query, ServerPage }
import server/backend { Tx, User }
import ../share/plan_lines { LineStamp }
import ../share/prices { Amount }
import ../share/roster { Drummer }
import ./access
import ./account
import ./drummers { drummer }
import ./rows { Payment, Step, StepKind }
import ./state { State }

pub data NewPayment { payer_id: Text, payee_id: Text, amount: Amount }

// Returns the payment's id. If the form was filled in from a line of the plan, `line` is the stamp
// that it had then.
export mutation record(
  edit db: State,
  edit tx: Tx,
  entered: NewPayment,
  line: LineStamp? = none,
) -> Text {
  // What's saved is what was entered.
  claim if succeeds {
    db.payments.row(result) is some(saved)
      and saved.payer_id == entered.payer_id
      and saved.payee_id == entered.payee_id
      and saved.amount == entered.amount
      and db.payments.differs_only_at((old db).payments, result)
  }

  // Once a line has had a payment, its form adds none between its two people, in either direction.
  claim if succeeds and line is some(opened) {
    opened.payment_count == (old db).payment_count(opened.payer_id, opened.payee_id)
      or (db.payments.row(result) is some(saved) and any id in [saved.payer_id, saved.payee_id] {
        id != opened.payer_id and id != opened.payee_id
      })
  }

  if line is some(opened) { check_line(db, opened, entered) }
  check_allowed(db, tx, entered)
  save(edit db, edit tx, entered)
}

// A line's form can be changed to name other people, and is then like any other.
fn check_line(db: State, line: LineStamp, entered: NewPayment) {
  LineStamp { payer_id, payee_id, payment_count } = line
  is_between_them = (entered.payer_id == payer_id and entered.payee_id == payee_id)
    or (entered.payer_id == payee_id and entered.payee_id == payer_id)
  if is_between_them and db.payment_count(payer_id, payee_id) != payment_count {
    (payer, payee) = (account.name_of(db, payer_id), account.name_of(db, payee_id))
    fail calls.invalid(
      "A payment from {payer} to {payee} has been recorded since this form opened, so it records nothing between them. For a second payment, use “Record a payment”."
    )
  }
}

// Fails unless the user may record this payment just now.
pub fn check_allowed(db: State, tx: Tx, entered: NewPayment) {
  NewPayment { payer_id, payee_id, .. } = entered
  if not access.may_record(tx.user_id, tx.role, payer_id, payee_id) {
    fail calls.forbidden("Only the payer, the payee or a keeper can record a payment.")
  }

  if payer_id == payee_id {
    fail calls.invalid("Choose someone other than the payer.", field: "payee_id")
  }

  check_person(db, payer_id, "payer_id")
  check_person(db, payee_id, "payee_id")
  if db.has_waiting_payment(payer_id, payee_id) {
    fail calls.invalid(
      "A payment from this payer to this payee is already waiting. That has to be confirmed, declined or withdrawn first."
    )
  }
}

// Saves a payment that has passed `check_allowed`, and returns its id.
pub fn save(edit db: State, edit tx: Tx, entered: NewPayment) -> Text {
  // The store counts no higher than 2^50.
  claim db.payment_count(entered.payer_id, entered.payee_id)
    >= min((old db).payment_count(entered.payer_id, entered.payee_id) + 1, 1 << 50)

  NewPayment { payer_id, payee_id, amount } = entered
  var steps = List<Step>()
  if access.may_confirm(tx.user_id, tx.role, payer_id, payee_id) {
    steps.push(Step { kind: :confirmed, taken_by: tx.user_id, taken: tx.now })
  }

  id = tx.new_id()
  db.payments.insert(id, Payment {
    payer_id,
    payee_id,
    amount,
    recorded_by: tx.user_id,
    recorded: tx.now,
    steps,
  })

  id
}

fn check_person(db: State, id: Str, field: Str) {
  if not access.may_be_in_payment(db, id) {
    fail calls.invalid("Choose someone who has logged a session or bought a piece.", field: field)
  }
}

fn is_in_turn(payment: Payment, kind: StepKind) -> Bool {
  if kind is :reversed { payment.latest_step() == :confirmed } else { payment.steps.is_empty() }
}

// Confirms, declines, withdraws or reverses a payment. Its people and amount never change, so the
// id is enough to say what was agreed to.
export mutation take_step(edit db: State, edit tx: Tx, id: Text, kind: StepKind) {
  claim if succeeds { db.payments.row(id)?.steps.last()?.kind == kind }
  claim db.payments.differs_only_at((old db).payments, id)

  // Repeating the latest step changes nothing.
  claim if (old db).payments.row(id)?.steps.last()?.kind == kind { identical(db, old db) }

  var payment = access.payment_to_change(db, tx, id, kind)
  if payment.latest_step() == kind { return }
  if not is_in_turn(payment, kind) {
    latest = payment.latest_step() else fail calls.invalid("That payment hasn't been confirmed.")
    fail calls.invalid("That payment has already been {latest.name}.")
  }

  payment.steps.push(Step { kind, taken_by: tx.user_id, taken: tx.now })
  db.payments.put(id, payment)
}

pub data StepRow { kind: StepKind, taken_by: Text, taken: Moment }

// `steps` has those that came after it was recorded, oldest first, and `offered` has those that the
// user may take next.
pub data PaymentRow {
  key id: Text,
  payer: Drummer,
  payee: Drummer,
  amount: Amount,
  recorded_by: Text,
  recorded: Moment,
  steps: List<StepRow>,
  offered: List<StepKind>,
}

pub StepRow is fields.Fields
pub PaymentRow is fields.Fields

fn row_of(user: User, db: State, id: Str, payment: Payment) -> PaymentRow {
  PaymentRow {
    id,
    payer: drummer(db, payment.payer_id),
    payee: drummer(db, payment.payee_id),
    amount: payment.amount,
    recorded_by: account.name_of(db, payment.recorded_by),
    recorded: payment.recorded,
    steps: payment.steps.map(step => StepRow {
      kind: step.kind,
      taken_by: account.name_of(db, step.taken_by),
      taken: step.taken,
    }),
    offered: StepKind.all.filter(kind => {
      is_in_turn(payment, kind) and access.step_refusal(user.id, user.role, payment, kind) is none
    }),
  }
}

// All payments, newest first, a page at a time.
export query list(user: User, db: State, query: Query) -> ServerPage<PaymentRow> {
  page = query.page_of(db.payments.all().reversed().to_list())
  ServerPage {
    rows: page.rows.map(((id, payment)) => row_of(user, db, id, payment)),
    total: page.total,
    query,
  }
}

// The payments that wait, newest first.
export query waiting(user: User, db: State) -> List<PaymentRow> {
  found = db.payments.all_by(it => it.waiting).to_list().sorted_by(((id, _)) => copy id)
  found.reversed().map(((id, payment)) => row_of(user, db, id, payment))
}
