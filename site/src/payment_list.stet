// The payments that have been recorded, and the buttons for their next steps.
import icons { Icon }
import locale
import extra/data_table { Query, ServerPage, column }
import widgets/dialog
import ../../share/prices { Currency }
import ../../src/payments { PaymentRow }
import ../../src/rows { StepKind }
import ./stakes { DrummerName }
import ./wording { money }

table verb(kind: StepKind) -> Str {
  :confirmed => "Confirm"
  :declined  => "Decline"
  :withdrawn => "Withdraw"
  :reversed  => "Reverse"
}

table title(kind: StepKind) -> Str {
  :confirmed => "Confirmed"
  :declined  => "Declined"
  :withdrawn => "Withdrawn"
  :reversed  => "Reversed"
}

view StepButtons(payment: PaymentRow, currency: Currency) {
  live summary =
    "{money(payment.amount, currency)} from {payment.payer.name} to {payment.payee.name}"

  fn take_step(kind: StepKind) {
    is_sure = kind is :confirmed
      or await dialog.confirm(
        "{verb(kind)} {@summary}?",
        detail: "This is final. The payment stays on the record, and counts for nothing.",
        accept: "{verb(kind)} it",
        decline: "Keep it",
        is_destructive: true,
      )
    if is_sure { await Server.payments.take_step(payment.id, kind) }
  }

  for kind in payment.offered {
    <button
      class="small"
      class.ghost={kind is not :confirmed}
      aria-label="{verb(kind)} {@summary}"
      on.click={await take_step(kind)}
    >
      {verb(kind)}
    </button>
  }
}

// For the payee of a payment that waits.
pub view WaitingNotice(payment: PaymentRow, currency: Currency) {
  <div class="alert warning awaited">
    <Icon name={icons.hand_coins}/>
    <div class="row">
      <p>
        "{payment.payer.name} has recorded a payment of {money(payment.amount, currency)} to you. It waits for you to confirm it."
      </p>
      <div class="row"><StepButtons payment={payment} currency={currency}/></div>
    </div>
  </div>
}

pub view WaitingList(waiting: List<PaymentRow>, currency: Currency) {
  <h3>"Waiting to be confirmed"</h3>
  <ul class="list debts waiting">
    for payment in waiting {
      <li>
        <div>
          <DrummerName drummer={payment.payer}/>
          " to {payment.payee.name}"
          <small>"Doesn't count yet"</small>
        </div>
        <StepButtons payment={payment} currency={currency}/>
        <strong class="number">{money(payment.amount, currency)}</strong>
      </li>
    }
  </ul>
}

pub view PaymentTable(
  found: ServerPage<PaymentRow>,
  query: Query,
  currency: Currency,
  on.query: Query,
) {
  live columns = [
    column("payer.name", "Payment", sortable: false),
    column("steps", "Steps", width: 380, cell_class: "wrap", has_data: false),
    column("amount", "Amount", sortable: false, cell_class: "card-top"),
    data_table.actions_column("Next step", width: 190),
  ]
  live table = data_table.table(
    found.rows,
    row => row.id,
    @columns,
    query,
    server_total: found.total,
    is_loading: found.query != query,
    on.query: on.query(value),
  )

  <data_table.Table table={@table} label="Payments" empty="No payment has been recorded yet.">
    view cell(payment, field) {
      match field {
        "payer.name" => {
          <DrummerName drummer={payment.payer}/>
          " to {payment.payee.name} "
          <Status latest={payment.steps.last()?.kind}/>
        }
        "steps" => <ol class="steps">
          <li>"Recorded by {payment.recorded_by}, {locale.date_time(payment.recorded)}"</li>
          for i, step in payment.steps key i {
            <li>"{title(step.kind)} by {step.taken_by}, {locale.date_time(step.taken)}"</li>
          }
        </ol>
        "amount" => <strong>{money(payment.amount, currency)}</strong>
        else => <StepButtons payment={payment} currency={currency}/>
      }
    }
  </data_table.Table>
  if found.total > found.rows.size { <data_table.Footer table={@table}/> }
}

view Status(latest: StepKind?) {
  <span class="badge trailing" class.warning={latest is none} class.success={latest == :confirmed}>
    if latest is some(kind) { "{title(kind)}" } else { "Waiting" }
  </span>
}
