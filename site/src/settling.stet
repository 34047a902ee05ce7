// Who should pay whom, and the payments that are on their way.
import ../../share/plan_lines { Line }
import ../../share/prices { largest_payment }
import ../../share/roster { Drummer }
import ../../src/account { Me }
import ../../src/payments { PaymentRow }
import ./everyone_paid { EveryonePaid }
import ./payment_form { PaymentDialog, Prefill }
import ./payment_list { WaitingList }
import ./stakes { color_of }
import ./wording { money }

// `people` has everyone who may be in a payment.
pub view Plan(lines: List<Line>, waiting: List<PaymentRow>, people: List<Drummer>, me: Me) {
  var prefill: Prefill? = none
  live has_taken_part = people.any(person => person.id == me.id)

  <section>
    <header>
      <h2>"Who should pay whom"</h2>
      if people.size > 1 and (@has_taken_part or me.is_keeper) {
        <button
          on.click={@prefill = Prefill { payer_id: if @has_taken_part { me.id } else { "" } }}
        >
          "Record a payment"
        </button>
      }
    </header>
    if lines.is_empty() {
      <p class="muted">"Everyone is square."</p>
    } else {
      <ul class="list debts plan">
        for line in lines key (line.payer.id, line.payee.id) {
          <LineRow line={line} me={me} on.record={@prefill = value}/>
        }
      </ul>
    }
    <EveryonePaid lines={lines} currency={me.currency}/>
    if not waiting.is_empty() { <WaitingList waiting={waiting} currency={me.currency}/> }
    if @prefill is some(prefill) {
      <PaymentDialog prefill={prefill} people={people} me={me} on.close={@prefill = none}/>
    }
  </section>
}

view LineRow(line: Line, me: Me, on.record: Prefill) {
  live title = title_of(line, me)

  <li>
    <div><span class="drummer color-{color_of(line.payer)}">{@title}</span></div>
    if line.is_offered {
      <button class="small" aria-label="Record: {@title}" on.click={on.record(prefill_of(line))}>
        "Record"
      </button>
    }
    <strong class="number">{money(line.amount, me.currency)}</strong>
  </li>
}

fn title_of(line: Line, me: Me) -> Text {
  if line.payer.id == me.id { return "You pay {line.payee.name}" }
  "{line.payer.name} pays {if line.payee.id == me.id { "you" } else { line.payee.name[..] }}"
}

// A line can be for more than one payment can, and then takes several.
fn prefill_of(line: Line) -> Prefill {
  Prefill {
    payer_id: line.payer.id,
    payee_id: line.payee.id,
    amount: min(line.amount, largest_payment),
    line: line.stamp,
  }
}
