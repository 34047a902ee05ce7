// Where a payment is recorded.
import widgets/dialog
import ../../share/plan_lines { LineStamp }
import ../../share/prices { Money }
import ../../share/roster { Drummer }
import ../../src/account { Me }
import ../../src/payments
import ./layout { Field, FormButtons }

// What the form starts with, and the line of the plan that it came from.
pub data Prefill {
  payer_id: Text,
  payee_id: Text = "",
  amount: Money? = none,
  line: LineStamp? = none,
}

pub view PaymentDialog(prefill: Prefill, people: List<Drummer>, me: Me, on.close) {
  <dialog.Dialog aria-label="Record a payment" on.close={on.close()}>
    <form
      on.submit={
        // allow(unchecked-edit): This adds a payment, and the server checks the line that it's for.
        _ = await Server.payments.record(form, line: prefill.line)
        await on.close()
      }
    >
      <h2>"Record a payment"</h2>
      <div class="pair">
        <PersonField label="Paid by" people={people} name="payer_id" value={prefill.payer_id}/>
        <PersonField label="Paid to" people={people} name="payee_id" value={prefill.payee_id}/>
      </div>
      <Field
        label="Amount ({me.currency.code})"
        name="amount"
        value={prefill.amount}
        inputmode="decimal"
        autocomplete="off"
        required
      />
      <p class="muted">
        "A payment that you made counts once the person you paid, or a keeper other than you, confirms it. Any other counts at once."
      </p>
      <FormButtons accept="Record it" on.cancel={on.close()}/>
    </form>
  </dialog.Dialog>
}

view PersonField(label: Str, people: List<Drummer>, ...select) {
  <div>
    <label>
      {label}
      <select required ...>
        <option value="">"Choose someone"</option>
        for person in people { <option value={person.id}>{person.name}</option> }
      </select>
    </label>
  </div>
}
