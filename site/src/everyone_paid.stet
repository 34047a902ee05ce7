// The button that records the whole plan, and the question that it asks first.
import calls { Seen }
import widgets/dialog
import widgets/toasts
import ../../share/plan_lines { Due, Line, dues_in }
import ../../share/prices { Currency, Money }
import ../../src/whole_plan
import ./layout { FormButtons }
import ./stakes { DrummerName }
import ./wording { money }

fn total_of(dues: [Due]) -> Money { dues.sum(due => Money(due.amount)) }

pub view EveryonePaid(lines: List<Line>, currency: Currency) {
  // This is a copy, or the lines could change under the keeper as they agree.
  var shown: List<Line>? = none

  // The question closes first, so that a refusal is shown beside the plan as it is now.
  action record(dues: List<Due>) {
    skip if running

    @shown = none

    // allow(unchecked-edit): These are the lines that the question opened with.
    _ = await Server.whole_plan.record(Seen.of(dues))
    toasts.show(report(dues, currency), kind: :success, duration: 10s)
  }

  if not dues_in(lines).is_empty() {
    <div class="row">
      <button class="primary" disabled={record.running} on.click={@shown = lines}>
        "Everyone has paid"
      </button>
    </div>
  }
  if @shown is some(shown) {
    <Question lines={shown} currency={currency} on.agree={record(value)} on.close={@shown = none}/>
  }
}

view Question(lines: List<Line>, currency: Currency, on.agree: List<Due>, on.close) {
  live dues = dues_in(lines)
  live left_out = lines.filter(line => line.due() is none)

  <dialog.Dialog aria-label="Has everyone paid?" on.close={on.close()}>
    <form on.submit={on.agree(@dues)}>
      <h2>"Has everyone paid?"</h2>
      <p class="muted">"Each of these will be recorded as a payment."</p>
      <ul class="list debts to-record">
        for line in lines if line.due() is not none key (line.payer.id, line.payee.id) {
          <QuestionRow line={line} currency={currency}/>
        }
        <li>
          <div>"Total"</div><strong class="number">{money(total_of(@dues), currency)}</strong>
        </li>
      </ul>
      if not @left_out.is_empty() {
        <h3>"Left out"</h3>
        <ul class="list debts left-out">
          for line in @left_out key (line.payer.id, line.payee.id) {
            <QuestionRow line={line} currency={currency}/>
          }
        </ul>
      }
      <FormButtons accept="Record {payment_count(@dues)}" on.cancel={on.close()}/>
    </form>
  </dialog.Dialog>
}

view QuestionRow(line: Line, currency: Currency) {
  <li>
    <div>
      <DrummerName drummer={line.payer}/>
      " to {line.payee.name}"
      if remark_on(line) is some(remark) { <small>{remark}</small> }
    </div>
    <strong class="number">{money(line.amount, currency)}</strong>
  </li>
}

fn remark_on(line: Line) -> Text? {
  match try line.fate {
    :recorded(due) if due.will_wait =>
      "You paid this, so it will wait for {line.payee.name} or another keeper to confirm it."
    :recorded(_) => none
    :already_waiting => "A payment from {line.payer.name} to {line.payee.name} is already waiting."
    :too_large => "It's too large, since a payment can't be for more than 100,000."
  }
}

fn payment_count(dues: [Due]) -> Text { dues.size.with_noun("payment", "payments") }

fn report(dues: [Due], currency: Currency) -> Text {
  recorded = "Recorded {payment_count(dues)}, for {money(total_of(dues), currency)}."
  own = dues.filter(due => due.will_wait)
  if own.is_empty() { return recorded }
  "{recorded} The {money(total_of(own), currency)} that you paid waits to be confirmed."
}
