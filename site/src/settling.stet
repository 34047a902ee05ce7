// Who should pay whom.
import ../../src/account { Me }
import ../../src/plan { Line }
import ./stakes { color_of }
import ./wording { money }

pub view Plan(lines: List<Line>, me: Me) {
  <section>
    <h2>"Who should pay whom"</h2>
    if lines.is_empty() {
      <p class="muted">"Everyone is square."</p>
    } else {
      <ul class="list debts plan">
        for line in lines key (line.payer.id, line.payee.id) {
          <li>
            <div>
              <span class="drummer color-{color_of(line.payer)}">{wording_of(line, me)}</span>
            </div>
            <strong class="number">{money(line.amount, me.currency)}</strong>
          </li>
        }
      </ul>
    }
  </section>
}

fn wording_of(line: Line, me: Me) -> Text {
  if line.payer.id == me.id { return "You pay {line.payee.name}" }
  "{line.payer.name} pays {if line.payee.id == me.id { "you" } else { line.payee.name[..] }}"
}
