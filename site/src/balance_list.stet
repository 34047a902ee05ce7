// Where each drummer stands with the room.
import locale
import extra/data_table { column }
import ../../share/prices { Currency, Money }
import ../../src/balances { Balance, Item }
import ./layout { Stat }
import ./stakes { DrummerName }
import ./wording { money, signed_money }

// The viewer's own, as one figure for a `<dl class="stats">`.
pub view Headline(balance: Money, currency: Currency) {
  <Stat
    label={
      if balance < 0 { "You owe" } else if balance > 0 { "You're owed" } else { "You're square" }
    }
    value={money(balance.abs(), currency)}
    hint="after all charges and confirmed payments"
  />
}

pub view BalanceList(everyone: List<Balance>, currency: Currency) {
  <section class="balances">
    <h2>"Balances"</h2>
    if everyone.is_empty() {
      <p class="muted">"Nobody has played or bought anything yet."</p>
    }
    for balance in everyone key balance.drummer.id {
      <details>
        <summary>
          <DrummerName drummer={balance.drummer}/>
          <small class="muted">
            if balance.amount < 0 {
              "owes"
            } else if balance.amount > 0 {
              "is owed"
            } else {
              "is square"
            }
          </small>
          <strong class="number">{signed_money(balance.amount, currency)}</strong>
        </summary>
        <ItemTable
          items={balance.items}
          label="Balance of {balance.drummer.name}"
          currency={currency}
        />
      </details>
    }
  </section>
}

view ItemTable(items: List<Item>, label: Str, currency: Currency) {
  live columns = [
    column("name", "For", sortable: false),
    column("date", "Date"),
    column("amount", "Amount"),
  ]
  live table = data_table.table(items, item => item.id, @columns, default_sort: "date")

  <data_table.Table
    table={@table}
    label={label}
    empty="No charge or payment counts toward this."
    cards={false}
  >
    view cell(item, field) {
      match field {
        "name" => match item.source {
          :charge => <a class="row-link" href="/charges/{item.id}">{item.name}</a>
          :payment_made => "Payment to {item.name}"
          :payment_received => "Payment from {item.name}"
        }
        "date" => "{locale.moment_date(item.date)}"
        else => "{signed_money(item.amount, currency)}"
      }
    }
  </data_table.Table>
  if @table.page_count > 1 { <data_table.Footer table={@table}/> }
}
