// Everything that has been replaced.
import locale
import extra/data_table { column }
import ../../share/prices { Currency }
import ../../src/account
import ../../src/charges { ChargeRow }
import ../../src/paid_shares
import ./debts { Balances, DebtList }
import ./layout { Shell }
import ./wording { hours, money }

view ChargesScreen() at "/charges" in Shell {
  live me = await Server.account.me()
  live outstanding = await Server.paid_shares.outstanding()
  live all = await Server.charges.list(none)

  <title>"Charges"</title>
  <header>
    <hgroup>
      <h1>"Charges"</h1><p>"Each share is owed to whoever bought the replacement."</p>
    </hgroup>
  </header>
  <dl class="stats"><Balances outstanding={@outstanding} me={@me}/></dl>
  <section>
    <h2>"Still to settle"</h2>
    if @outstanding.is_empty() {
      <p class="muted">"Everyone is paid up."</p>
    } else {
      <DebtList debts={@outstanding} me={@me} is_itemized={true}/>
    }
  </section>
  <section>
    <h2>"What has been replaced"</h2>
    <ChargeTable rows={@all} currency={@me.currency}/>
  </section>
}

pub view ChargeTable(rows: List<ChargeRow>, currency: Currency) {
  live columns = [
    column("name", "Piece"),
    column("replaced", "Replaced"),
    column("buyer", "Bought by", cell_class: "wide-only"),
    column("minutes", "Lasted"),
    column("price", "Price"),
    column("my_amount", "Your share", cell_class: "card-top"),
  ]
  live table = data_table.table(rows, row => row.id, @columns, default_sort: "-replaced")

  <data_table.Table table={@table} label="Charges" empty="Nothing has given out yet.">
    view cell(row, field) {
      match field {
        "name" => {
          <a class="row-link" href="/charges/{row.id}">{row.name}</a>
          if row.is_canceled { <span class="badge trailing">"Canceled"</span> }
          if row.late_count > 0 {
            <span class="badge warning trailing">
              {row.late_count.with_noun("late session", "late sessions")}
            </span>
          }
          if not row.model.is_blank() { <small class="muted model">{row.model}</small> }
        }
        "replaced" => "{locale.moment_date(row.replaced)}"
        "buyer" => "{row.buyer}"
        "minutes" => "{hours(row.minutes)}"
        "price" => "{money(row.price, currency)}"
        else => <strong>{money(row.my_amount, currency)}</strong>
      }
    }
  </data_table.Table>
  if @table.page_count > 1 { <data_table.Footer table={@table}/> }
}
