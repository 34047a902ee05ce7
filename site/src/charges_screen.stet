// Where everyone stands, and everything that has been replaced.
import locale
import extra/data_table { Query, column }
import ../../share/prices { Currency }
import ../../src/account
import ../../src/balances
import ../../src/charges { ChargeRow }
import ../../src/payments
import ../../src/plan
import ./balance_list { BalanceList, Headline }
import ./layout { Shell }
import ./payment_list { PaymentTable }
import ./settling { Plan }
import ./wording { hours, money }

// `page` and `page_size` are those of the payments, which the server sends a page at a time.
view ChargesScreen(edit page: Int = 1, edit page_size: Int = 10) at "/charges" in Shell {
  live me = await Server.account.me()
  live everyone = await Server.balances.everyone()
  live lines = await Server.plan.lines()
  live waiting = await Server.payments.waiting()
  live found = await Server.payments.list(Query { page: @page, page_size: @page_size })
  live all = await Server.charges.list(none)
  live mine = @everyone.first_where(it => it.drummer.id == @me.id)?.amount else 0

  <title>"Charges"</title>
  <header>
    <hgroup>
      <h1>"Charges"</h1><p>"Your shares, purchases and payments add up to one balance."</p>
    </hgroup>
  </header>
  <dl class="stats"><Headline balance={@mine} currency={@me.currency}/></dl>
  <div class="columns">
    <Plan lines={@lines} waiting={@waiting} people={@everyone.map(it => copy it.drummer)} me={@me}/>
    <BalanceList everyone={@everyone} currency={@me.currency}/>
  </div>
  <section>
    <h2>"Payments"</h2>
    <PaymentTable
      found={@found}
      query={Query { page: @page, page_size: @page_size }}
      currency={@me.currency}
      on.query={(@page, @page_size) = (value.page, value.page_size)}
    />
  </section>
  <section>
    <h2>"What has been replaced"</h2>
    <ChargeTable rows={@all} currency={@me.currency}/>
  </section>
}

pub view ChargeTable(rows: List<ChargeRow>, currency: Currency) {
  live columns = [
    column("name", "Piece"),
    column("replaced", "Replaced"),
    column("buyer", "Bought by", cell_class: "wide-only"),
    column("minutes", "Lasted"),
    column("price", "Price"),
    column("my_amount", "Your share", cell_class: "card-top"),
  ]
  live table = data_table.table(rows, row => row.id, @columns, default_sort: "-replaced")

  <data_table.Table table={@table} label="Charges" empty="Nothing has given out yet.">
    view cell(row, field) {
      match field {
        "name" => {
          <a class="row-link" href="/charges/{row.id}">{row.name}</a>
          if row.is_canceled { <span class="badge trailing">"Canceled"</span> }
          if row.late_count > 0 {
            <span class="badge warning trailing">
              {row.late_count.with_noun("late session", "late sessions")}
            </span>
          }
          if not row.model.is_blank() { <small class="muted model">{row.model}</small> }
        }
        "replaced" => "{locale.moment_date(row.replaced)}"
        "buyer" => "{row.buyer}"
        "minutes" => "{hours(row.minutes)}"
        "price" => "{money(row.price, currency)}"
        else => <strong>{money(row.my_amount, currency)}</strong>
      }
    }
  </data_table.Table>
  if @table.page_count > 1 { <data_table.Footer table={@table}/> }
}
