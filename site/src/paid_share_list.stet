// A charge's shares that an earlier release marked as paid, and the record of that.
import locale
import extra/data_table { column }
import widgets/dialog
import ../../src/account { Me }
import ../../src/paid_shares { PaidRow, ShareMarking }
import ./stakes { DrummerName, color_of }
import ./wording { money }

pub view PaidShareList(charge_id: Text, shares: List<PaidRow>, me: Me) {
  <section>
    <h2>"Marked as paid"</h2>
    <ul class="list debts">
      for share in shares key share.debtor.id {
        <ShareRow charge_id={charge_id} share={share} me={me}/>
      }
    </ul>
    <p class="muted">"These shares count in nobody's balance."</p>
  </section>
}

fn title_of(share: PaidRow, me: Me) -> Text {
  debtor = if share.debtor.id == me.id { "You" } else { share.debtor.name[..] }
  buyer = if share.buyer.id == me.id { "you" } else { share.buyer.name[..] }
  "{debtor} paid {buyer}"
}

view ShareRow(charge_id: Text, share: PaidRow, me: Me) {
  live title = title_of(share, me)

  fn mark_unpaid() {
    is_sure = await dialog.confirm(
      "Mark this share as unpaid?",
      detail: "It will count in both balances, and can't be marked as paid again. If the money did change hands, record that as a payment.",
      accept: "Mark it unpaid",
      decline: "Keep it",
      is_destructive: true,
    )
    if is_sure {
      await Server.paid_shares.mark_unpaid(charge_id, share.debtor.id)
    }
  }

  <li>
    <div>
      <span class="drummer color-{color_of(share.debtor)}">{@title}</span>
      <small>"Marked by {share.marked_by} on {locale.moment_date(share.marked)}"</small>
    </div>
    if share.may_unmark {
      <button class="small ghost" aria-label="Mark unpaid: {@title}" on.click={await mark_unpaid()}>
        "Mark unpaid"
      </button>
    }
    <strong class="number success">{money(share.amount, me.currency)}</strong>
  </li>
}

pub view ShareMarkingTable(markings: List<ShareMarking>) {
  live columns = [
    column("marked", "When", sortable: false),
    column("debtor.name", "Whose share", sortable: false),
    column("is_paid", "Marked as", sortable: false),
    column("marked_by", "By", sortable: false),
  ]
  live table = data_table.table(markings, line => "{line.debtor.id} {line.id}", @columns)

  <data_table.Table table={@table} label="Record of payments">
    view cell(line, field) {
      match field {
        "marked" => "{locale.date_time(line.marked)}"
        "debtor.name" => <DrummerName drummer={line.debtor}/>
        "is_paid" => "{if line.is_paid { "Paid" } else { "Unpaid" }}"
        else => "{line.marked_by}"
      }
    }
  </data_table.Table>
  if @table.page_count > 1 { <data_table.Footer table={@table}/> }
}
