// One charge, with all that's needed to check it.
import calls
import icons { Icon }
import locale
import extra/data_table { column }
import widgets/dialog
import ../../src/account
import ../../src/cancellations
import ../../src/charges { Canceled, Receipt, UseRow }
import ../../src/paid_shares
import ./layout { Shell, Stat }
import ./net_changes { NetChanges }
import ./paid_share_list { PaidShareList, ShareMarkingTable }
import ./stakes { DrummerName, StakeTable }
import ./wording { hours, money }

view ReceiptScreen(id: Text) at "/charges/{id}" in Shell {
  live me = await Server.account.me()
  live receipt = await Server.charges.receipt(id)
  live paid = await Server.paid_shares.for_charge(id)
  live row = @receipt.row

  <title>"Who wore out the {@row.name}"</title>
  <header>
    <hgroup>
      <h1>"{@row.name}, replaced {locale.moment_date(@row.replaced)}"</h1>
      <p>
        if not @row.model.is_blank() { "{@row.model} · " }
        "On the kit from {locale.date_time(@receipt.installed)} to {locale.date_time(@row.replaced)}"
      </p>
    </hgroup>
    if @me.is_keeper and not @row.is_canceled { <CancelButton receipt={@receipt}/> }
  </header>
  if @receipt.canceled is some(canceled) {
    <CanceledNotice canceled={canceled} receipt={@receipt} is_keeper={@me.is_keeper}/>
  }
  <dl class="stats">
    <Stat label="Your share" value={money(@row.my_amount, @me.currency)} hint=""/>
    <Stat
      label="It lasted"
      value={hours(@row.minutes)}
      hint="over {@receipt.uses.size.with_noun("session", "sessions")}"
    />
    <Stat
      label="The new one"
      value={money(@row.price, @me.currency)}
      hint="was bought by {@row.buyer}"
    />
  </dl>
  <div class="columns">
    <section>
      <h2>"Who wore it out"</h2>
      <StakeTable stakes={@receipt.stakes} currency={@me.currency}/>
      <p class="muted">
        "Recorded by {@receipt.recorded_by}."
        if @receipt.reported_by is some(reporter) {
          " {reporter} reported the break, and pays nothing extra for that."
        }
      </p>
      if not @row.is_canceled {
        <p>"To see who should pay whom, go to " <a href="/charges">"the balances"</a> "."</p>
      }
    </section>
    if not @paid.is_empty() {
      <PaidShareList charge_id={id} shares={@paid} me={@me}/>
    }
  </div>
  if not @receipt.share_markings.is_empty() {
    <section>
      <h2>"Record of payments"</h2><ShareMarkingTable markings={@receipt.share_markings}/>
    </section>
  }
  <NetChanges changes={@receipt.net_changes}/>
  if not @receipt.late_uses.is_empty() {
    <section>
      <h2>"Logged too late to count"</h2>
      <p class="muted">
        if @receipt.cancel_refusal is some(reason) {
          "These can't be taken in as things stand. {reason}"
        } else {
          "To take these in, a keeper can cancel the charge and record it again."
        }
      </p>
      <UseTable uses={@receipt.late_uses} label="Late sessions"/>
    </section>
  }
  if not @receipt.uses.is_empty() {
    <section>
      <h2>"The sessions that counted"</h2>
      <UseTable uses={@receipt.uses} label="Sessions that counted"/>
    </section>
  }
}

view CancelButton(receipt: Receipt) {
  fn cancel() {
    if receipt.cancel_refusal is some(reason) { fail calls.invalid(reason) }
    is_sure = await dialog.confirm(
      "Cancel this charge?",
      detail: "Nobody will owe anything for it, and the old piece goes back on the kit, with any report that it had. Its sessions stay frozen. Payments stay too, so the balances will move.",
      accept: "Cancel the charge",
      decline: "Keep it",
      is_destructive: true,
    )
    if is_sure { await Server.cancellations.cancel(receipt.row.id) }
  }

  <button on.click={await cancel()}>"Cancel this charge"</button>
}

view CanceledNotice(canceled: Canceled, receipt: Receipt, is_keeper: Bool) {
  <div class="alert warning">
    <Icon name={icons.ban}/>
    <p>
      "{canceled.keeper} canceled this on {locale.moment_date(canceled.at)}, so nothing is owed for it. "
      if is_keeper and canceled.may_redo {
        <a href="/kit/{receipt.spot_id}/replace?redo={receipt.row.id}">"Record it again"</a>
      }
    </p>
  </div>
}

view UseTable(uses: List<UseRow>, label: Str) {
  live columns = [
    column("start", "Began"),
    column("drummer.name", "Drummer"),
    column("minutes", "On this piece", cell_class: "card-top"),
  ]
  live table = data_table.table(uses, use => use.session_id, @columns, default_sort: "-start")

  <data_table.Table table={@table} label={label}>
    view cell(use, field) {
      match field {
        "start" => <a class="row-link" href="/sessions/{use.session_id}">
          {locale.date_time(use.start)}
        </a>
        "drummer.name" => <DrummerName drummer={use.drummer}/>
        else => "{hours(use.minutes)}"
      }
    }
  </data_table.Table>
  if @table.page_count > 1 { <data_table.Footer table={@table}/> }
}
