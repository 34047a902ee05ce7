// Lists of who owes whom.
import locale
import widgets/toasts
import ../../share/prices { Money }
import ../../src/account { Me }
import ../../src/paid_shares { Debt }
import ./stakes { color_of }
import ./wording { money }

fn total(debts: [Debt]) -> Money { debts.sum(debt => debt.items.sum(item => item.amount)) }

// The viewer's own come first.
pub view DebtList(debts: List<Debt>, me: Me) {
  <ul class="list debts">
    for debt in debts.sorted_by(it => (it.debtor.id != me.id, it.creditor.id != me.id))
        key (debt.debtor.id, debt.creditor.id) {
      <DebtRow debt={debt} me={me}/>
    }
  </ul>
}

fn headline(debt: Debt, me: Me) -> Text {
  is_mine = debt.debtor.id == me.id
  debtor = if is_mine { "You" } else { debt.debtor.name[..] }
  creditor = if debt.creditor.id == me.id { "you" } else { debt.creditor.name[..] }
  verb = if debt.paid is not none { "paid" } else if is_mine { "owe" } else { "owes" }
  "{debtor} {verb} {creditor}"
}

// This isn't in the row, which may be gone by the time that Undo is pressed.
action mark_paid(debt: Debt) {
  overlap if running

  charge_ids = debt.items.map(item => copy item.charge_id)
  await Server.paid_shares.set_paid(debt.debtor.id, charge_ids, true)
  if await toasts.show_with_button("{debt.debtor.name} has paid.", "Undo", kind: :success) {
    await Server.paid_shares.set_paid(debt.debtor.id, charge_ids, false)
  }
}

view DebtRow(debt: Debt, me: Me) {
  live title = headline(debt, me)
  live charge_ids = debt.items.map(item => copy item.charge_id)

  <li>
    <div>
      <span class="drummer color-{color_of(debt.debtor)}">{@title}</span>
      if debt.paid is some(paid) {
        <small>"Marked by {paid.marked_by} on {locale.moment_date(paid.marked)}"</small>
      }
    </div>
    if debt.may_mark and debt.paid is not none {
      <button
        class="small ghost"
        aria-label="Mark unpaid: {@title}"
        on.click={await Server.paid_shares.set_paid(debt.debtor.id, @charge_ids, false)}
      >
        "Mark unpaid"
      </button>
    } else if debt.may_mark {
      <button class="small" aria-label="Mark paid: {@title}" on.click={mark_paid(debt)}>
        "Mark paid"
      </button>
    }
    <strong class="number" class.success={debt.paid is not none}>
      {money(total([debt]), me.currency)}
    </strong>
  </li>
}
