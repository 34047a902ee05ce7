// Who owes what, and who has paid. The money itself changes hands outside the app.
import server/backend { Tx, User }
import ../share/prices { Money }
import ./access
import ./account
import ./drummers { Drummer, drummer }
import ./rows { Charge, Payment }
import ./state { State }

// One share of one charge.
pub data Item { key charge_id: Text, name: Text, amount: Money }

pub data Paid { marked_by: Text, marked: Moment }

// What one drummer owes another, or has paid them.
pub data Debt { debtor: Drummer, creditor: Drummer, items: List<Item>, paid: Paid?, may_mark: Bool }

// Gives a debt of one item for each share that's owed.
fn debts_in(user: User, db: State, charge_id: Str, charge: Charge) -> List<Debt> {
  if not charge.stands() { return [] }
  charge.shares.filter(share => charge.is_owed_by(share.drummer_id)).map(share => Debt {
    debtor: drummer(db, share.drummer_id),
    creditor: drummer(db, charge.buyer_id),
    items: [Item { charge_id, name: charge.name, amount: share.amount }],
    paid: db.payments.get((charge_id, share.drummer_id)).map(payment => Paid {
      marked_by: account.name_of(db, payment.marked_by),
      marked: payment.marked,
    }),
    may_mark: access.payment_refusal(user.id, user.role, charge, share.drummer_id) is none,
  })
}

export query for_charge(user: User, db: State, id: Text) -> List<Debt> {
  debts_in(user, db, id, access.charge(db, id))
}

// All that's unpaid in the room, with one debt for each debtor and creditor.
export query outstanding(user: User, db: State) -> List<Debt> {
  var by_pair = Map<(Text, Text), Debt>()
  for row in db.charges.all() {
    for debt in debts_in(user, db, row.key(), row.value()) {
      if debt.paid is not none { continue }
      edit gathered =
        by_pair.get_or_insert((debt.debtor.id, debt.creditor.id), Debt { ..debt, items: [] })
      gathered.items.extend(debt.items)
    }
  }

  by_pair.values()
}

// The page names the charges that it showed, so one that has been made since isn't marked with
// them.
export mutation set_paid(
  edit db: State,
  edit tx: Tx,
  debtor_id: Text,
  charge_ids: List<Text>,
  is_paid: Bool,
) {
  // It marks all that was asked for, and nothing else.
  claim if succeeds {
    every id in charge_ids { (db.payments.row((id, debtor_id)) is not none) == is_paid }
  }

  claim every id: Text {
    every other_id: Text {
      (other_id == debtor_id and charge_ids.has(id))
        or db.payments.row((id, other_id)) == (old db).payments.row((id, other_id))
    }
  }

  for charge_id in charge_ids {
    access.check_payment(db, tx, charge_id, debtor_id)
    if not is_paid {
      db.payments.remove((charge_id, debtor_id))
    } else if not db.payments.has((charge_id, debtor_id)) {
      db.payments.insert((charge_id, debtor_id), Payment { marked_by: tx.user_id, marked: tx.now })
    }
  }
}
