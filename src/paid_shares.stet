// Who owes what, and who has paid. The money itself changes hands outside the app.
import fields
import server/backend { Tx, User }
import ../share/prices { Money }
import ./access
import ./account
import ./drummers { Drummer, drummer }
import ./rows { Charge, PaidShare, Unmarking }
import ./state { State }

// One share of one charge.
pub data Item { key charge_id: Text, name: Text, amount: Money }

pub data Paid { marked_by: Text, marked: Moment }

// What one drummer owes another, or has paid them.
pub data Debt { debtor: Drummer, creditor: Drummer, items: List<Item>, paid: Paid?, may_mark: Bool }

// The cents that one drummer still owes another for one charge, going by the saved rows.
spec fn owed_for(
  db: State,
  charge_id: Str,
  charge: Charge,
  debtor_id: Str,
  creditor_id: Str,
) -> Int {
  is_due = charge.canceled is none
    and charge.buyer_id == creditor_id
    and debtor_id != creditor_id
    and db.paid_shares.row((charge_id, debtor_id)) is none
  charge.shares.sum(share => if is_due and share.drummer_id == debtor_id and share.amount > 0 {
    share.amount.units
  } else {
    0
  })
}

spec fn cents_in(debt: Debt) -> Int { debt.items.sum(item => item.amount.units) }

// The cents that a list shows one drummer as still owing another.
spec fn shown_as_owed(debts: [Debt], debtor_id: Str, creditor_id: Str) -> Int {
  debts.sum(
    debt => if debt.paid is none
        and debt.debtor.id == debtor_id
        and debt.creditor.id == creditor_id {
      cents_in(debt)
    } else {
      0
    }
  )
}

// Gives a debt of one item for each share that's owed.
fn debts_in(user: User, db: State, charge_id: Str, charge: Charge) -> List<Debt> {
  claim every debtor_id: Text {
    every creditor_id: Text {
      shown_as_owed(result, debtor_id, creditor_id)
        == owed_for(db, charge_id, charge, debtor_id, creditor_id)
    }
  }

  if not charge.stands() { return [] }
  charge.shares.filter(share => charge.is_debt(share)).map(share => Debt {
    debtor: drummer(db, share.drummer_id),
    creditor: drummer(db, charge.buyer_id),
    items: [Item { charge_id, name: charge.name, amount: share.amount }],
    paid: db.paid_shares.get((charge_id, share.drummer_id))
      .map(paid => Paid { marked_by: account.name_of(db, paid.marked_by), marked: paid.marked }),
    may_mark: access.share_refusal(user.id, user.role, charge, share.drummer_id) is none,
  })
}

export query for_charge(user: User, db: State, id: Text) -> List<Debt> {
  debts_in(user, db, id, access.charge(db, id))
}

// The page names the charges that it showed, so one that has been made since isn't marked with
// them.
export mutation set_paid(
  edit db: State,
  edit tx: Tx,
  debtor_id: Text,
  charge_ids: List<Text>,
  is_paid: Bool,
) {
  // It marks all that was asked for, and nothing else.
  claim if succeeds {
    every id in charge_ids { (db.paid_shares.row((id, debtor_id)) is not none) == is_paid }
  }

  claim every id: Text {
    every other_id: Text {
      (other_id == debtor_id and charge_ids.has(id))
        or db.paid_shares.row((id, other_id)) == (old db).paid_shares.row((id, other_id))
    }
  }

  // A charge can be large, and other changes wait for this one, so each is only read once.
  distinct_ids = Set.of(charge_ids)
  for charge_id in distinct_ids {
    invariant every id in charge_ids {
      _rest.has(id) or (db.paid_shares.row((id, debtor_id)) is not none) == is_paid
    }

    // No payment has been edited, and each that has gone is on the record, as `State.rules` asks.
    invariant every id: Text {
      every other_id: Text {
        identical(db.paid_shares.row((id, other_id)), (old db).paid_shares.row((id, other_id)))
          or if is_paid {
            (old db).paid_shares.row((id, other_id)) is none
          } else {
            db.paid_shares.row((id, other_id)) is none
              and db.unmarkings.count_in(:under((id, other_id)))
                > (old db).unmarkings.count_in(:under((id, other_id)))
          }
      }
    }

    invariant every id: Text {
      every other_id: Text {
        db.unmarkings.count_in(:under((id, other_id)))
          >= (old db).unmarkings.count_in(:under((id, other_id)))
      }
    }

    access.check_share(db, tx, charge_id, debtor_id)
    match (db.paid_shares.get((charge_id, debtor_id)), is_paid) {
      (none, true) => {
        paid = PaidShare { id: tx.new_id(), marked_by: tx.user_id, marked: tx.now }
        db.paid_shares.insert((charge_id, debtor_id), paid)
      }
      (some(paid), false) => {
        unmarking = Unmarking { paid, unmarked_by: tx.user_id, unmarked: tx.now }
        db.unmarkings.insert((charge_id, debtor_id, tx.new_id()), unmarking)
        db.paid_shares.remove((charge_id, debtor_id))
      }
      else => {}
    }
  }
}

// One line of a charge's record, which says that a share was marked as paid or as unpaid. Its id is
// only unique for that debtor.
pub data Marking { id: Text, debtor: Drummer, is_paid: Bool, marked_by: Text, marked: Moment }

pub Marking is fields.Fields

// Every marking and unmarking of a charge's shares, oldest first.
pub fn markings(db: State, charge_id: Str) -> List<Marking> {
  var lines = List<Marking>()
  for ((_, debtor_id), paid) in db.paid_shares.all().under(charge_id).to_list() {
    lines.push(paid_line(db, debtor_id, paid))
  }

  for ((_, debtor_id, id), unmarking) in db.unmarkings.all().under(charge_id).to_list() {
    lines.push(paid_line(db, debtor_id, unmarking.paid))
    lines.push(Marking {
      id,
      debtor: drummer(db, debtor_id),
      is_paid: false,
      marked_by: account.name_of(db, unmarking.unmarked_by),
      marked: unmarking.unmarked,
    })
  }

  lines.sorted_by(line => (copy line.id, line.marked))
}

fn paid_line(db: State, debtor_id: Str, paid: PaidShare) -> Marking {
  Marking {
    id: paid.id,
    debtor: drummer(db, debtor_id),
    is_paid: true,
    marked_by: account.name_of(db, paid.marked_by),
    marked: paid.marked,
  }
}
