// The shares that an earlier release marked as paid. Payments have taken the place of that, so
// these can only be shown, and marked as unpaid.
import fields
import server/backend { Tx, User }
import ../share/prices { Money }
import ../share/roster { Drummer }
import ./access
import ./account
import ./drummers { drummer }
import ./rows { PaidShare, ShareUnmarking }
import ./state { State }

pub data PaidRow {
  debtor: Drummer,
  buyer: Drummer,
  amount: Money,
  marked_by: Text,
  marked: Moment,
  may_unmark: Bool,
}

export query for_charge(user: User, db: State, id: Text) -> List<PaidRow> {
  charge = access.charge(db, id)
  charge.shares.filter_map(share => {
    paid = try db.paid_shares.get((id, share.drummer_id))
    PaidRow {
      debtor: drummer(db, share.drummer_id),
      buyer: drummer(db, charge.buyer_id),
      amount: share.amount,
      marked_by: account.name_of(db, paid.marked_by),
      marked: paid.marked,
      may_unmark: access.share_refusal(user.id, user.role, charge, share.drummer_id) is none,
    }
  })
}

export mutation mark_unpaid(edit db: State, edit tx: Tx, charge_id: Text, debtor_id: Text) {
  // It unmarks the share that was asked for, and no other.
  claim if succeeds { db.paid_shares.row((charge_id, debtor_id)) is none }
  claim db.paid_shares.differs_only_at((old db).paid_shares, (charge_id, debtor_id))

  access.check_share(db, tx, charge_id, debtor_id)
  paid = db.paid_shares.get((charge_id, debtor_id)) else return
  unmarking = ShareUnmarking { paid, unmarked_by: tx.user_id, unmarked: tx.now }
  db.unmarkings.insert((charge_id, debtor_id, tx.new_id()), unmarking)
  db.paid_shares.remove((charge_id, debtor_id))
}

// One line of a charge's record, which says that a share was marked as paid or as unpaid. Its id is
// only unique for that debtor.
pub data ShareMarking { id: Text, debtor: Drummer, is_paid: Bool, marked_by: Text, marked: Moment }

pub ShareMarking is fields.Fields

// Every marking and unmarking of a charge's shares, oldest first.
pub fn markings(db: State, charge_id: Str) -> List<ShareMarking> {
  var lines = List<ShareMarking>()
  for ((_, debtor_id), paid) in db.paid_shares.all().under(charge_id).to_list() {
    lines.push(paid_line(db, debtor_id, paid))
  }

  for ((_, debtor_id, id), unmarking) in db.unmarkings.all().under(charge_id).to_list() {
    lines.push(paid_line(db, debtor_id, unmarking.paid))
    lines.push(ShareMarking {
      id,
      debtor: drummer(db, debtor_id),
      is_paid: false,
      marked_by: account.name_of(db, unmarking.unmarked_by),
      marked: unmarking.unmarked,
    })
  }

  lines.sorted_by(line => (copy line.id, line.marked))
}

fn paid_line(db: State, debtor_id: Str, paid: PaidShare) -> ShareMarking {
  ShareMarking {
    id: paid.id,
    debtor: drummer(db, debtor_id),
    is_paid: true,
    marked_by: account.name_of(db, paid.marked_by),
    marked: paid.marked,
  }
}
