// How a keeper records, in one go, that everyone has paid what the plan says.
import calls { Seen }
import server/backend { Staff, Tx, User }
import ../share/plan_lines { Due }
import ./balances
import ./payments { NewPayment }
import ./plan
import ./roles
import ./rows { Payment }
import ./state { State }

// What a keeper records counts at once, unless they're its payer.
spec fn is_saved_as(row: Payment?, due: Due, tx: Tx) -> Bool {
  row is some(saved)
    and saved.payer_id == due.stamp.payer_id
    and saved.payee_id == due.stamp.payee_id
    and saved.amount == due.amount
    and if roles.is_keeper(tx.role) {
      (saved.steps.last()?.kind == :confirmed) == (saved.payer_id != tx.user_id)
    }
}

spec fn are_saved_as(before: State, after: State, ids: [Text], dues: [Due], tx: Tx) -> Bool {
  ids.size == dues.size
    and (every i in 0..ids.size {
      before.payments.row(ids[i]) is none
        and is_saved_as(after.payments.row(ids[i]), dues[i], tx)
        and every j in 0..i { ids[j] != ids[i] }
    })
    and every id: Text {
      ids.has(id) or identical(after.payments.row(id), before.payments.row(id))
    }
}

// Returns the payments' ids, in the plan's order. Each is recorded just as one that's entered by
// hand, so one that the keeper made themselves waits. If any is refused, none is saved.
export mutation record(
  staff: Staff,
  edit db: State,
  edit tx: Tx,
  agreed: Seen<List<Due>>,
) -> List<Text> {
  // Each line that was agreed to becomes a new payment of its own, and no other payment is touched.
  claim if succeeds { are_saved_as(old db, db, result, agreed.value, tx) }

  // Money is only recorded from someone who owed to someone who was owed.
  claim if succeeds {
    every due in agreed.value {
      balances.balance_of(old db, due.stamp.payer_id) < 0
        and balances.balance_of(old db, due.stamp.payee_id) > 0
    }
  }

  // No line has had a payment since it was shown. It has one now, so it can't be agreed to again.
  claim if succeeds {
    every due in agreed.value { plan.is_current(old db, due.stamp) }
  }

  dues = plan.dues(User.of_staff(staff), db)
  agreed.check_unchanged(
    dues,
    "The plan has changed since you were shown it, so this recorded nothing. Check the plan again.",
  )
  if dues.is_empty() { fail calls.invalid("The plan has no line to record.") }
  for due in dues { payments.check_allowed(db, tx, payment_for(due)) }
  save_all(edit db, edit tx, dues)
}

fn payment_for(due: Due) -> NewPayment {
  NewPayment { payer_id: due.stamp.payer_id, payee_id: due.stamp.payee_id, amount: due.amount }
}

fn save_all(edit db: State, edit tx: Tx, dues: [Due]) -> List<Text> {
  claim are_saved_as(old db, db, result, dues, tx)

  var ids = List<Text>()
  for done, due in dues {
    invariant ids.size == done
    invariant every i in 0..done { (old db).payments.row(ids[i]) is none }
    invariant every i in 0..done { is_saved_as(db.payments.row(ids[i]), dues[i], tx) }

    invariant every i in 0..done {
      every j in 0..i { ids[j] != ids[i] }
    }

    invariant every id: Text {
      ids.has(id) or identical(db.payments.row(id), (old db).payments.row(id))
    }

    ids.push(payments.save(edit db, edit tx, payment_for(due)))
  }

  ids
}
