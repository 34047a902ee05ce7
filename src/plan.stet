// Who should pay whom, so that everyone is square.
import server/backend { User }
import ../share/plan_lines { Due, Fate, Line, LineStamp, dues_in }
import ../share/prices { Amount, Money }
import ../share/roster { Drummer }
import ./access
import ./balances { Balance }
import ./state { State }

// A line of the plan, before anything is known of who is looking at it or of the payments so far.
data Debt { payer: Drummer, payee: Drummer, amount: Money }

// The cents that paying these debts would add to someone's balance.
spec fn moved_by(debts: [Debt], id: Str) -> Int {
  debts.sum(debt => {
    (if debt.payer.id == id { debt.amount.units } else { 0 })
      - if debt.payee.id == id { debt.amount.units } else { 0 }
  })
}

// Whether neither the payers nor the payees ever go back to someone who was invited earlier.
spec fn is_in_order(debts: [Debt]) -> Bool {
  every i in 0..debts.size {
    every j in 0..i {
      debts[j].payer.id <= debts[i].payer.id and debts[j].payee.id <= debts[i].payee.id
    }
  }
}

spec fn is_needed(debt: Debt, everyone: [Balance]) -> Bool {
  debt.amount > 0
    and (any balance in everyone { balance.drummer.id == debt.payer.id and balance.amount < 0 })
    and any balance in everyone { balance.drummer.id == debt.payee.id and balance.amount > 0 }
}

// The first who owes pays the first who's owed as much as both have left, and so on.
fn settle(everyone: [Balance]) -> List<Debt> {
  proved require everyone.sum(balance => balance.amount.units) == 0
  proved require every i in 0..everyone.size {
    every j in 0..i { everyone[j].drummer.id < everyone[i].drummer.id }
  }

  claim every balance in everyone {
    balance.amount.units + moved_by(result, balance.drummer.id) == 0
  }

  claim every id: Text {
    moved_by(result, id) == 0 or any balance in everyone { balance.drummer.id == id }
  }

  claim every debt in result { is_needed(debt, everyone) }
  claim is_in_order(result)

  var left = everyone.map(balance => balance.amount), debts = List<Debt>()
  loop {
    invariant left.size == everyone.size and left.sum(amount => amount.units) == 0
    invariant every i in 0..left.size {
      left[i].units == everyone[i].amount.units + moved_by(debts, everyone[i].drummer.id)
    }

    invariant every i in 0..left.size {
      (left[i] >= 0 or everyone[i].amount < 0) and (left[i] <= 0 or everyone[i].amount > 0)
    }

    invariant every id: Text {
      moved_by(debts, id) == 0 or any balance in everyone { balance.drummer.id == id }
    }

    invariant every debt in debts { is_needed(debt, everyone) }
    invariant is_in_order(debts)
    invariant every debt in debts {
      every i in 0..left.size {
        (left[i] >= 0 or debt.payer.id <= everyone[i].drummer.id)
          and (left[i] <= 0 or debt.payee.id <= everyone[i].drummer.id)
      }
    }

    payer = left.find_where(amount => amount < 0) else break
    payee = left.find_where(amount => amount > 0) else break
    amount = min(-left[payer], left[payee])
    left[payer] += amount
    left[payee] -= amount
    debts.push(Debt { payer: everyone[payer].drummer, payee: everyone[payee].drummer, amount })
  }

  debts
}

spec fn debts_in(lines: [Line]) -> List<Debt> {
  lines.map(line => Debt { payer: line.payer, payee: line.payee, amount: line.amount })
}

// Whether there has been no payment for this line since it was stamped.
pub spec fn is_current(db: State, stamp: LineStamp) -> Bool {
  stamp.payment_count == db.payment_count(stamp.payer_id, stamp.payee_id)
}

spec fn has_true_stamp(line: Line, db: State) -> Bool {
  line.stamp.payer_id == line.payer.id
    and line.stamp.payee_id == line.payee.id
    and is_current(db, line.stamp)
}

spec fn is_fate_of(fate: Fate?, stamp: LineStamp, owed: Money, db: State) -> Bool {
  is_waiting = db.has_waiting_payment(stamp.payer_id, stamp.payee_id)
  match fate {
    none => true
    some(:already_waiting) => is_waiting
    some(:too_large) => owed.units > 10_000_000
    some(:recorded(due)) => not is_waiting and due.stamp == stamp and due.amount == owed
  }
}

export query lines(user: User, db: State) -> List<Line> {
  // Paying the whole plan leaves everyone square.
  claim succeeds and every id: Text {
    balances.balance_of(db, id) + moved_by(debts_in(result), id) == 0
  }

  // Nobody is asked to pay unless they owe, or to pay someone who isn't owed.
  claim succeeds and every line in result {
    line.amount > 0
      and balances.balance_of(db, line.payer.id) < 0
      and balances.balance_of(db, line.payee.id) > 0
  }

  claim succeeds and is_in_order(debts_in(result))
  claim succeeds and every line in result { is_fate_of(line.fate, line.stamp, line.amount, db) }
  claim succeeds and every line in result { has_true_stamp(line, db) }

  settle(balances.everyone(user, db)).map(debt => line_for(user, db, debt))
}

fn line_for(user: User, db: State, debt: Debt) -> Line {
  proved require debt.amount > 0

  Debt { payer, payee, amount } = debt
  stamp = LineStamp {
    payer_id: payer.id,
    payee_id: payee.id,
    payment_count: db.payment_count(payer.id, payee.id),
  }

  is_offered = access.may_record(user.id, user.role, payer.id, payee.id)
    and not db.has_waiting_payment(payer.id, payee.id)
  Line { payer, payee, amount, is_offered, fate: fate_of(user, db, stamp, amount), stamp }
}

fn fate_of(user: User, db: State, stamp: LineStamp, owed: Money) -> Fate? {
  proved require owed > 0
  claim is_fate_of(result, stamp, owed, db)

  if not access.may_record_whole_plan(user.role) { return none }
  LineStamp { payer_id, payee_id, .. } = stamp
  if db.has_waiting_payment(payer_id, payee_id) { return :already_waiting }
  amount = Amount.of(owed) else return :too_large
  will_wait = not access.may_confirm(user.id, user.role, payer_id, payee_id)
  :recorded(Due { stamp, amount, will_wait })
}

// What this user would record, by recording the whole plan now.
pub fn dues(user: User, db: State) -> List<Due> {
  claim succeeds and every due in result {
    balances.balance_of(db, due.stamp.payer_id) < 0
      and balances.balance_of(db, due.stamp.payee_id) > 0
      and is_current(db, due.stamp)
  }

  dues_in(lines(user, db))
}
