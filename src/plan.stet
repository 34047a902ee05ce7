// Who should pay whom, so that everyone is square.
import server/backend { User }
import ../share/prices { Amount, Money }
import ./access
import ./balances { Balance }
import ./drummers { Drummer }
import ./payments { NewPayment }
import ./state { State }

// What a keeper agrees to for one line. It has no names, since those can change harmlessly.
// `earlier` counts the payments that there have ever been from this payer to this payee, so a line
// that has been recorded can't pass for one that later charges bring back.
pub data Due { payment: NewPayment, will_wait: Bool, earlier: Int }

// What recording the whole plan would do with a line.
pub type Fate = recorded(Due) | already_waiting | too_large

// `is_offered` says whether the user may record such a payment just now. `fate` is none unless they
// may record the whole plan. `earlier` is as for a Due.
pub data Line {
  payer: Drummer,
  payee: Drummer,
  amount: Money,
  is_offered: Bool = false,
  fate: Fate? = none,
  earlier: Int = 0,
}

// The cents that paying these lines would add to someone's balance.
spec fn moved_by(lines: [Line], id: Str) -> Int {
  lines.sum(line => {
    (if line.payer.id == id { line.amount.units } else { 0 })
      - if line.payee.id == id { line.amount.units } else { 0 }
  })
}

// Whether neither the payers nor the payees ever go back to someone who was invited earlier.
spec fn is_in_order(lines: [Line]) -> Bool {
  every i in 0..lines.size {
    every j in 0..i {
      lines[j].payer.id <= lines[i].payer.id and lines[j].payee.id <= lines[i].payee.id
    }
  }
}

spec fn is_needed(line: Line, everyone: [Balance]) -> Bool {
  line.amount > 0
    and (any balance in everyone { balance.drummer.id == line.payer.id and balance.amount < 0 })
    and any balance in everyone { balance.drummer.id == line.payee.id and balance.amount > 0 }
}

// The first who owes pays the first who's owed as much as both have left, and so on.
fn settle(everyone: [Balance]) -> List<Line> {
  proved require everyone.sum(balance => balance.amount.units) == 0
  proved require every i in 0..everyone.size {
    every j in 0..i { everyone[j].drummer.id < everyone[i].drummer.id }
  }

  claim every balance in everyone {
    balance.amount.units + moved_by(result, balance.drummer.id) == 0
  }

  claim every id: Text {
    moved_by(result, id) == 0 or any balance in everyone { balance.drummer.id == id }
  }

  claim every line in result { is_needed(line, everyone) }
  claim is_in_order(result)

  var left = everyone.map(balance => balance.amount), lines = List<Line>()
  loop {
    invariant left.size == everyone.size and left.sum(amount => amount.units) == 0
    invariant every i in 0..left.size {
      left[i].units == everyone[i].amount.units + moved_by(lines, everyone[i].drummer.id)
    }

    invariant every i in 0..left.size {
      (left[i] >= 0 or everyone[i].amount < 0) and (left[i] <= 0 or everyone[i].amount > 0)
    }

    invariant every id: Text {
      moved_by(lines, id) == 0 or any balance in everyone { balance.drummer.id == id }
    }

    invariant every line in lines { is_needed(line, everyone) }
    invariant is_in_order(lines)
    invariant every line in lines {
      every i in 0..left.size {
        (left[i] >= 0 or line.payer.id <= everyone[i].drummer.id)
          and (left[i] <= 0 or line.payee.id <= everyone[i].drummer.id)
      }
    }

    payer = left.find_where(amount => amount < 0) else break
    payee = left.find_where(amount => amount > 0) else break
    amount = min(-left[payer], left[payee])
    left[payer] += amount
    left[payee] -= amount
    lines.push(Line { payer: everyone[payer].drummer, payee: everyone[payee].drummer, amount })
  }

  lines
}

pub spec fn is_current(db: State, due: Due) -> Bool {
  due.earlier == db.payment_count(due.payment.payer_id, due.payment.payee_id)
}

spec fn is_fate_of(fate: Fate?, line: Line, db: State) -> Bool {
  is_waiting = db.has_waiting_payment(line.payer.id, line.payee.id)
  match fate {
    none => true
    some(:already_waiting) => is_waiting
    some(:too_large) => line.amount.units > 10_000_000
    some(:recorded(due)) => not is_waiting
      and due.payment.payer_id == line.payer.id
      and due.payment.payee_id == line.payee.id
      and due.payment.amount == line.amount
      and is_current(db, due)
  }
}

export query lines(user: User, db: State) -> List<Line> {
  // Paying the whole plan leaves everyone square.
  claim succeeds and every id: Text { balances.balance_of(db, id) + moved_by(result, id) == 0 }

  // Nobody is asked to pay unless they owe, or to pay someone who isn't owed.
  claim succeeds and every line in result {
    line.amount > 0
      and balances.balance_of(db, line.payer.id) < 0
      and balances.balance_of(db, line.payee.id) > 0
  }

  claim succeeds and is_in_order(result)
  claim succeeds and every line in result { is_fate_of(line.fate, line, db) }
  claim succeeds and every line in result {
    line.earlier == db.payment_count(line.payer.id, line.payee.id)
  }

  settle(balances.everyone(user, db)).map(line => Line {
    ..line,
    is_offered: access.may_record(user.id, user.role, line.payer.id, line.payee.id)
      and not db.has_waiting_payment(line.payer.id, line.payee.id),
    fate: fate_of(user, db, line),
    earlier: db.payment_count(line.payer.id, line.payee.id),
  })
}

fn fate_of(user: User, db: State, line: Line) -> Fate? {
  proved require line.amount > 0
  claim is_fate_of(result, line, db)

  if not access.may_record_whole_plan(user.role) { return none }
  (payer_id, payee_id) = (line.payer.id, line.payee.id)
  if db.has_waiting_payment(payer_id, payee_id) { return :already_waiting }
  amount = Amount.of(line.amount) else return :too_large
  :recorded(Due {
    payment: NewPayment { payer_id, payee_id, amount },
    will_wait: not access.may_confirm(user.id, user.role, payer_id, payee_id),
    earlier: db.payment_count(payer_id, payee_id),
  })
}

// The lines that recording the whole plan would record, in order.
pub fn dues(user: User, db: State) -> List<Due> {
  claim succeeds and every due in result {
    balances.balance_of(db, due.payment.payer_id) < 0
      and balances.balance_of(db, due.payment.payee_id) > 0
      and is_current(db, due)
  }

  lines(user, db).filter_map(line => {
    if line.fate is some(:recorded(due)) { some(copy due) } else { none }
  })
}
