// Who should pay whom, so that everyone is square.
import server/backend { User }
import ../share/prices { Money }
import ./access
import ./balances { Balance }
import ./drummers { Drummer }
import ./state { State }

// `is_offered` says whether the user may record such a payment just now.
pub data Line { payer: Drummer, payee: Drummer, amount: Money, is_offered: Bool = false }

// The cents that paying these lines would add to someone's balance.
spec fn moved_by(lines: [Line], id: Str) -> Int {
  lines.sum(line => {
    (if line.payer.id == id { line.amount.units } else { 0 })
      - if line.payee.id == id { line.amount.units } else { 0 }
  })
}

// The first who owes pays the first who's owed as much as both have left, and so on.
fn settle(everyone: [Balance]) -> List<Line> {
  var left = everyone.map(balance => balance.amount), lines = List<Line>()
  loop {
    payer = left.find_where(amount => amount < 0) else break
    payee = left.find_where(amount => amount > 0) else break
    amount = min(-left[payer], left[payee])
    left[payer] += amount
    left[payee] -= amount
    lines.push(Line { payer: everyone[payer].drummer, payee: everyone[payee].drummer, amount })
  }

  lines
}

export query lines(user: User, db: State) -> List<Line> {
  // Paying the whole plan leaves everyone square.
  claim succeeds and every id: Text { balances.balance_of(db, id) + moved_by(result, id) == 0 }

  // Nobody is asked to pay unless they owe, or to pay someone who isn't owed.
  claim succeeds and every line in result {
    line.amount > 0
      and balances.balance_of(db, line.payer.id) < 0
      and balances.balance_of(db, line.payee.id) > 0
  }

  settle(balances.everyone(user, db)).map(line => Line {
    ..line,
    is_offered: access.may_record(user.id, user.role, line.payer.id, line.payee.id)
      and not db.has_waiting_payment(line.payer.id, line.payee.id),
  })
}
