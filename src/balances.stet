// What each drummer owes the room, or is owed by it. A balance is never saved, but is worked out
// from the charges and the payments.
import fields
import server/backend { User }
import ../share/minutes { moment_of }
import ../share/prices { Money }
import ../share/roster { Drummer }
import ./access
import ./account
import ./drummers { drummer }
import ./rows { Charge, Payment }
import ./state { State }

// ## What a balance is

// The cents that a charge adds to someone's balance: the others' shares if they bought the piece,
// and otherwise minus their own. A share that's marked as paid counts for neither.
spec fn from_charge(db: State, charge_id: Str, charge: Charge, id: Str) -> Int {
  charge.shares.sum(share => {
    if charge.canceled is not none
        or share.drummer_id == charge.buyer_id
        or db.paid_shares.row((charge_id, share.drummer_id)) is not none {
      0
    } else if id == charge.buyer_id {
      share.amount.units
    } else if id == share.drummer_id {
      -share.amount.units
    } else {
      0
    }
  })
}

spec fn from_payment(payment: Payment, id: Str) -> Int {
  if payment.steps.last()?.kind != :confirmed {
    0
  } else if id == payment.payer_id {
    payment.amount.units
  } else if id == payment.payee_id {
    -payment.amount.units
  } else {
    0
  }
}

// Someone's balance in cents, going by the saved rows. It's positive if they're owed.
pub spec fn balance_of(db: State, id: Str) -> Int {
  db.charges.entries().sum(((charge_id, charge)) => from_charge(db, charge_id, charge, id))
    + db.payments.entries().sum(((_, payment)) => from_payment(payment, id))
}

// ## Working them out

pub type Source = charge | payment_made | payment_received

// What one charge or payment adds to one drummer's balance. `id` is the charge's or the payment's,
// and `name` is the piece's or the other person's.
pub data Item {
  key id: Text,
  drummer_id: Text,
  source: Source,
  name: Text,
  date: Moment,
  amount: Money,
}

pub Item is fields.Fields

spec fn cents_in(items: [Item]) -> Int { items.sum(item => item.amount.units) }

spec fn cents_for(items: [Item], id: Str) -> Int {
  items.sum(item => if item.drummer_id == id { item.amount.units } else { 0 })
}

fn charge_items(db: State, id: Str, charge: Charge) -> List<Item> {
  claim cents_in(result) == 0
  claim every drummer_id: Text {
    cents_for(result, drummer_id) == from_charge(db, id, charge, drummer_id)
  }

  if not charge.stands() { return [] }
  due = charge.shares.filter(share => {
    share.drummer_id != charge.buyer_id
      and share.amount != 0
      and not db.paid_shares.has((id, share.drummer_id))
  })

  if due.is_empty() { return [] }
  buyers = Item {
    id,
    drummer_id: charge.buyer_id,
    source: :charge,
    name: charge.name,
    date: moment_of(charge.replaced),
    amount: due.sum(share => share.amount),
  }

  due.map(share => Item { ..buyers, drummer_id: share.drummer_id, amount: -share.amount })
    + [buyers]
}

fn payment_items(db: State, id: Str, payment: Payment) -> List<Item> {
  claim cents_in(result) == 0
  claim every drummer_id: Text {
    cents_for(result, drummer_id) == from_payment(payment, drummer_id)
  }

  if payment.latest_step() != :confirmed { return [] }
  payers = Item {
    id,
    drummer_id: payment.payer_id,
    source: :payment_made,
    name: account.name_of(db, payment.payee_id),
    date: payment.recorded,
    amount: payment.amount,
  }

  payees = Item {
    ..payers,
    drummer_id: payment.payee_id,
    source: :payment_received,
    name: account.name_of(db, payment.payer_id),
    amount: -payers.amount,
  }

  [payers, payees]
}

// All that moves anyone's balance.
fn all_items(db: State) -> List<Item> {
  claim cents_in(result) == 0
  claim every id: Text { cents_for(result, id) == balance_of(db, id) }

  charges = db.charges.all().to_list()
  payments = db.payments.all().to_list()
  var items = List<Item>()
  for at, (id, charge) in charges {
    invariant every drummer_id: Text {
      cents_for(items, drummer_id)
        == charges[..at].sum(((charge_id, it)) => from_charge(db, charge_id, it, drummer_id))
    }

    items.append(charge_items(db, id, charge))
  }

  spec from_charges = items
  for at, (id, payment) in payments {
    invariant every drummer_id: Text {
      cents_for(items, drummer_id)
        == cents_for(from_charges, drummer_id)
          + payments[..at].sum(((_, it)) => from_payment(it, drummer_id))
    }

    items.append(payment_items(db, id, payment))
  }

  items
}

export query mine(user: User, db: State) -> Money {
  claim succeeds and result.units == balance_of(db, user.id)

  all_items(db).filter(item => item.drummer_id == user.id).sum(item => item.amount)
}

pub data Balance { drummer: Drummer, amount: Money, items: List<Item> }

// Whether these are everyone's balances, in the order that they were invited. Anyone who is left
// out is square.
spec fn are_balances_of(balances: [Balance], db: State) -> Bool {
  (every balance in balances {
    balance.amount.units == balance_of(db, balance.drummer.id)
      and balance.amount.units == cents_in(balance.items)
  })
    and (every id: Text {
      balance_of(db, id) == 0 or any balance in balances { balance.drummer.id == id }
    })
    and every i in 0..balances.size {
      every j in 0..i { balances[j].drummer.id < balances[i].drummer.id }
    }
}

// The balance of everyone who may be in a payment. An account's id begins with the time that it
// was made, so the first keeper comes first.
export query everyone(_: User, db: State) -> List<Balance> {
  claim succeeds and are_balances_of(result, db)
  claim succeeds and result.sum(balance => balance.amount.units) == 0

  ids = db.names.all().keys().filter(id => access.may_be_in_payment(db, id))
  in_order(db, by_drummer(ids, all_items(db)))
}

fn in_order(db: State, gathered: Map<Text, List<Item>>) -> List<Balance> {
  claim every balance in result {
    balance.amount.units == gathered_for(gathered, balance.drummer.id)
      and balance.amount.units == cents_in(balance.items)
  }

  claim every id: Text {
    not gathered.has(id) or any balance in result { balance.drummer.id == id }
  }

  claim every i in 0..result.size {
    every j in 0..i { result[j].drummer.id < result[i].drummer.id }
  }

  claim result.sum(balance => balance.amount.units)
    == gathered.values().sum(theirs => cents_in(theirs))

  var balances = List<Balance>()
  for id, items in gathered {
    balances.push(Balance {
      drummer: drummer(db, id),
      amount: items.sum(item => item.amount),
      items,
    })
  }

  balances.sort_by(balance => copy balance.drummer.id)
  balances
}

spec fn gathered_for(gathered: Map<Text, List<Item>>, id: Text) -> Int {
  if gathered.get(id) is some(items) { cents_in(items) } else { 0 }
}

// Each of `ids` gets a list, even if they have no items.
fn by_drummer(ids: [Text], items: [Item]) -> Map<Text, List<Item>> {
  claim every id: Text { gathered_for(result, id) == cents_for(items, id) }
  claim result.values().sum(theirs => cents_in(theirs)) == cents_in(items)

  var gathered = Map.of(ids, id => (copy id, List<Item>()))
  for at, item in items {
    invariant every id: Text { gathered_for(gathered, id) == cents_for(items[..at], id) }
    invariant gathered.values().sum(theirs => cents_in(theirs)) == cents_in(items[..at])

    gathered.get_or_insert(item.drummer_id, []).push(item)
  }

  gathered
}
