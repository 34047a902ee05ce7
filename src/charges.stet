// The charges that have been made, which everyone in the room can see.
import fields
import server/backend { User }
import ../share/minutes { moment_of }
import ../share/prices { Money }
import ./access
import ./account
import ./drummers { Stake }
import ./rows { Charge }
import ./state { State }

// `model` is the old piece's, and `minutes` is how long it lasted.
pub data ChargeRow {
  key id: Text,
  name: Text,
  model: Text,
  replaced: Moment,
  price: Money,
  buyer: Text,
  minutes: Int,
  my_amount: Money,
}

pub ChargeRow is fields.Fields

fn row_of(user: User, db: State, id: Str, charge: Charge) -> ChargeRow {
  ChargeRow {
    id,
    name: charge.name,
    model: charge.piece.model,
    replaced: moment_of(charge.replaced),
    price: charge.price,
    buyer: account.name_of(db, charge.buyer_id),
    minutes: charge.shares.sum(share => share.minutes),
    my_amount: charge.share_of(user.id)?.amount else 0,
  }
}

pub data Receipt { row: ChargeRow, installed: Moment, recorded_by: Text, stakes: List<Stake> }

export query receipt(user: User, db: State, id: Text) -> Receipt {
  charge = access.charge(db, id)
  Receipt {
    row: row_of(user, db, id, charge),
    installed: moment_of(charge.piece.installed),
    recorded_by: account.name_of(db, charge.recorded_by),
    stakes: drummers.stakes(db, charge.shares),
  }
}
