// The kit as everyone sees it, with what they'd each pay if a piece broke now.
import fields
import server/backend { Now, User }
import ../share/gear { Model, Place, SpotName }
import ../share/minutes { minute_of, moment_of }
import ../share/prices { Money, Price }
import ./access
import ./billing
import ./drummers { Drummer, Stake }
import ./reports { Break }
import ./rows { Life, Piece, Spot }
import ./state { State }

// What a keeper says about a piece.
pub data Details { name: SpotName, place: Place, model: Model, price: Price, installed: Moment }

pub fn details_of(spot: Spot) -> Details {
  Piece { model, price, installed } = spot.piece
  Details { name: spot.name, place: spot.place, model, price, installed: moment_of(installed) }
}

// `id` is its spot's, and `minutes` is how long everyone has played it.
pub data KitPiece {
  key id: Text,
  details: Details,
  broken: Break?,
  stakes: List<Stake>,
  minutes: Int,
  my_minutes: Int,
  my_amount: Money,
}

pub Details is fields.Fields
pub KitPiece is fields.Fields

fn forecast(user: User, db: State, now: Moment, id: Str, spot: Spot) -> KitPiece {
  life = Life { spot_id: id, installed: spot.piece.installed, removed: minute_of(now) }
  shares = billing.bill(db, life, spot.piece.price).shares
  mine = shares.first_where(share => share.drummer_id == user.id)
  KitPiece {
    id,
    details: details_of(spot),
    broken: reports.break_at(user, db, id),
    stakes: drummers.stakes(db, shares),
    minutes: shares.sum(share => share.minutes),
    my_minutes: mine?.minutes else 0,
    my_amount: mine?.amount else 0,
  }
}

// What one drummer is building up on the whole kit.
pub data Total { drummer: Drummer, amount: Money }

pub data Overview { pieces: List<KitPiece>, totals: List<Total> }

export query overview(user: User, db: State, now: Now) -> Overview {
  pieces = access.spots(db).map(((id, spot)) => forecast(user, db, now, id, spot))
  Overview { pieces, totals: totals(pieces) }
}

// The largest comes first.
fn totals(pieces: [KitPiece]) -> List<Total> {
  var by_drummer = Map<Text, Total>()
  for stake in pieces.flat_map(piece => copy piece.stakes) {
    by_drummer.get_or_insert(stake.drummer.id, Total {
      drummer: stake.drummer,
      amount: 0,
    }).amount += stake.amount
  }

  by_drummer.values().sorted_by(total => -total.amount.units)
}

export query piece(user: User, db: State, now: Now, id: Text) -> KitPiece {
  forecast(user, db, now, id, access.spot(db, id))
}
