// The kit as everyone sees it, with what they'd each pay if a piece broke now.
import fields
import server/backend { Now, User }
import ../share/gear { Model, Place, SpotName }
import ../share/minutes { minute_of, moment_of }
import ../share/prices { Money, Price }
import ../share/roster { Drummer }
import ./access
import ./billing
import ./drummers { Stake }
import ./pieces { on_kit }
import ./reports { Break }
import ./rows { Life, Piece, Spot }
import ./split
import ./state { State }

// What a keeper says about a piece.
pub data Details { name: SpotName, place: Place, model: Model, price: Price, installed: Moment }

pub fn details_of(spot: Spot) -> Details {
  Piece { model, price, installed } = spot.piece
  Details { name: spot.name, place: spot.place, model, price, installed: moment_of(installed) }
}

// The piece that's at a spot now. `minutes` is how long everyone has played it.
pub data KitPiece {
  key spot_id: Text,
  piece_id: Text,
  details: Details,
  broken: Break?,
  stakes: List<Stake>,
  minutes: Int,
  my_minutes: Int,
  my_amount: Money,
}

pub Details is fields.Fields
pub KitPiece is fields.Fields

// Whether these figures are what a charge would come to, if the piece were replaced now at the
// price that's expected.
spec fn is_forecast(shown: KitPiece, user: User, db: State, now: Moment) -> Bool {
  spot = db.spots.row(shown.spot_id) else return false
  life = Life { spot_id: shown.spot_id, installed: spot.piece.installed, removed: minute_of(now) }
  (price, all_minutes) = (spot.piece.price, billing.played(db, life))
  shown.details.price == price
    and shown.minutes == all_minutes
    and shown.my_minutes == billing.played_by(db, life, user.id)
    and (shown.my_minutes > 0 or shown.my_amount == 0)
    and shown.stakes.sum(stake => stake.minutes) == all_minutes
    and (all_minutes == 0 or shown.stakes.sum(stake => stake.amount.units) == price.units)
    and (every id: Text {
      billing.played_by(db, life, id) == 0 or any stake in shown.stakes { stake.drummer.id == id }
    })
    and every stake in shown.stakes {
      stake.minutes == billing.played_by(db, life, stake.drummer.id)
        and split.is_fair(drummers.share_in(stake), price, all_minutes)
        and (stake.drummer.id != user.id or stake.amount == shown.my_amount)
    }
}

fn forecast(user: User, db: State, now: Moment, spot_id: Str, spot: Spot) -> KitPiece {
  proved require db.spots.row(spot_id) is some(saved) and identical(saved, spot)
  claim result.spot_id == spot_id and is_forecast(result, user, db, now)

  shares = billing.bill(db, spot.life(spot_id, now), spot.piece.price).shares
  mine = shares.first_where(share => share.drummer_id == user.id)
  KitPiece {
    spot_id,
    piece_id: on_kit(db, spot_id),
    details: details_of(spot),
    broken: reports.break_at(user, db, spot_id),
    stakes: drummers.stakes(db, shares),
    minutes: shares.sum(share => share.minutes),
    my_minutes: mine?.minutes else 0,
    my_amount: mine?.amount else 0,
  }
}

// What one drummer is building up on the whole kit.
pub data Total { drummer: Drummer, amount: Money }

pub data Overview { pieces: List<KitPiece>, totals: List<Total> }

export query overview(user: User, db: State, now: Now) -> Overview {
  claim succeeds and every piece in result.pieces { is_forecast(piece, user, db, now) }
  claim succeeds and are_totals_of(result.totals, result.pieces)

  // Each piece that's on the kit is counted once, and no other is.
  claim succeeds and every spot_id: Text {
    (db.spots.row(spot_id)?.is_retired == false)
      == any piece in result.pieces { piece.spot_id == spot_id }
  }

  claim succeeds and every i in 0..result.pieces.size {
    every j in 0..i { result.pieces[i].spot_id != result.pieces[j].spot_id }
  }

  pieces = access.spots(db).map(((spot_id, spot)) => forecast(user, db, now, spot_id, spot))
  Overview { pieces, totals: totals(pieces) }
}

spec fn amount_in(stakes: [Stake], drummer_id: Str) -> Int {
  stakes.sum(stake => if stake.drummer.id == drummer_id { stake.amount.units } else { 0 })
}

// Whether everyone with a share is listed once, for the sum of their shares of all these pieces.
spec fn are_totals_of(totals: [Total], pieces: [KitPiece]) -> Bool {
  (every total in totals {
    total.amount.units == pieces.sum(piece => amount_in(piece.stakes, total.drummer.id))
  })
    and (every id: Text {
      pieces.sum(piece => amount_in(piece.stakes, id)) == 0
        or any total in totals { total.drummer.id == id }
    })
    and every i in 0..totals.size {
      every j in 0..i { totals[i].drummer.id != totals[j].drummer.id }
    }
}

// The largest comes first.
fn totals(pieces: [KitPiece]) -> List<Total> {
  claim are_totals_of(result, pieces)

  var by_drummer = Map<Text, Total>()
  stakes = pieces.flat_map(piece => copy piece.stakes)
  for at, stake in stakes {
    invariant every id, total in by_drummer { total.drummer.id == id }
    invariant every id: Text {
      (by_drummer.get(id)?.amount.units else 0) == amount_in(stakes[..at], id)
    }

    by_drummer.get_or_insert(stake.drummer.id, Total {
      drummer: stake.drummer,
      amount: 0,
    }).amount += stake.amount
  }

  prove every id: Text {
    amount_in(stakes, id) == pieces.sum(piece => amount_in(piece.stakes, id))
  }

  by_drummer.values().sorted_by(total => -total.amount.units)
}

export query piece(user: User, db: State, now: Now, spot_id: Text) -> KitPiece {
  claim if succeeds {
    result.spot_id == spot_id and is_forecast(result, user, db, now)
  }

  forecast(user, db, now, spot_id, access.spot(db, spot_id))
}
