// How a keeper records that a piece was replaced, which makes a charge.
import calls { Seen }
import json { Json }
import server/backend { Now, Staff, Tx }
import ../share/gear { Model }
import ../share/minutes { minute_of, moment_of }
import ../share/prices { Price }
import ../share/roster { Drummer }
import ./access
import ./billing
import ./cancellations
import ./corrections { NetChange }
import ./drummers { Stake }
import ./entered
import ./kit { Details, details_of }
import ./pieces
import ./redos { Redo }
import ./reports
import ./rows { Charge, Life, Piece, Spot }
import ./state { State }

// `model` is the new piece's.
pub data Replacement { price: Price, replaced: Moment, buyer_id: Text, model: Model }

pub Replacement is Json

// What the form starts with. That's a replacement just now, unless it's to `redo` a charge.
export query suggestion(
  staff: Staff,
  db: State,
  now: Now,
  spot_id: Text,
  redo: Text?,
) -> Replacement {
  Piece { model, price, .. } = access.spot(db, spot_id).piece
  charge_id = redo
    else return Replacement { price, replaced: now.round_down(1m), buyer_id: staff.id, model }
  Redo { charge, new_model, .. } = redos.checked(db, spot_id, charge_id)
  Replacement {
    price: charge.price,
    replaced: moment_of(charge.replaced),
    buyer_id: charge.buyer_id,
    model: new_model,
  }
}

// Why the form that opened for this piece can record nothing, or none if it can.
export query refusal(_: Staff, db: State, spot_id: Text, piece_id: Text?) -> Text? {
  pieces.refusal(db, spot_id, try piece_id).map(reason => Text(reason))
}

// Someone who may be named as the buyer, and when their latest session ended.
pub data Regular { drummer: Drummer, last_played: Moment? }

export query regulars(staff: Staff, db: State) -> List<Regular> {
  ids = db.names.all().keys().filter(id => access.may_be_buyer(db, staff.id, id))
  ids.map(id => Regular { drummer: drummers.drummer(db, id), last_played: last_played(db, id) })
}

fn last_played(db: State, drummer_id: Str) -> Moment? {
  played = db.sessions.all_with_key(it => it.drummer, drummer_id).values()
  played.map(session => session.finished()).max()
}

// How the price would be divided.
export query preview(
  _: Staff,
  db: State,
  spot_id: Text,
  replaced: Moment,
  price: Price,
) -> List<Stake> {
  life = access.spot(db, spot_id).life(spot_id, replaced)
  drummers.stakes(db, billing.bill(db, life, price).shares)
}

// The corrections that the receipt would show.
export query net_changes(_: Staff, db: State, spot_id: Text, replaced: Moment) -> List<NetChange> {
  corrections.net_changes(db, access.spot(db, spot_id).life(spot_id, replaced))
}

// Returns the charge's id. Since this freezes sessions for good, it's refused unless the piece and
// the shares are just as the keeper was shown them. `piece_id` says which piece the form opened
// for, and `redo` is the id of the canceled charge that's being recorded again, if any.
export mutation record(
  _: Staff,
  edit db: State,
  edit tx: Tx,
  spot_id: Text,
  piece_id: Text,
  seen_piece: Seen<Details>,
  seen_stakes: Seen<List<Stake>>,
  redo: Text?,
  replacement: Replacement,
) -> Text {
  // What's saved is what the keeper entered.
  claim if succeeds {
    db.charges.row(result) is some(saved)
      and saved.spot_id == spot_id
      and saved.price == replacement.price
      and saved.buyer_id == replacement.buyer_id
      and saved.replaced == minute_of(replacement.replaced)
      and db.spots.row(spot_id)?.piece.price == replacement.price
  }

  // It charges only for the piece that the form opened for, and that a canceled receipt was for.
  claim if succeeds {
    pieces.on_kit(old db, spot_id) == piece_id
      and if redo is some(canceled_id) {
        (old db).charges.row(canceled_id) is some(earlier)
          and redos.put_back_by(old db, canceled_id, earlier) == piece_id
      }
  }

  // The new piece has no report, unless it had one when that charge was canceled.
  claim if succeeds {
    db.reports.row(spot_id)
      == if redo is some(canceled_id) {
        (old db).charges.row(canceled_id)?.canceled?.new_report
      } else {
        none
      }
  }

  spot = access.spot(db, spot_id)
  if pieces.refusal(db, spot_id, piece_id) is some(reason) { fail calls.invalid(reason) }
  seen_piece.check_unchanged(details_of(spot), "That piece has just been edited. Check it again.")
  redone = redo.map(canceled_id => redos.checked(db, spot_id, canceled_id))
  charge = Charge {
    ..charge_for(db, tx, spot_id, spot, replacement),
    restored_piece_id: redone?.new_piece_id,
  }

  seen_stakes.check_unchanged(
    drummers.stakes(db, charge.shares),
    "The hours have just changed. Check the new shares, and record it again.",
  )

  charge_id = tx.new_id()
  new_piece = Piece { model: replacement.model, price: charge.price, installed: charge.replaced }
  db.spots.put(spot_id, Spot { ..spot, piece: new_piece })
  reports.restore(edit db, spot_id, redone?.new_report)
  db.charges.insert(charge_id, charge)
  charge_id
}

fn charge_for(db: State, tx: Tx, spot_id: Str, spot: Spot, replacement: Replacement) -> Charge {
  Replacement { price, buyer_id, .. } = replacement
  replaced = entered.past_minute(replacement.replaced, tx.now, "replaced")
  if replaced <= spot.piece.installed {
    fail calls.invalid("That has to be after the old piece was installed.", field: "replaced")
  }

  if not access.may_be_buyer(db, tx.user_id, buyer_id) {
    fail calls.invalid("Choose yourself, or a drummer who has logged a session.", field: "buyer_id")
  }

  bill =
    billing.bill(db, Life { spot_id, installed: spot.piece.installed, removed: replaced }, price)
  Charge {
    spot_id,
    name: spot.name,
    piece: spot.piece,
    replaced,
    price,
    buyer_id,
    recorded_by: tx.user_id,
    report: db.reports.get(spot_id),
    uses: bill.uses,
    shares: bill.shares,
  }
}
