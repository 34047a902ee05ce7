// How keepers set up the kit, and keep its description right.
import calls { Edit, Seen }
import server/backend { Staff, Tx }
import ../share/gear { Place, SpotName }
import ../share/prices { Currency, Price }
import ./access
import ./entered
import ./kit { Details, details_of }
import ./names
import ./rows { Piece, Spot }
import ./state { State }

export mutation add(_: Staff, edit db: State, edit tx: Tx, details: Details) -> Text {
  spot_id = tx.new_id()
  db.spots.insert(spot_id, checked_spot(db, spot_id, details, tx.now))
  spot_id
}

export mutation update(
  _: Staff,
  edit db: State,
  edit tx: Tx,
  spot_id: Text,
  change: Edit<Details>,
) -> Details {
  saved = details_of(access.spot(db, spot_id))
  details = change.over(saved)
  if details.installed != saved.installed and db.charges.count_by(it => it.standing, spot_id) > 0 {
    fail calls.invalid(
      "This piece replaced another, so it counts from that moment.",
      field: "installed",
    )
  }

  db.spots.put(spot_id, checked_spot(db, spot_id, details, tx.now))
  details_of(access.spot(db, spot_id))
}

fn checked_spot(db: State, spot_id: Str, details: Details, now: Moment) -> Spot {
  Details { name, place, model, price, .. } = details
  installed = entered.past_minute(details.installed, now, "installed")

  // A name that an earlier release took can be kept.
  if db.spots.get(spot_id)?.name != name { check_name(db, spot_id, name) }

  if db.spots.find(it => it.place, place.name) is some((other_id, other)) and other_id != spot_id {
    fail calls.invalid("{other.name} is already there in the drawing.", field: "place")
  }

  takes_marks = db.spots.get(spot_id)?.takes_marks else true
  Spot { name, place, piece: Piece { model, price, installed }, takes_marks }
}

fn check_name(db: State, spot_id: Str, name: Str) {
  if names.refusal(name) is some(reason) { fail calls.invalid(reason, field: "name") }
  if access.spots(db).any(
    ((other_id, other)) => other_id != spot_id and names.key_of(other.name) == names.key_of(name)
  ) {
    fail calls.invalid("The kit already has a piece with that name.", field: "name")
  }
}

// For a piece that goes without being replaced, as when it's sold or was added by mistake.
export mutation retire(_: Staff, edit db: State, spot_id: Text, seen: Seen<Details>) {
  spot = access.spot(db, spot_id)
  seen.check_unchanged(details_of(spot))
  db.spots.put(spot_id, Spot { ..spot, is_retired: true })
  db.reports.remove(spot_id)
}

// Amounts aren't converted, so this is only for a room that has no charges or payments.
export mutation set_currency(_: Staff, edit db: State, change: Edit<Currency>) -> Currency {
  currency = change.over(db.currency)
  if currency != db.currency and (db.charges.size() > 0 or db.payments.size() > 0) {
    fail calls.invalid("The currency can't be changed once there has been a charge or a payment.")
  }

  db.currency = currency
  currency
}

data StandardPiece { name: SpotName, place: Place, price: Price }

const standard_kit: List<StandardPiece> = [
  StandardPiece { name: "Hi-hats", place: :hi_hats, price: 300 },
  StandardPiece { name: "Crash", place: :left_crash, price: 240 },
  StandardPiece { name: "Ride", place: :ride, price: 320 },
  StandardPiece { name: "Snare head", place: :snare, price: 22 },
  StandardPiece { name: "High tom head", place: :high_tom, price: 18 },
  StandardPiece { name: "Mid tom head", place: :mid_tom, price: 20 },
  StandardPiece { name: "Floor tom head", place: :floor_tom, price: 25 },
  StandardPiece { name: "Kick head", place: :kick, price: 55 },
]

// Gives a new room five drums and their cymbals, at typical prices that the keeper can correct.
export mutation add_standard_kit(_: Staff, edit db: State, edit tx: Tx) {
  if not access.spots(db).is_empty() { fail calls.invalid("The kit has already been set up.") }
  for piece in standard_kit {
    StandardPiece { name, place, price } = piece
    (spot_id, details) = (tx.new_id(), Details { name, place, model: "", price, installed: tx.now })
    db.spots.insert(spot_id, checked_spot(db, spot_id, details, tx.now))
  }
}
