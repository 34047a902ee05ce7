// The kit that everyone shares.
import calls
import unicode
import server/backend { Now, Staff, Tx, User }
import ../share/gear { Model, SpotName }
import ../share/minutes { minute_of, moment_of }
import ../share/money { Price }
import ./rows { Piece, Spot }
import ./state { State }

// What a keeper says about a piece.
pub data Details { name: SpotName, model: Model, price: Price, installed: Moment }

pub data KitPiece { key id: Text, details: Details }

fn details_of(spot: Spot) -> Details {
  Piece { model, price, installed } = spot.piece
  Details { name: spot.name, model, price, installed: moment_of(installed) }
}

export query overview(_user: User, db: State) -> List<KitPiece> {
  db.spots.all().map(row => KitPiece { id: row.key(), details: details_of(row.value()) })
}

export mutation add(_: Staff, edit db: State, edit tx: Tx, details: Details) -> Text {
  Details { name, model, price, installed } = details
  if minute_of(installed) > minute_of(tx.now) {
    fail calls.invalid("That's in the future. Add the piece once it's on.", field: "installed")
  }

  if db.spots.find(it => it.name, unicode.name_key(name)) is not none {
    fail calls.invalid("The kit already has a piece with that name.", field: "name")
  }

  id = tx.new_id()
  db.spots.insert(id, Spot { name, piece: Piece { model, price, installed: minute_of(installed) } })
  id
}
