// The kit as everyone sees it.
import server/backend { User }
import ../share/gear { Model, Place, SpotName }
import ../share/minutes { moment_of }
import ../share/money { Price }
import ./access
import ./rows { Piece, Spot }
import ./state { State }

// What a keeper says about a piece.
pub data Details { name: SpotName, place: Place, model: Model, price: Price, installed: Moment }

pub data KitPiece { key id: Text, details: Details }

pub fn details_of(spot: Spot) -> Details {
  Piece { model, price, installed } = spot.piece
  Details { name: spot.name, place: spot.place, model, price, installed: moment_of(installed) }
}

export query overview(_user: User, db: State) -> List<KitPiece> {
  access.spots(db).map(((id, spot)) => KitPiece { id, details: details_of(spot) })
}
