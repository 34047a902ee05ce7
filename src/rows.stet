// The rows that the server saves. The page never gets these, but records that are made from them.
import unicode
import server/store
import ../share/gear { Model, SpotName }
import ../share/minutes { Minute }
import ../share/money { Price }

// One drumhead, cymbal or other part. `price` is what the next one is expected to cost.
pub data Piece { model: Model, price: Price, installed: Minute }

// A job on the kit, such as the crash, and the piece that's doing it now.
pub data Spot { name: SpotName, piece: Piece }

pub data SpotIndexes { name: store.Index<Text> }

pub SpotIndexes is store.Indexes<Text, Spot> {
  fn add_keys(edit self, _id: Text, spot: Spot) { @name.add_unique(unicode.name_key(spot.name)) }
}
