// The rows that the server saves. The page never gets these, but records that are made from them.
import unicode
import server/store
import ../share/gear { Model, Place, SpotName }
import ../share/minutes { Minute }
import ../share/prices { Money, Price }
import ../share/playing { Length, longest_session }

// One drumhead, cymbal or other part. `price` is what the next one is expected to cost.
pub data Piece { model: Model, price: Price, installed: Minute }

// A job on the kit, such as the crash, and the piece that's doing it now. A spot that's taken off
// the kit is kept, since sessions and charges name it.
pub data Spot { name: SpotName, place: Place, piece: Piece, is_retired: Bool = false }

pub data SpotIndexes { name: store.Index<Text>, place: store.Index<Text> }

pub SpotIndexes is store.Indexes<Text, Spot> {
  fn add_keys(edit self, _id: Text, spot: Spot) {
    if spot.is_retired { return }
    @name.add_unique(unicode.name_key(spot.name))
    if spot.place is not :elsewhere { @place.add_unique(spot.place.name) }
  }
}

// `swapped` has the ids of the spots where the drummer used their own gear.
pub data Session { drummer_id: Text, start: Minute, minutes: Length, swapped: List<Text> }

pub fn Session.end(self) -> Int { @start + @minutes }

pub data SessionIndexes { drummer: store.Index<Text>, start: store.Index<Int> }

pub SessionIndexes is store.Indexes<Text, Session> {
  fn add_keys(edit self, _id: Text, session: Session) {
    @drummer.add(session.drummer_id)
    @start.add(session.start)
  }
}

// The minutes of one session that were played on a piece.
pub data Use { session_id: Text, drummer_id: Text, minutes: Played }

pub type Played = Int where 1 <= it <= longest_session

// One drummer's part of a price, and the minutes that it's for.
pub data Share { drummer_id: Text, minutes: Int, amount: Money }
