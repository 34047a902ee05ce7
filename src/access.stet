// Who may see and do what. Everyone who is signed in was invited, and may see the whole kit. An
// export that takes `Staff` is for keepers, and every other test of who is asking is here.
import calls
import ./rows { Spot }
import ./state { State }

// ## The kit

pub fn spot(db: State, id: Str) -> Spot {
  found = db.spots.get(id) else fail calls.not_found("There's no such piece on the kit.")
  if found.is_retired {
    fail calls.not_found("That piece has been taken off the kit.")
  }

  found
}

// The spots that are on the kit now, with their ids, in the order of the drawing.
pub fn spots(db: State) -> List<(Text, Spot)> {
  db.spots.all()
    .to_list()
    .filter(((_, spot)) => not spot.is_retired)
    .sorted_by(((_, spot)) => Int(spot.place))
}
