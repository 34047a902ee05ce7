// What the scenes share. A scene starts on 2027-03-01, just after 09:00 UTC, so they fill in what
// was played in February.
import time
import server/scenarios { TestClient }
import ../share/gear { SpotName }
import ../share/money { Price }
import ../share/playing { Length }
import ./account { signed_in }
import ./kit { Details }
import ./sessions { Entry }
import ./upkeep

pub fn february(day: Int, hour: Int) -> Moment {
  (time.Date.of(2027, 2, day) else panic("there's no such day")).start_of_day() + 1h * hour
}

pub fn march(day: Int, hour: Int) -> Moment { february(28, hour) + 24h * day }

// A piece that was installed at noon on February 1.
pub fn piece_details(name: SpotName, price: Price) -> Details {
  Details { name, place: :elsewhere, model: "", price, installed: february(1, 12) }
}

// Has the keeper add such a piece, and returns its spot's id.
pub fn add_piece(name: SpotName, price: Price) -> Text {
  signed_in("admin").send(Server.upkeep.add(piece_details(name, price)))
}

// Returns the session's id.
pub fn log_session(
  drummer: TestClient,
  start: Moment,
  minutes: Length,
  swapped: List<Text> = [],
) -> Text {
  drummer.send(Server.sessions.log(Entry { start, minutes, swapped }))
}
