// Puts wear.stet and split.stet together. A forecast, a preview and a charge all come from `bill`,
// so they can't disagree.
import ../share/prices { Price }
import ./rows { Life, Share, Use }
import ./split
import ./state { State }
import ./wear

pub data Bill { uses: List<Use>, shares: List<Share> }

// What each drummer pays if a piece with this life is replaced at this price.
pub fn bill(db: State, life: Life, price: Price) -> Bill {
  // A share is for all that its drummer has logged on the piece, and for nothing else.
  claim every share in result.shares {
    share.minutes
      == db.sessions.entries().sum(((_, session)) => if session.drummer_id == share.drummer_id {
        wear.minutes_on(session, life)
      } else {
        0
      })
  }

  var sessions = db.sessions.all().to_list()
  sessions.sort_by(((_, session)) => session.start)
  uses = wear.uses(sessions, life)
  Bill { uses, shares: split.shares(price, uses) }
}
