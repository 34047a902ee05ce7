// Puts wear.stet and split.stet together. A forecast, a preview and a charge all come from `bill`,
// so they can't disagree.
import ../share/prices { Price }
import ./rows { Life, Report, Share, Use }
import ./split
import ./state { State }
import ./wear

pub data Bill { uses: List<Use>, shares: List<Share> }

// The minutes that one drummer has logged on a piece.
pub spec fn played_by(db: State, life: Life, drummer_id: Str) -> Int {
  db.sessions.entries().sum(((_, session)) => if session.drummer_id == drummer_id {
    wear.minutes_on(session, life)
  } else {
    0
  })
}

// The minutes that everyone has.
pub spec fn played(db: State, life: Life) -> Int {
  db.sessions.entries().sum(((_, session)) => wear.minutes_on(session, life))
}

// What each drummer pays if a piece with this life is replaced at this price.
pub fn bill(db: State, life: Life, price: Price) -> Bill {
  // A share is for all that its drummer has logged on the piece, and nobody's time is left out.
  claim every share in result.shares { share.minutes == played_by(db, life, share.drummer_id) }
  claim result.shares.sum(share => share.minutes) == played(db, life)

  // Just those who played have a share, and nobody has two.
  claim every id: Text {
    played_by(db, life, id) == 0 or any share in result.shares { share.drummer_id == id }
  }

  claim every share in result.shares { share.minutes > 0 }
  claim every i in 0..result.shares.size {
    every j in 0..i { result.shares[i].drummer_id != result.shares[j].drummer_id }
  }

  // The shares add up to the price, and each is less than a cent from its exact part of it.
  claim if played(db, life) > 0 {
    result.shares.sum(share => share.amount.units) == price.units
  }

  claim every share in result.shares { split.is_fair(share, price, played(db, life)) }

  // Every session that counts is named, which is what freezes it.
  claim every entry in db.sessions.entries() {
    if wear.minutes_on(entry.1, life) > 0 {
      any use in result.uses { use.session_id == entry.0 }
    }
  }

  // No other session is named, so no other is frozen.
  claim every use in result.uses {
    db.sessions.row(use.session_id) is some(session)
      and use.drummer_id == session.drummer_id
      and use.minutes == wear.minutes_on(session, life)
  }

  // Nor is any named twice, or the sessions on a receipt wouldn't add up to its hours.
  claim result.uses.sum(use => use.minutes) == played(db, life)

  var sessions = db.sessions.all().to_list()
  sessions.sort_by(((_, session)) => session.start)
  uses = wear.uses(sessions, life)
  Bill { uses, shares: split.shares(price, uses) }
}

// Nothing calls this. Its proof shows that no report, by anyone, moves so much as a cent.
pub fn reporting_costs_nothing(edit db: State, life: Life, price: Price, report: Report) -> Bool
    fails nothing {
  claim result

  db.reports.remove(life.spot_id)
  unreported = bill(db, life, price)
  db.reports.put(life.spot_id, report)
  bill(db, life, price) == unreported
}
