// How people and their shares are shown to the others. Only people.stet gives out email addresses.
import fields
import ../share/prices { Money }
import ../share/roster { Drummer }
import ./account
import ./rows { Share }
import ./state { State }

pub fn drummer(db: State, id: Str) -> Drummer {
  claim result.id == id

  Drummer { id, name: account.name_of(db, id), number: db.names.all().before(id).count() }
}

// One drummer's part of a price.
pub data Stake { drummer: Drummer, minutes: Int, amount: Money }

pub Stake is fields.Fields

pub spec fn share_in(stake: Stake) -> Share {
  Share { drummer_id: stake.drummer.id, minutes: stake.minutes, amount: stake.amount }
}

// Whoever played most comes first.
pub fn stakes(db: State, shares: [Share]) -> List<Stake> {
  // What's shown is the shares themselves.
  claim every stake in result { shares.has(share_in(stake)) }
  claim every share in shares {
    any stake in result { share_in(stake) == share }
  }

  claim result.sum(stake => stake.minutes) == shares.sum(share => share.minutes)
  claim result.sum(stake => stake.amount.units) == shares.sum(share => share.amount.units)

  shares.sorted_by(share => -share.minutes).map(share => Stake {
    drummer: drummer(db, share.drummer_id),
    minutes: share.minutes,
    amount: share.amount,
  })
}
