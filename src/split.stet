// How a price is divided among those who played a piece. Who reported the break isn't an input.
import ../share/prices { Money, Price }
import ./rows { Share, Use }

data Tally { drummer_id: Text, minutes: Int }

spec fn minutes_of(uses: [Use], drummer_id: Str) -> Int {
  uses.sum(use => if use.drummer_id == drummer_id { use.minutes } else { 0 })
}

// Adds up each drummer's minutes, in the order that they first played.
fn tally(uses: [Use]) -> List<Tally> {
  claim result.sum(it => it.minutes) == uses.sum(use => use.minutes)
  claim every line in result {
    line.minutes > 0 and line.minutes == minutes_of(uses, line.drummer_id)
  }

  claim every i in 0..result.size {
    every j in 0..i { result[i].drummer_id != result[j].drummer_id }
  }

  claim every id: Text {
    minutes_of(uses, id) == 0 or any line in result { line.drummer_id == id }
  }

  var lines = List<Tally>()
  for use in uses {
    if lines.find_where(line => line.drummer_id == use.drummer_id) is some(at) {
      lines[at].minutes += use.minutes
    } else {
      lines.push(Tally { drummer_id: use.drummer_id, minutes: use.minutes })
    }
  }

  lines
}

// Whether a share is less than a cent from the price times that drummer's part of the minutes.
pub spec fn is_fair(share: Share, price: Price, all_minutes: Int) -> Bool {
  (share.amount.units - 1) * all_minutes
    < price.units * share.minutes
    < (share.amount.units + 1) * all_minutes
}

// Gives one share for each drummer who played, or none at all if nobody did.
pub fn shares(price: Price, uses: [Use]) -> List<Share> {
  spec total = uses.sum(use => use.minutes)

  // Whoever bought the new piece is owed what they paid, and not a cent more or less.
  claim if not uses.is_empty() { result.sum(share => share.amount.units) == price.units }

  // Nobody is charged who didn't play, and nobody is charged twice.
  claim every share in result {
    share.minutes > 0 and share.minutes == minutes_of(uses, share.drummer_id)
  }

  claim every i in 0..result.size {
    every j in 0..i { result[i].drummer_id != result[j].drummer_id }
  }

  // Everyone's time is counted, and pays at the same rate.
  claim every id: Text {
    minutes_of(uses, id) == 0 or any share in result { share.drummer_id == id }
  }

  claim result.sum(share => share.minutes) == total
  claim every share in result { is_fair(share, price, total) }

  // Nobody is paid for playing.
  claim every share in result { share.amount >= 0 }

  lines = tally(uses)
  amounts = Money(price).split_by_weights(lines.map(line => line.minutes)) else return []
  List.filled_by(lines.size, i => Share {
    drummer_id: lines[i].drummer_id,
    minutes: lines[i].minutes,
    amount: amounts[i],
  })
}
