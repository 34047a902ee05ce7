// The rows that the server saves. The page never gets these, but records that are made from them.
import unicode
import server/store
import ../share/gear { Damage, Model, Place, SpotName }
import ../share/minutes { Minute, minute_of, moment_of }
import ../share/playing { Length, longest_session }
import ../share/prices { Amount, Money, Price }

// One drumhead, cymbal or other part. `price` is what the next one is expected to cost.
pub data Piece { model: Model, price: Price, installed: Minute }

// A job on the kit, such as the crash, and the piece that's doing it now. A spot that's taken off
// the kit is kept, since sessions and charges name it. `takes_marks` is false if an earlier release
// added it.
pub data Spot {
  name: SpotName,
  place: Place,
  piece: Piece,
  is_retired: Bool = false,
  takes_marks: Bool = false,
}

pub data SpotIndexes { name: store.Index<Text>, place: store.Index<Text> }

pub SpotIndexes is store.Indexes<Text, Spot> {
  fn add_keys(edit self, _id: Text, spot: Spot) {
    if spot.is_retired { return }

    // upkeep.stet is stricter. If this were too, a server couldn't start on names that it once
    // took.
    @name.add_unique(unicode.name_key(spot.name))
    if spot.place is not :elsewhere { @place.add_unique(spot.place.name) }
  }
}

// Says that a spot's piece is broken, until it's replaced.
pub data Report { reporter_id: Text, damage: Damage, reported: Moment }

// `swapped` has the ids of the spots where the drummer ticked that they used their own gear.
// `marked` has those where they said so afterward, since the spot wasn't there to tick.
pub data Session {
  drummer_id: Text,
  start: Minute,
  minutes: Length,
  swapped: List<Text>,
  marked: List<Text> = [],
}

pub fn Session.end(self) -> Int { @start + @minutes }

pub fn Session.finished(self) -> Moment { moment_of(@start) + 1m * @minutes }

pub data SessionIndexes { drummer: store.Index<Text>, start: store.Index<Int> }

pub SessionIndexes is store.Indexes<Text, Session> {
  fn add_keys(edit self, _id: Text, session: Session) {
    @drummer.add(session.drummer_id)
    @start.add(session.start)
  }
}

// A session as it was before and after an edit, a mark or an unmark. It has no `after` if it was
// deleted. Which pieces that changed isn't saved, since a piece's dates can be set later.
pub data Correction { made: Moment, before: Session, after: Session? }

// The time that a piece was on the kit, from the minute `installed` up to the minute `removed`.
pub data Life { spot_id: Text, installed: Int, removed: Int }

// The life of the piece that's on the kit, were it to come off at this moment.
pub fn Spot.life(self, spot_id: Str, until: Moment) -> Life {
  Life { spot_id, installed: @piece.installed, removed: minute_of(until) }
}

// The minutes of one session that were played on a piece.
pub data Use { session_id: Text, drummer_id: Text, minutes: Played }

pub type Played = Int where 1 <= it <= longest_session

// One drummer's part of a price, and the minutes that it's for.
pub data Share { drummer_id: Text, minutes: Int, amount: Money }

// The record of a replacement. `name` and `piece` are the spot's as they were, and each share is
// owed to the buyer. `restored_piece_id` is the new piece's id, if this records a canceled charge
// again. An earlier release didn't save that.
pub data Charge {
  spot_id: Text,
  name: SpotName,
  piece: Piece,
  replaced: Minute,
  price: Price,
  buyer_id: Text,
  recorded_by: Text,
  report: Report? = none,
  uses: List<Use>,
  shares: List<Share>,
  canceled: Cancellation? = none,
  restored_piece_id: Text? = none,
} where piece.installed < replaced

// `piece_number` is the place in line of the piece that was put back: 1 for the spot's first, 2 for
// one that replaced the first, and so on. Canceling frees a number for another piece, so it's no
// id, but `redos.put_back_by` works the id out from it. It's none if an earlier release saved this.
// `new_model` and `new_report` are those of the piece that came off to make way for it.
pub data Cancellation {
  canceled_by: Text,
  at: Moment,
  piece_number: Int? = none,
  new_model: Model = "",
  new_report: Report? = none,
}

pub fn Charge.stands(self) -> Bool { @canceled is none }

pub fn Charge.life(self) -> Life {
  Life { spot_id: @spot_id, installed: @piece.installed, removed: @replaced }
}

pub fn Charge.share_of(self, drummer_id: Str) -> read Share? {
  @shares.first_where(share => share.drummer_id == drummer_id)
}

// The buyer doesn't owe themselves their own share.
pub fn Charge.is_debt(self, share: Share) -> Bool {
  share.drummer_id != @buyer_id and share.amount > 0
}

pub fn Charge.is_owed_by(self, drummer_id: Str) -> Bool {
  claim result
    == (drummer_id != @buyer_id
      and any share in @shares { share.drummer_id == drummer_id and share.amount > 0 })

  @shares.any(share => share.drummer_id == drummer_id and @is_debt(share))
}

// `standing` has the spot of each charge that hasn't been canceled.
pub data ChargeIndexes {
  standing: store.Index<Text>,
  buyer: store.Index<Text>,
  session: store.Index<Text>,
}

pub ChargeIndexes is store.Indexes<Text, Charge> {
  fn add_keys(edit self, _id: Text, charge: Charge) {
    claim every id: Text {
      @session.has(id) == (old @session.has(id) or charge.uses.any(use => use.session_id == id))
    }

    claim every id: Text {
      @standing.has(id) == (old @standing.has(id) or (charge.stands() and charge.spot_id == id))
    }

    if charge.stands() { @standing.add(charge.spot_id) }
    @buyer.add(charge.buyer_id)
    for use in charge.uses { @session.add(use.session_id) }
  }
}

pub type StepKind = confirmed | declined | withdrawn | reversed

pub data Step { kind: StepKind, taken_by: Text, taken: Moment }

// Money that one drummer has given another, which belongs to no charge. `steps` has those that came
// after it was recorded, oldest first, so it's empty while the payment waits.
pub data Payment {
  payer_id: Text,
  payee_id: Text,
  amount: Amount,
  recorded_by: Text,
  recorded: Moment,
  steps: List<Step>,
} where payer_id != payee_id

pub fn Payment.latest_step(self) -> StepKind? { @steps.last()?.kind }

// `pair` has the payer and the payee of each payment, and `waiting` those of each one that waits.
pub data PaymentIndexes {
  person: store.Index<Text>,
  pair: store.Index<(Text, Text)>,
  waiting: store.Index<(Text, Text)>,
}

pub PaymentIndexes is store.Indexes<Text, Payment> {
  fn add_keys(edit self, _id: Text, payment: Payment) {
    @person.add(payment.payer_id)
    @person.add(payment.payee_id)
    @pair.add((payment.payer_id, payment.payee_id))
    if payment.steps.is_empty() { @waiting.add((payment.payer_id, payment.payee_id)) }
  }
}

// Says that one share of one charge has been paid. Only an earlier release could save one. `id`
// puts it in order among the unmarkings, even if the clock has been set back. The oldest releases
// left that blank, which comes first.
pub data PaidShare { marked_by: Text, marked: Moment, id: Text = "" }

// What's kept of a paid share once it has been marked as unpaid.
pub data ShareUnmarking { paid: PaidShare, unmarked_by: Text, unmarked: Moment }

pub ShareUnmarking is store.Row {
  paid as "payment"
  unmarked_by as "reversed_by"
  unmarked as "reversed"
}
