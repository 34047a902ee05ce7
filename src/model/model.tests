// A plain model of the whole room, which counts half hours one at a time. histories.tests plays the
// same steps on it and on the server. It shares no code with the server, and has to stay that way,
// so it imports only the types of a price and of a report as it's shown.
import ../../share/prices { Price }
import ../reports { Break }

// Time is in half hours, and both pieces go on at 0.
pub type Slot = Int where -3 <= it <= 16
pub type SlotCount = Int where 1 <= it <= 5
pub type Name = ann | bo | cy | keeper
pub type Gear = crash | snare

pub table Cost | price: Price | make: Str {
  tiny         | 0.02         | "Tin"
  odd          | 99.99        | "Brass"
  round        | 20           | ""
  huge         | 100_000      | "Gold"
}

pub data Playing { start: Slot, count: SlotCount, has_own_crash: Bool, has_own_snare: Bool }

// `missing` has the gear that hadn't been added when the session was logged.
pub data Played {
  id: Text,
  name: Name,
  playing: Playing,
  missing: List<Gear>,
  marked: List<Gear> = [],
}

// A session before and after it was edited, deleted, marked or unmarked.
pub data Changed { before: Played, after: Played? }

// `serial` is stamped on a piece when it's bought, and stays whatever happens to its date or make.
pub data OnKit {
  serial: Int = 0,
  installed: Int = 0,
  price: Price = 99.99,
  make: Text = "",
  report: Break? = none,
}

pub data Part { name: Name, slots: Int, cents: Int }

pub data Charged {
  id: Text,
  gear: Gear,
  piece: OnKit,
  replaced: Int,
  price: Price,
  buyer: Name,
  parts: List<Part>,
  session_ids: List<Text>,
  changes: List<Changed>,  // Those that had been made by then.
  paid_by: List<Name> = [],
  markings: List<(Name, Bool, Name)> = [],  // Whose share, whether it's paid, and who said so.
  is_canceled: Bool = false,
  new_piece: OnKit = OnKit {},  // As it was when the charge was canceled.
}

// `steps` has each word of its history, and who is named with it.
pub data Paying { id: Text, payer: Name, payee: Name, cents: Int, steps: List<(Text, Name)> }

// What the keeper was last shown of the whole plan, and how many payments there were by then.
pub data Question { lines: List<(Name, Name, Int)> = [], payment_count: Int = 0 }

// The form that was last opened from a line, and how many payments there were by then.
pub data LineForm { payer: Name, payee: Name, payment_count: Int }

// `pieces` goes by Gear.
pub data Model {
  pieces: List<OnKit> = [OnKit {}, OnKit {}],
  sessions: List<Played> = [],
  changes: List<Changed> = [],
  charges: List<Charged> = [],
  payments: List<Paying> = [],
  question: Question = Question {},
  line_form: LineForm? = none,
}

// ## What the rules say

fn Playing.slots(self) -> List<Int> { List.filled_by(@count, i => @start + i) }

pub fn Playing.has_own(self, gear: Gear) -> Bool {
  if gear is :crash { @has_own_crash } else { @has_own_snare }
}

pub fn Played.slots_on(self, gear: Gear, from: Int, until: Int) -> Int {
  if @playing.has_own(gear) or @marked.has(gear) { return 0 }
  @playing.slots().count(slot => from <= slot < until)
}

pub fn Model.counted(self, gear: Gear, from: Int, until: Int) -> List<Played> {
  @sessions.filter(it => it.slots_on(gear, from, until) > 0)
}

// Each share is rounded down, and the spare cents go to those who lost most by that. In a tie
// they go to whoever played first.
pub fn Model.divide(self, gear: Gear, until: Int, price: Price) -> List<Part> {
  from = @pieces[Int(gear)].installed
  counted = @counted(gear, from, until).sorted_by(it => it.playing.start)
  all_slots = counted.sum(it => it.slots_on(gear, from, until))
  var parts = List<Part>()
  for name in counted.map(it => it.name) {
    if parts.any(part => part.name == name) { continue }
    slots = counted.filter(it => it.name == name).sum(it => it.slots_on(gear, from, until))
    parts.push(Part { name, slots, cents: price.units * slots / all_slots })
  }

  parts.sort_by(part => -(price.units * part.slots % all_slots))
  spare = price.units - parts.sum(part => part.cents)
  for i in 0..min(spare, parts.size) { parts[i].cents += 1 }
  parts
}

pub fn cents_of(parts: [Part], name: Name) -> Int {
  parts.filter(part => part.name == name).sum(part => part.cents)
}

pub fn Charged.owed_by(self, name: Name) -> Int {
  if @is_canceled or name == @buyer { 0 } else { cents_of(@parts, name) }
}

pub fn Model.is_frozen(self, id: Str) -> Bool { @charges.any(it => it.session_ids.has(id)) }

pub fn Model.clashes(self, name: Name, playing: Playing, id: Str = "") -> Bool {
  @sessions.any(it => {
    it.id != id and it.name == name and it.playing.slots().any(slot => playing.slots().has(slot))
  })
}

pub fn Model.latest_charge(self, gear: Gear) -> Text? {
  @charges.last_where(it => it.gear == gear and not it.is_canceled).map(it => copy it.id)
}

pub fn Paying.latest(self) -> Str { @steps[@steps.size - 1].0 }

pub fn may_confirm(by: Name, payer: Name, payee: Name) -> Bool {
  by == payee or (by is :keeper and payer is not :keeper)
}

pub fn Model.has_taken_part(self, name: Name) -> Bool {
  @sessions.any(it => it.name == name)
    or @charges.any(it => it.buyer == name)
    or @payments.any(it => it.payer == name or it.payee == name)
}

pub fn Model.is_waiting(self, payer: Name, payee: Name) -> Bool {
  @payments.any(it => it.payer == payer and it.payee == payee and it.latest() == "recorded")
}

// The id of each charge and payment that moves this balance, and by how many cents.
pub fn Model.items(self, name: Name) -> List<(Text, Int)> {
  var items = List<(Text, Int)>()
  for charge in @charges {
    unpaid = Name.all.filter(debtor => not charge.paid_by.has(debtor))
    theirs = unpaid.filter(_ => name == charge.buyer).sum(debtor => charge.owed_by(debtor))
    items.push((charge.id, theirs - if unpaid.has(name) { charge.owed_by(name) } else { 0 }))
  }

  for payment in @payments {
    if payment.latest() != "confirmed" { continue }
    if payment.payer == name { items.push((payment.id, payment.cents)) }
    if payment.payee == name { items.push((payment.id, -payment.cents)) }
  }

  items.filter(((_, cents)) => cents != 0)
}

pub fn Model.balance(self, name: Name) -> Int { @items(name).sum(((_, cents)) => cents) }

pub const by_invitation: List<Name> = [:keeper, :ann, :bo, :cy]

// Lays the debts end to end, and the credits beside them. Each pays whoever they lie next to.
pub fn Model.plan(self) -> List<(Name, Name, Int)> {
  var lines = List<(Name, Name, Int)>(), debts = 0
  for payer in by_invitation {
    debt = max(-@balance(payer), 0)
    var credits = 0
    for payee in by_invitation {
      credit = max(@balance(payee), 0)
      overlap = min(debts + debt, credits + credit) - max(debts, credits)
      if overlap > 0 { lines.push((payer, payee, overlap)) }
      credits += credit
    }

    debts += debt
  }

  lines
}

pub fn Model.lines_to_record(self) -> List<(Name, Name, Int)> {
  @plan().filter(((payer, payee, cents)) => not @is_waiting(payer, payee) and cents <= 10_000_000)
}

pub fn Model.has_question_changed(self) -> Bool {
  @question.lines != @lines_to_record() or @payments[@question.payment_count..].any(it => {
    @question.lines.any(((payer, payee, _)) => it.payer == payer and it.payee == payee)
  })
}

pub fn Model.is_stopped(self, form: LineForm, payer: Name, payee: Name) -> Bool {
  [payer, payee].all(name => name == form.payer or name == form.payee)
    and @payments[form.payment_count..].any(it => it.payer == form.payer and it.payee == form.payee)
}

// ## What changes it

pub fn Model.add_payment(edit self, id: Str, payer: Name, payee: Name, cents: Int, by: Name) {
  var steps: List<(Text, Name)> = [("recorded", by)]
  if by != payer { steps.push(("confirmed", by)) }
  @payments.push(Paying { id, payer, payee, cents, steps })
}

pub fn Model.add_charge(
  edit self,
  id: Str,
  gear: Gear,
  at: Slot,
  cost: Cost,
  buyer: Name,
  redo: Charged?,
) {
  (piece, parts) = (copy @pieces[Int(gear)], @divide(gear, at, cost.price))
  session_ids = @counted(gear, piece.installed, at).map(it => copy it.id)
  @charges.push(Charged {
    id,
    gear,
    piece,
    replaced: at,
    price: cost.price,
    buyer,
    parts,
    session_ids,
    changes: @changes,
  })

  @pieces[Int(gear)] = OnKit {
    serial: redo?.new_piece.serial else @charges.size,
    installed: at,
    price: cost.price,
    make: cost.make,
    report: redo?.new_piece.report,
  }
}

pub fn Model.set_mark(edit self, at: Int, gear: Gear, is_marked: Bool) {
  var marked = @sessions[at].marked.filter(other => other != gear)
  if is_marked { marked.push(gear) }
  @change(at, Played { ..@sessions[at], marked })
}

pub fn Model.change(edit self, at: Int, take after: Played?) {
  @changes.push(Changed { before: @sessions[at], after })
  if after is some(played) { @sessions[at] = played } else { _ = @sessions.remove(at) }
}
