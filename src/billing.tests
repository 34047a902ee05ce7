// Plays generated histories against the server, and against a plain model that counts half hours
// one at a time. The model shares no code with the server, and has to stay that way.
import calls { Edit, Seen }
import extra/data_table { Query }
import server/scenarios { TestClient, kill, start }
import ./account { joined, signed_in }
import ./balances
import ./charges
import ./corrected_hours { NetChange }
import ./corrections
import ./drummers { Stake }
import ./earlier { OwingRoom, play_owing_room }
import ./helpers { add_piece, dues_of, february, id_of, reporting }
import ./history
import ./kit { Details }
import ./main { play }
import ./marks
import ./paid_shares
import ./payments { NewPayment, OpenedLine }
import ./plan { Due }
import ./replacements { Replacement }
import ./reports { Break }
import ./rows { StepKind }
import ./sessions { Entry }
import ./upkeep
import ./whole_plan

// Time is in half hours, and both pieces go on at 0.
type Slot = Int where -3 <= it <= 16
type SlotCount = Int where 1 <= it <= 5
type Name = ann | bo | cy | keeper
type Gear = crash | snare

table Cost | price: Price | make: Str {
  tiny     | 0.02         | "Tin"
  odd      | 99.99        | "Brass"
  round    | 20           | ""
  huge     | 100_000      | "Gold"
}

data Playing { start: Slot, count: SlotCount, has_own_crash: Bool, has_own_snare: Bool }

// `which` picks one of the sessions, charges or payments, and `by` is who tries it. If that's none,
// it's the session's drummer, or the keeper who agrees to the whole plan. A line's form keeps its
// own payer or payee where that's none.
type Step =
  | log(name: Name, playing: Playing)
  | correct(which: u8, playing: Playing)
  | delete(which: u8)
  | mark_own(which: u8, gear: Gear, by: Name?, is_marked: Bool)
  | mark_all_own(gear: Gear, by: Name, is_marked: Bool)
  | report(gear: Gear, by: Name)
  | withdraw(gear: Gear)
  | describe(gear: Gear, cost: Cost, installed: Slot?)
  | replace(gear: Gear, at: Slot, cost: Cost, buyer: Name)
  | cancel(which: u8)
  | redo(which: u8, at: Slot, cost: Cost)
  | mark_unpaid(which: u8, debtor: Name, by: Name)
  | pay(payer: Name, payee: Name, cost: Cost, by: Name)
  | open_line(which: u8)
  | send_line(payer: Name?, payee: Name?, cost: Cost, by: Name)
  | decide(which: u8, kind: StepKind, by: Name)
  | open_question
  | agree(by: Name?)
  | restart

// `missing` has the gear that hadn't been added when the session was logged.
data Played { id: Text, name: Name, playing: Playing, missing: List<Gear>, marked: List<Gear> = [] }

// A session before and after it was edited, deleted, marked or unmarked.
data Changed { before: Played, after: Played? }

// `serial` is stamped on a piece when it's bought, and stays whatever happens to its date or make.
data OnKit {
  serial: Int = 0,
  installed: Int = 0,
  price: Price = 99.99,
  make: Text = "",
  report: Break? = none,
}

data Part { name: Name, slots: Int, cents: Int }

data Charged {
  id: Text,
  gear: Gear,
  piece: OnKit,
  replaced: Int,
  price: Price,
  buyer: Name,
  parts: List<Part>,
  session_ids: List<Text>,
  changes: List<Changed>,  // Those that had been made by then.
  paid_by: List<Name> = [],
  markings: List<(Name, Bool, Name)> = [],  // Whose share, whether it's paid, and who said so.
  is_canceled: Bool = false,
  new_piece: OnKit = OnKit {},  // As it was when the charge was canceled.
}

// `steps` has each word of its history, and who is named with it.
data Paying { id: Text, payer: Name, payee: Name, cents: Int, steps: List<(Text, Name)> }

// What the keeper was last shown of the whole plan, and how many payments there were by then.
data Question { lines: List<(Name, Name, Int)> = [], dues: List<Due> = [], payment_count: Int = 0 }

// The form that was last opened from a line, and how many payments there were by then.
data LineForm { payer: Name, payee: Name, opened: OpenedLine, payment_count: Int }

// `clients` and `user_ids` go by Name, and `spot_ids` and `pieces` by Gear.
data Model {
  clients: List<TestClient>,
  user_ids: List<Text>,
  spot_ids: List<Text>,
  pieces: List<OnKit> = [OnKit {}, OnKit {}],
  sessions: List<Played> = [],
  changes: List<Changed> = [],
  charges: List<Charged> = [],
  payments: List<Paying> = [],
  question: Question = Question {},
  line_form: LineForm? = none,
}

// ## What the rules say

fn Playing.slots(self) -> List<Int> { List.filled_by(@count, i => @start + i) }

fn Playing.has_own(self, gear: Gear) -> Bool {
  if gear is :crash { @has_own_crash } else { @has_own_snare }
}

fn Played.slots_on(self, gear: Gear, from: Int, until: Int) -> Int {
  if @playing.has_own(gear) or @marked.has(gear) { return 0 }
  @playing.slots().count(slot => from <= slot < until)
}

fn Model.counted(self, gear: Gear, from: Int, until: Int) -> List<Played> {
  @sessions.filter(it => it.slots_on(gear, from, until) > 0)
}

// Each share is rounded down, and the spare cents go to those who lost most by that. In a tie
// they go to whoever played first.
fn Model.divide(self, gear: Gear, until: Int, price: Price) -> List<Part> {
  from = @pieces[Int(gear)].installed
  counted = @counted(gear, from, until).sorted_by(it => it.playing.start)
  all_slots = counted.sum(it => it.slots_on(gear, from, until))
  var parts = List<Part>()
  for name in counted.map(it => it.name) {
    if parts.any(part => part.name == name) { continue }
    slots = counted.filter(it => it.name == name).sum(it => it.slots_on(gear, from, until))
    parts.push(Part { name, slots, cents: price.units * slots / all_slots })
  }

  parts.sort_by(part => -(price.units * part.slots % all_slots))
  spare = price.units - parts.sum(part => part.cents)
  for i in 0..min(spare, parts.size) { parts[i].cents += 1 }
  parts
}

fn cents_of(parts: [Part], name: Name) -> Int {
  parts.filter(part => part.name == name).sum(part => part.cents)
}

fn Charged.owed_by(self, name: Name) -> Int {
  if @is_canceled or name == @buyer { 0 } else { cents_of(@parts, name) }
}

fn Model.is_frozen(self, id: Str) -> Bool { @charges.any(it => it.session_ids.has(id)) }

fn Model.clashes(self, name: Name, playing: Playing, id: Str = "") -> Bool {
  @sessions.any(it => {
    it.id != id and it.name == name and it.playing.slots().any(slot => playing.slots().has(slot))
  })
}

fn Model.latest_charge(self, gear: Gear) -> Text? {
  @charges.last_where(it => it.gear == gear and not it.is_canceled).map(it => copy it.id)
}

fn Paying.latest(self) -> Str { @steps[@steps.size - 1].0 }

fn may_confirm(by: Name, payer: Name, payee: Name) -> Bool {
  by == payee or (by is :keeper and payer is not :keeper)
}

fn Model.has_taken_part(self, name: Name) -> Bool {
  @sessions.any(it => it.name == name)
    or @charges.any(it => it.buyer == name)
    or @payments.any(it => it.payer == name or it.payee == name)
}

fn Model.is_waiting(self, payer: Name, payee: Name) -> Bool {
  @payments.any(it => it.payer == payer and it.payee == payee and it.latest() == "recorded")
}

// The id of each charge and payment that moves this balance, and by how many cents.
fn Model.items(self, name: Name) -> List<(Text, Int)> {
  var items = List<(Text, Int)>()
  for charge in @charges {
    unpaid = Name.all.filter(debtor => not charge.paid_by.has(debtor))
    theirs = unpaid.filter(_ => name == charge.buyer).sum(debtor => charge.owed_by(debtor))
    items.push((charge.id, theirs - if unpaid.has(name) { charge.owed_by(name) } else { 0 }))
  }

  for payment in @payments {
    if payment.latest() != "confirmed" { continue }
    if payment.payer == name { items.push((payment.id, payment.cents)) }
    if payment.payee == name { items.push((payment.id, -payment.cents)) }
  }

  items.filter(((_, cents)) => cents != 0)
}

fn Model.balance(self, name: Name) -> Int { @items(name).sum(((_, cents)) => cents) }

const by_invitation: List<Name> = [:keeper, :ann, :bo, :cy]

// Lays the debts end to end, and the credits beside them. Each pays whoever they lie next to.
fn Model.plan(self) -> List<(Name, Name, Int)> {
  var lines = List<(Name, Name, Int)>(), debts = 0
  for payer in by_invitation {
    debt = max(-@balance(payer), 0)
    var credits = 0
    for payee in by_invitation {
      credit = max(@balance(payee), 0)
      overlap = min(debts + debt, credits + credit) - max(debts, credits)
      if overlap > 0 { lines.push((payer, payee, overlap)) }
      credits += credit
    }

    debts += debt
  }

  lines
}

fn Model.lines_to_record(self) -> List<(Name, Name, Int)> {
  @plan().filter(((payer, payee, cents)) => not @is_waiting(payer, payee) and cents <= 10_000_000)
}

fn Model.has_question_changed(self) -> Bool {
  @question.lines != @lines_to_record() or @payments[@question.payment_count..].any(it => {
    @question.lines.any(((payer, payee, _)) => it.payer == payer and it.payee == payee)
  })
}

fn Model.is_stopped(self, form: LineForm, payer: Name, payee: Name) -> Bool {
  [payer, payee].all(name => name == form.payer or name == form.payee)
    and @payments[form.payment_count..].any(it => it.payer == form.payer and it.payee == form.payee)
}

// ## Taking a step in both

fn time_of(slot: Int) -> Moment { february(1, 12) + 30m * slot }

fn Model.entry(self, playing: Playing) -> Entry {
  Entry {
    finished: time_of(playing.start + playing.count),
    minutes: 30 * playing.count,
    swapped: Gear.all.filter(gear => playing.has_own(gear)).map(gear => copy @spot_ids[Int(gear)]),
  }
}

// Returns none if the call is refused. A change that only `State.rules` stops isn't a refusal.
fn attempt<T>(call: fn() -> T fails calls.CallError) -> T? {
  some(call() catch e {
    expect e.kind is :invalid | :forbidden
    return none
  })
}

fn Model.take_step(edit self, step: Step) {
  keeper = copy @clients[Int(Name.keeper)]
  match step {
    :log(name, playing) => {
      logged = attempt(() => @clients[Int(name)].send(Server.sessions.log(@entry(playing))))
      expect (logged is none) == @clashes(name, playing)
      missing = Gear.all.filter(gear => Int(gear) >= @spot_ids.size)
      if logged is some(it) { @sessions.push(Played { id: it.id, name, playing, missing }) }
    }
    :correct(which, playing) => {
      at = pick(which, @sessions.size) else return
      Played { id, name, .. } = copy @sessions[at]
      change = Edit.of(@entry(@sessions[at].playing), @entry(playing))
      saved = attempt(() => @clients[Int(name)].send(Server.sessions.update(id, change)))
      expect (saved is none) == (@is_frozen(id) or @clashes(name, playing, id))
      if saved is not none { @change(at, Played { ..@sessions[at], playing }) }
    }
    :delete(which) => {
      at = pick(which, @sessions.size) else return
      Played { id, name, playing, .. } = copy @sessions[at]
      done = attempt(
        () => @clients[Int(name)].send(Server.sessions.delete(id, Seen.of(@entry(playing))))
      )
      expect (done is none) == @is_frozen(id)
      if done is not none { @change(at, none) }
    }
    :mark_own(which, gear, by, is_marked) => {
      at = pick(which, @sessions.size) else return
      Played { id, name, missing, .. } = copy @sessions[at]
      marker = by else name
      marking = Server.marks.set(@spot_ids[Int(gear)], id, is_marked)
      done = attempt(() => @clients[Int(marker)].send(marking))
      expect (done is not none)
        == (marker == name and missing.has(gear) and @latest_charge(gear) is none)
      if done is not none { @set_mark(at, gear, is_marked) }
    }
    :mark_all_own(gear, by, is_marked) => {
      marking = Server.marks.set_all(@spot_ids[Int(gear)], is_marked)
      done = attempt(() => @clients[Int(by)].send(marking))
      expect (done is not none) == (@latest_charge(gear) is none)
      if done is none { return }
      for at in 0..@sessions.size {
        if @sessions[at].name == by and @sessions[at].missing.has(gear) {
          @set_mark(at, gear, is_marked)
        }
      }
    }
    :report(gear, by) => {
      done = attempt(() => @clients[Int(by)].send(reporting(@spot_ids[Int(gear)], by.name)))
      expect (done is not none) == (@pieces[Int(gear)].report is none)
      if done is not none { @pieces[Int(gear)].report = @shown_report(gear) }
    }
    :withdraw(gear) => {
      report = @pieces[Int(gear)].report.take() else return
      keeper.send(Server.reports.withdraw(@spot_ids[Int(gear)], Seen.of(report.reported)))
    }
    :describe(gear, cost, new_date) => {
      (id, before) = (@spot_ids[Int(gear)], @pieces[Int(gear)].installed)
      installed: Int = if new_date is some(slot) { slot } else { before }
      seen = keeper.send(Server.kit.piece(id)).details
      change = Edit.of(seen, Details {
        ..seen,
        model: cost.make,
        price: cost.price,
        installed: time_of(installed),
      })

      saved = attempt(() => keeper.send(Server.upkeep.update(id, change)))
      expect (saved is none) == (installed != before and @latest_charge(gear) is not none)
      if saved is none { return }
      @pieces[Int(gear)] = OnKit {
        ..@pieces[Int(gear)],
        installed,
        price: cost.price,
        make: cost.make,
      }
    }
    :replace(gear, at, cost, buyer) => @replace(gear, at, cost, buyer, none)
    :redo(which, at, cost) => {
      charge = copy @charges[pick(which, @charges.size) else return]
      @replace(charge.gear, at, cost, charge.buyer, charge)
    }
    :cancel(which) => {
      at = pick(which, @charges.size) else return
      Charged { id, gear, piece, paid_by, .. } = copy @charges[at]
      done = attempt(() => keeper.send(Server.corrections.cancel(id)))
      expect (done is not none) == (@latest_charge(gear) == id and paid_by.is_empty())
      if done is none { return }
      @charges[at].is_canceled = true
      @charges[at].new_piece = @pieces[Int(gear)]
      @pieces[Int(gear)] = piece
    }
    :mark_unpaid(which, debtor, by) => {
      at = pick(which, @charges.size) else return
      charge = copy @charges[at]
      marking = Server.paid_shares.mark_unpaid(charge.id, @user_ids[Int(debtor)])
      done = attempt(() => @clients[Int(by)].send(marking))
      may_mark = by != debtor and (by == charge.buyer or by is :keeper)
      expect (done is not none) == (may_mark and charge.owed_by(debtor) > 0)
      if done is none { return }
      if charge.paid_by.has(debtor) { @charges[at].markings.push((debtor, false, by)) }
      @charges[at].paid_by.retain(name => name != debtor)
    }
    :pay(payer, payee, cost, by) => @pay(payer, payee, cost, by, none)
    :open_line(which) => {
      at = pick(which, @plan().size) else return
      ((payer, payee, _), line) = (@plan()[at], keeper.send(Server.plan.lines())[at])
      opened = OpenedLine {
        payer_id: line.payer.id,
        payee_id: line.payee.id,
        earlier: line.earlier,
      }

      @line_form = LineForm { payer, payee, opened, payment_count: @payments.size }
    }
    :send_line(payer, payee, cost, by) => {
      form = copy @line_form else return
      @pay(payer else form.payer, payee else form.payee, cost, by, form)
    }
    :decide(which, kind, by) => {
      at = pick(which, @payments.size) else return
      payment = copy @payments[at]
      done = attempt(() => @clients[Int(by)].send(Server.payments.take_step(payment.id, kind)))
      is_theirs = if kind is :withdrawn {
        by == payment.payer
      } else {
        may_confirm(by, payment.payer, payment.payee)
      }

      is_next = payment.latest() == if kind is :reversed { "confirmed" } else { "recorded" }
      expect (done is not none) == (is_theirs and (is_next or payment.latest() == kind.name))
      if is_theirs and is_next { @payments[at].steps.push((kind.name, by)) }
    }
    :open_question => {
      @question = Question {
        lines: @lines_to_record(),
        dues: dues_of(keeper),
        payment_count: @payments.size,
      }
    }
    :agree(by) => @agree(by else :keeper)
    :restart => {
      kill()
      start([])
    }
  }
}

fn Model.pay(edit self, payer: Name, payee: Name, cost: Cost, by: Name, form: LineForm?) {
  entered = NewPayment {
    payer_id: @user_ids[Int(payer)],
    payee_id: @user_ids[Int(payee)],
    amount: cost.price,
  }

  made = attempt(() => @clients[Int(by)].send(Server.payments.record(entered, line: form?.opened)))
  expect (made is not none)
    == (payer != payee
      and (by == payer or may_confirm(by, payer, payee))
      and @has_taken_part(payer)
      and @has_taken_part(payee)
      and not @is_waiting(payer, payee)
      and not (form is some(it) and @is_stopped(it, payer, payee)))
  if made is some(id) { @add_payment(id, payer, payee, cost.price.units, by) }
}

fn Model.add_payment(edit self, id: Str, payer: Name, payee: Name, cents: Int, by: Name) {
  var steps: List<(Text, Name)> = [("recorded", by)]
  if by != payer { steps.push(("confirmed", by)) }
  @payments.push(Paying { id, payer, payee, cents, steps })
}

// The question stays open, so that it can be agreed to again.
fn Model.agree(edit self, by: Name) {
  lines = copy @question.lines
  made = attempt(() => @clients[Int(by)].send(Server.whole_plan.record(Seen.of(@question.dues))))
  expect (made is not none)
    == (by is :keeper and not lines.is_empty() and not @has_question_changed())
  ids = made else return
  expect ids.size == lines.size
  for i, (payer, payee, cents) in lines { @add_payment(ids[i], payer, payee, cents, by) }
  expect @lines_to_record().is_empty()
}

fn Model.replace(edit self, gear: Gear, at: Slot, cost: Cost, buyer: Name, redo: Charged?) {
  keeper = copy @clients[Int(Name.keeper)]
  (spot_id, piece) = (copy @spot_ids[Int(gear)], copy @pieces[Int(gear)])
  may_buy = buyer is :keeper
    or @sessions.any(it => it.name == buyer)
    or @charges.any(it => it.buyer == buyer)
  parts = @divide(gear, at, cost.price)
  stakes = keeper.send(Server.replacements.preview(spot_id, time_of(at), cost.price))
  @check_stakes(stakes, parts)
  net_changes = keeper.send(Server.replacements.net_changes(spot_id, time_of(at)))
  @check_changes(net_changes, @changes, gear, piece.installed, at)

  shown = keeper.send(Server.kit.piece(spot_id))
  recording = Server.replacements.record(
    spot_id,
    shown.piece_id,
    Seen.of(shown.details),
    Seen.of(stakes),
    redo.map(it => copy it.id),
    Replacement {
      price: cost.price,
      replaced: time_of(at),
      buyer_id: @user_ids[Int(buyer)],
      model: cost.make,
    },
  )
  made = attempt(() => keeper.send(recording))
  may_redo = redo is none or redo?.piece.serial == piece.serial
  expect (made is not none) == (at > piece.installed and may_buy and may_redo)
  if made is some(id) { @add_charge(id, gear, at, cost, buyer, redo) }
}

fn Model.add_charge(
  edit self,
  id: Str,
  gear: Gear,
  at: Slot,
  cost: Cost,
  buyer: Name,
  redo: Charged?,
) {
  (piece, parts) = (copy @pieces[Int(gear)], @divide(gear, at, cost.price))
  session_ids = @counted(gear, piece.installed, at).map(it => copy it.id)
  @charges.push(Charged {
    id,
    gear,
    piece,
    replaced: at,
    price: cost.price,
    buyer,
    parts,
    session_ids,
    changes: @changes,
  })

  @pieces[Int(gear)] = OnKit {
    serial: redo?.new_piece.serial else @charges.size,
    installed: at,
    price: cost.price,
    make: cost.make,
    report: redo?.new_piece.report,
  }
}

fn Model.set_mark(edit self, at: Int, gear: Gear, is_marked: Bool) {
  var marked = @sessions[at].marked.filter(other => other != gear)
  if is_marked { marked.push(gear) }
  @change(at, Played { ..@sessions[at], marked })
}

fn Model.change(edit self, at: Int, take after: Played?) {
  @changes.push(Changed { before: @sessions[at], after })
  if after is some(played) { @sessions[at] = played } else { _ = @sessions.remove(at) }
}

// This counts back from the newest.
fn pick(which: u8, size: Int) -> Int? {
  if size == 0 { none } else { size - 1 - Int(which) % size }
}

// ## Comparing what's shown

fn Model.shown_report(self, gear: Gear) -> Break? {
  @clients[Int(Name.keeper)].send(Server.kit.piece(@spot_ids[Int(gear)])).broken
}

fn Model.check_stakes(self, stakes: [Stake], parts: [Part]) {
  expect stakes.map(it => (copy it.drummer.id, it.minutes, it.amount.units)).sorted()
    == parts.map(it => (copy @user_ids[Int(it.name)], 30 * it.slots, it.cents)).sorted()
}

fn Model.check_changes(
  self,
  shown: [NetChange],
  changes: [Changed],
  gear: Gear,
  from: Int,
  until: Int,
) {
  for name in Name.all {
    var expected = List<(Moment, Int, Int)>()
    for change in reverse changes {
      before = 30 * change.before.slots_on(gear, from, until)
      after = 30 * (change.after.map(it => it.slots_on(gear, from, until)) else 0)
      if change.before.name == name and before != after {
        expected.push((time_of(change.before.playing.start), before, after))
      }
    }

    theirs = shown.filter(it => it.drummer.id == @user_ids[Int(name)])
    expect theirs.size == min(expected.size, 1)
    expect theirs.flat_map(it => it.corrections.map(row => (row.start, row.before, row.after)))
      == expected
    expect theirs.sum(it => it.minutes) == expected.sum(((_, before, after)) => after - before)
  }
}

fn Model.check_kit(self, viewer: Name) {
  shown = @clients[Int(viewer)].send(Server.kit.overview())
  var all_parts = List<Part>()
  for gear in Gear.all {
    (piece, on_kit) = (shown.pieces[Int(gear)], @pieces[Int(gear)])
    parts = @divide(gear, 100, on_kit.price)
    expect piece.details.installed == time_of(on_kit.installed)
    expect piece.details.price == on_kit.price and piece.details.model == on_kit.make
    expect piece.my_amount.units == cents_of(parts, viewer)
    expect @shown_report(gear) == on_kit.report
    @check_stakes(piece.stakes, parts)
    net_changes = @clients[Int(viewer)].send(Server.corrected_hours.for_piece(piece.id))
    @check_changes(net_changes, @changes, gear, on_kit.installed, 100)
    all_parts.extend(parts)
  }

  players = Name.all.filter(name => all_parts.any(part => part.name == name))
  expect shown.totals.map(it => (copy it.drummer.id, it.amount.units)).sorted()
    == players.map(name => (copy @user_ids[Int(name)], cents_of(all_parts, name))).sorted()
}

fn Model.check_charges(self, viewer: Name) {
  for charge in @charges {
    receipt = @clients[Int(viewer)].send(Server.charges.receipt(charge.id))
    @check_stakes(receipt.stakes, charge.parts)
    @check_changes(
      receipt.net_changes, charge.changes, charge.gear, charge.piece.installed, charge.replaced,
    )
    expect (receipt.canceled?.may_redo == true)
      == (@pieces[Int(charge.gear)].serial == charge.piece.serial)
    expect receipt.reported_by == charge.piece.report?.reporter
    expect receipt.markings.map(it => "{it.debtor.name} {it.is_paid} {it.marked_by}".lower_ascii())
      == charge.markings.map(((debtor, is_paid, by)) => "{debtor.name} {is_paid} {by.name}")
    paid = @clients[Int(viewer)].send(Server.paid_shares.for_charge(charge.id))
    expect paid.map(it => (copy it.debtor.id, it.amount.units)).sorted()
      == charge.paid_by.map(name => (copy @user_ids[Int(name)], charge.owed_by(name))).sorted()
    expect receipt.row.my_amount.units
      == if charge.is_canceled { 0 } else { cents_of(charge.parts, viewer) }
    expect receipt.uses.map(use => copy use.session_id).sorted() == charge.session_ids.sorted()

    late = @counted(charge.gear, charge.piece.installed, charge.replaced)
      .filter(it => not charge.is_canceled and not charge.session_ids.has(it.id))
    expect receipt.late_uses.map(use => copy use.session_id).sorted()
      == late.map(it => copy it.id).sorted()
  }
}

// A charge can be recorded again just while the piece that it was for is back on the kit, so no
// purchase is charged for twice. The form then starts with what the keeper had entered.
fn Model.check_redos(self) {
  for charge in @charges {
    entered = Replacement {
      price: charge.price,
      replaced: time_of(charge.replaced),
      buyer_id: @user_ids[Int(charge.buyer)],
      model: charge.new_piece.make,
    }

    for gear in Gear.all {
      asking = Server.replacements.suggestion(@spot_ids[Int(gear)], charge.id)
      is_back = gear == charge.gear and @pieces[Int(gear)].serial == charge.piece.serial
      expect attempt(() => @clients[Int(Name.keeper)].send(asking))
        == if is_back { some(copy entered) } else { none }
    }
  }
}

fn Model.check_balances(self, viewer: Name) {
  shown = @clients[Int(viewer)].send(Server.balances.everyone())
  names = by_invitation.filter(name => @has_taken_part(name))
  expect shown.map(it => copy it.drummer.id) == names.map(name => copy @user_ids[Int(name)])
  for i, name in names {
    expect shown[i].amount.units == @balance(name)
    expect shown[i].items.map(item => (copy item.id, item.amount.units)) == @items(name)
  }

  expect @clients[Int(viewer)].send(Server.balances.mine()).units == @balance(viewer)
}

fn Model.check_plan(self, viewer: Name) {
  shown = @clients[Int(viewer)].send(Server.plan.lines())
  expect shown.map(it => (copy it.payer.id, copy it.payee.id, it.amount.units, it.is_offered))
    == @plan().map(((payer, payee, cents)) => {
      may_record =
        (viewer == payer or may_confirm(viewer, payer, payee)) and not @is_waiting(payer, payee)
      (copy @user_ids[Int(payer)], copy @user_ids[Int(payee)], cents, may_record)
    })

  dues = dues_of(@clients[Int(viewer)]).map(due => copy due.payment)
  expect dues.map(it => (copy it.payer_id, copy it.payee_id, it.amount.units))
    == @lines_to_record().filter(_ => viewer is :keeper).map(((payer, payee, cents)) => {
      (copy @user_ids[Int(payer)], copy @user_ids[Int(payee)], cents)
    })
}

fn Model.check_payments(self, viewer: Name) {
  shown = @clients[Int(viewer)].send(Server.payments.list(Query { page_size: 100 }))
  expect shown.total == @payments.size
  for i, row in shown.rows {
    payment = @payments[@payments.size - 1 - i]
    expect (row.payer.id, row.payee.id, row.amount.units)
      == (@user_ids[Int(payment.payer)], @user_ids[Int(payment.payee)], payment.cents)
    later = row.steps.map(step => ", {step.kind.name} {step.taken_by}").join("")
    expect "recorded {row.recorded_by}{later}".lower_ascii()
      == payment.steps.map(((word, by)) => "{word} {by.name}").join(", ")
  }

  expect @clients[Int(viewer)].send(Server.payments.waiting()).map(row => copy row.id)
    == @payments.reversed().filter(it => it.latest() == "recorded").map(it => copy it.id)
}

fn Model.follow(edit self, steps: [Step]) {
  for i, step in steps {
    @take_step(step)
    viewer = Name.all[i % Name.all.size]
    @check_kit(viewer)
    @check_charges(viewer)
    @check_redos()
    @check_balances(viewer)
    @check_plan(viewer)
    @check_payments(viewer)
  }
}

// The steps in `before_snare` are taken while the kit only has the crash.
fn new_model(before_snare: [Step] = []) -> Model {
  clients =
    Name.all.map(name => if name is :keeper { signed_in("admin") } else { joined(name.name) })
  var model = Model {
    user_ids: clients.map(client => id_of(client)),
    clients,
    spot_ids: [add_piece("Crash", 99.99)],
  }

  for step in before_snare { model.take_step(step) }
  model.spot_ids.push(add_piece("Snare head", 99.99))
  model
}

fn compare(steps: [Step], before_snare: [Step] = []) {
  play(() => {
    var model = new_model(before_snare)
    model.follow(steps)
  })
}

test "charges, forecasts, balances and frozen sessions match the model" (steps: List<Step>)
    with scenarios {
  set_time_limit(5m)
  compare(steps)
}

fn on_the_kit(start: Slot, count: SlotCount) -> Playing {
  Playing { start, count, has_own_crash: false, has_own_snare: false }
}

// What had happened in the room that the earlier release saved.
fn model_of(room: OwingRoom) -> Model {
  clients: List<TestClient> = [room.ann, room.bo, room.cy, room.keeper]
  var model = Model {
    user_ids: clients.map(client => id_of(client)),
    clients,
    spot_ids: room.ann.send(Server.kit.overview()).pieces.map(piece => copy piece.id),
  }

  logged = room.ann.send(Server.history.list(Query { sort: "when" })).rows
  played: List<(Name, Playing)> = [
    (:bo, on_the_kit(-1, 3)), (:ann, on_the_kit(1, 2)), (:keeper, on_the_kit(2, 5)),
  ]
  for i, (name, playing) in played {
    model.sessions.push(Played { id: logged[i].id, name, playing, missing: [] })
  }

  model.add_charge(room.crash_charge, :crash, 3, :odd, :ann, none)
  model.charges[0].paid_by = [:keeper]
  model.charges[0].markings = [(:keeper, true, :ann)]
  model.add_charge(room.snare_charge, :snare, 4, :round, :ann, none)
  model.charges[1].paid_by = [:bo]
  model.charges[1].markings = [
    (:bo, true, :keeper), (:keeper, true, :ann), (:bo, false, :ann), (:keeper, false, :ann),
    (:bo, true, :ann),
  ]
  model
}

// Few generated histories get as far as a debt, and none can mark a share as paid, so these begin
// with several of each.
test "so do those of a room where money is already owed" (steps: List<Step>) with scenarios {
  set_time_limit(5m)
  opening: List<Step> = [
    :log(:cy, on_the_kit(2, 3)),
    :replace(:crash, 6, :tiny, :bo),
    :log(:bo, on_the_kit(8, 2)),
  ]
  play_owing_room(room => {
    var model = model_of(room)
    model.follow(opening + steps)
  })
}

// These begin with a payment at each stage.
test "so do those of a room where payments are being made" (steps: List<Step>) with scenarios {
  set_time_limit(5m)
  opening: List<Step> = [
    :log(:bo, on_the_kit(-1, 3)),
    :log(:ann, on_the_kit(1, 2)),
    :log(:cy, on_the_kit(2, 5)),
    :replace(:crash, 3, :odd, :keeper),
    :replace(:snare, 4, :round, :bo),
    :pay(:cy, :bo, :round, :cy),
    :decide(0, :withdrawn, :cy),
    :pay(:cy, :bo, :odd, :bo),
    :decide(0, :reversed, :keeper),
    :pay(:ann, :keeper, :round, :keeper),
    :pay(:keeper, :cy, :tiny, :keeper),
    :pay(:bo, :ann, :huge, :bo),
  ]
  compare(opening + steps)
}

// Here the keeper is shown a plan with a line that they pay, one that counts at once and one that's
// too large. They agree to it after the steps, and then twice to the plan as it is by then.
test "so do those of a room where the whole plan is being recorded" (steps: List<Step>)
    with scenarios {
  set_time_limit(5m)
  opening: List<Step> = [
    :log(:keeper, on_the_kit(0, 1)),
    :log(:ann, on_the_kit(1, 2)),
    :log(:bo, on_the_kit(2, 1)),
    :replace(:crash, 3, :odd, :ann),
    :log(:cy, on_the_kit(4, 2)),
    :replace(:snare, 6, :round, :bo),
    :pay(:bo, :cy, :huge, :cy),
    :pay(:bo, :cy, :odd, :cy),
    :open_question,
  ]
  compare(opening + steps + [:agree(none), :open_question, :agree(none), :agree(none)])
}

// Here a form is opened on Ann's line to Bo. After the steps it's sent both ways round, before
// and after a payment for that line, and then to someone else.
test "so do those of a room where a line's form is left open" (steps: List<Step>) with scenarios {
  set_time_limit(5m)
  opening: List<Step> = [
    :log(:ann, on_the_kit(0, 2)),
    :log(:bo, on_the_kit(2, 1)),
    :log(:cy, on_the_kit(3, 1)),
    :replace(:crash, 4, :odd, :bo),
    :pay(:ann, :bo, :tiny, :bo),
    :open_line(1),
  ]
  closing: List<Step> = [
    :send_line(:bo, :ann, :tiny, :keeper),
    :send_line(none, none, :tiny, :keeper),
    :decide(0, :reversed, :keeper),
    :send_line(none, none, :tiny, :bo),
    :send_line(:bo, :ann, :tiny, :keeper),
    :send_line(none, :cy, :tiny, :keeper),
  ]
  compare(opening + steps + closing)
}

// Few get as far as a correction either. Here two charges are canceled to mend the first one's
// dates, and the second is still to be recorded again.
test "so do those of a room where charges are being corrected" (steps: List<Step>) with scenarios {
  set_time_limit(5m)
  opening: List<Step> = [
    :log(:ann, on_the_kit(1, 5)),
    :replace(:crash, 4, :odd, :ann),
    :replace(:crash, 8, :round, :keeper),
    :cancel(0),
    :cancel(1),
    :describe(:crash, :odd, 2),
    :redo(1, 3, :odd),
  ]
  compare(opening + steps)
}

// Each is a step that changes which piece is on the kit. `gap` is how long the old one lasted, and
// there are so few that different pieces often have the same dates.
type Swap = buy(gap: Gap) | redo(which: u8, gap: Gap) | cancel_latest
type Gap = Int where 1 <= it <= 2

fn Model.step_for(self, swap: Swap) -> Step? {
  installed = @pieces[Int(Gear.crash)].installed
  match swap {
    :buy(gap) => :replace(:crash, try Slot.of(installed + gap), :round, :keeper)
    :redo(which, gap) => :redo(which, try Slot.of(installed + gap), :odd)
    :cancel_latest =>
      :cancel(try u8.of(try @charges.reversed().find_where(it => not it.is_canceled)))
  }
}

// Here three crashes in a row have come off and been put back, and one of them is replaced anew.
test "so do those of a room where pieces keep coming and going" (swaps: List<Swap>) with scenarios {
  set_time_limit(5m)
  opening: List<Swap> = [
    :buy(1), :buy(1), :buy(1), :cancel_latest, :cancel_latest, :cancel_latest, :redo(2, 1), :buy(1),
  ]
  play(() => {
    var model = new_model()
    model.follow([:log(:ann, on_the_kit(0, 5))])
    for swap in opening + swaps {
      if model.step_for(swap) is some(step) { model.follow([step]) }
    }
  })
}

// Here the snare head is dated back, over some sessions that are frozen and some that aren't.
test "so do those of a room where a piece was added late" (steps: List<Step>) with scenarios {
  set_time_limit(5m)
  before_snare: List<Step> = [
    :log(:ann, on_the_kit(-1, 3)),
    :log(:bo, on_the_kit(1, 4)),
    :log(:ann, on_the_kit(6, 2)),
    :log(:cy, on_the_kit(7, 3)),
    :replace(:crash, 4, :odd, :ann),
  ]
  opening: List<Step> = [:mark_own(1, :snare, none, true), :mark_all_own(:snare, :bo, true)]
  compare(opening + steps, before_snare: before_snare)
}

// Here three crashes in a row are reported, and both charges are canceled and recorded again.
test "so do those of a room where reports have been restored" (steps: List<Step>) with scenarios {
  set_time_limit(5m)
  opening: List<Step> = [
    :log(:ann, on_the_kit(1, 5)),
    :report(:crash, :ann),
    :replace(:crash, 4, :odd, :ann),
    :report(:crash, :bo),
    :replace(:crash, 8, :round, :keeper),
    :report(:crash, :cy),
    :cancel(0),
    :cancel(1),
    :redo(0, 8, :round),
    :redo(1, 3, :odd),
    :redo(1, 8, :tiny),
  ]
  compare(opening + steps)
}
