// Takes each step on the server and in the model, which says whether it has to be refused.
import calls { Edit, Seen }
import server/scenarios { TestClient, kill, start }
import ../../share/plan_lines { Due, LineStamp, dues_in }
import ../cancellations
import ../helpers { february, id_of, reporting }
import ../kit { Details }
import ../marks
import ../paid_shares
import ../payments { NewPayment }
import ../plan
import ../replacements { Replacement }
import ../reports { Break }
import ../rows { StepKind }
import ../sessions { Entry }
import ../upkeep
import ../whole_plan
import ./comparisons { check_changes, check_everything, check_stakes }
import ./model {
  Charged, Cost, Gear, LineForm, Model, Name, OnKit, Played, Playing, Question, Slot, may_confirm,
}

// `which` picks one of the sessions, charges or payments, and `by` is who tries it. If that's none,
// it's the session's drummer, or the keeper who agrees to the whole plan. A line's form keeps its
// own payer or payee where that's none.
pub type Step =
  | log(name: Name, playing: Playing)
  | correct(which: u8, playing: Playing)
  | delete(which: u8)
  | mark_own(which: u8, gear: Gear, by: Name?, is_marked: Bool)
  | mark_all_own(gear: Gear, by: Name, is_marked: Bool)
  | report(gear: Gear, by: Name)
  | withdraw_report(gear: Gear)
  | describe(gear: Gear, cost: Cost, installed: Slot?)
  | replace(gear: Gear, at: Slot, cost: Cost, buyer: Name)
  | cancel(which: u8)
  | redo(which: u8, at: Slot, cost: Cost)
  | mark_unpaid(which: u8, debtor: Name, by: Name)
  | pay(payer: Name, payee: Name, cost: Cost, by: Name)
  | open_line(which: u8)
  | send_line(payer: Name?, payee: Name?, cost: Cost, by: Name)
  | decide(which: u8, kind: StepKind, by: Name)
  | open_question
  | agree(by: Name?)
  | restart

// A server, and the model that it's held to. `clients` and `user_ids` go by Name, and `spot_ids` by
// Gear. `shown_dues` and `opened_line` are what a page would keep for the model's `question` and
// `line_form`.
pub data Trial {
  clients: List<TestClient>,
  user_ids: List<Text>,
  spot_ids: List<Text>,
  shown_dues: List<Due> = [],
  opened_line: LineStamp? = none,
  model: Model = Model {},
}

pub fn Trial.new(clients: List<TestClient>, spot_ids: List<Text>) -> Trial {
  Trial { user_ids: clients.map(client => id_of(client)), clients, spot_ids }
}

pub fn Trial.client(self, name: Name) -> TestClient { copy @clients[Int(name)] }

pub fn Trial.user_id(self, name: Name) -> Text { copy @user_ids[Int(name)] }

pub fn Trial.spot_id(self, gear: Gear) -> Text { copy @spot_ids[Int(gear)] }

// After each step, the next person in turn looks at everything.
pub fn Trial.follow(edit self, steps: [Step]) {
  for i, step in steps {
    @take_step(step)
    check_everything(self, Name.all[i % Name.all.size])
  }
}

pub fn Trial.take_step(edit self, step: Step) {
  match step {
    :log(name, playing) => @log(name, playing)
    :correct(which, playing) => @correct(which, playing)
    :delete(which) => @delete(which)
    :mark_own(which, gear, by, is_marked) => @mark_own(which, gear, by, is_marked)
    :mark_all_own(gear, by, is_marked) => @mark_all_own(gear, by, is_marked)
    :report(gear, by) => @report(gear, by)
    :withdraw_report(gear) => @withdraw_report(gear)
    :describe(gear, cost, installed) => @describe(gear, cost, installed)
    :replace(gear, at, cost, buyer) => @replace(gear, at, cost, buyer, none)
    :cancel(which) => @cancel(which)
    :redo(which, at, cost) => @redo(which, at, cost)
    :mark_unpaid(which, debtor, by) => @mark_unpaid(which, debtor, by)
    :pay(payer, payee, cost, by) => @pay(payer, payee, cost, by, none)
    :open_line(which) => @open_line(which)
    :send_line(payer, payee, cost, by) => @send_line(payer, payee, cost, by)
    :decide(which, kind, by) => @decide(which, kind, by)
    :open_question => @open_question()
    :agree(by) => @agree(by else :keeper)
    :restart => {
      kill()
      start([])
    }
  }
}

pub fn time_of(slot: Int) -> Moment { february(1, 12) + 30m * slot }

// Returns none if the call is refused. A change that only `State.rules` stops isn't a refusal.
pub fn attempt<T>(call: fn() -> T fails calls.CallError) -> T? {
  some(call() catch e {
    expect e.kind is :invalid | :forbidden
    return none
  })
}

// This counts back from the newest.
fn pick(which: u8, size: Int) -> Int? {
  if size == 0 { none } else { size - 1 - Int(which) % size }
}

// ## Sessions

fn Trial.entry(self, playing: Playing) -> Entry {
  Entry {
    finished: time_of(playing.start + playing.count),
    minutes: 30 * playing.count,
    swapped: Gear.all.filter(gear => playing.has_own(gear)).map(gear => @spot_id(gear)),
  }
}

fn Trial.log(edit self, name: Name, playing: Playing) {
  logged = attempt(() => @client(name).send(Server.sessions.log(@entry(playing))))
  expect (logged is none) == @model.clashes(name, playing)
  missing = Gear.all.filter(gear => Int(gear) >= @spot_ids.size)
  if logged is some(it) {
    @model.sessions.push(Played { id: it.id, name, playing, missing })
  }
}

fn Trial.correct(edit self, which: u8, playing: Playing) {
  at = pick(which, @model.sessions.size) else return
  played = copy @model.sessions[at]
  updating = Server.sessions.update(played.id, Edit.of(@entry(played.playing), @entry(playing)))
  saved = attempt(() => @client(played.name).send(updating))
  expect (saved is none)
    == (@model.is_frozen(played.id) or @model.clashes(played.name, playing, played.id))
  if saved is not none { @model.change(at, Played { ..played, playing }) }
}

fn Trial.delete(edit self, which: u8) {
  at = pick(which, @model.sessions.size) else return
  Played { id, name, playing, .. } = copy @model.sessions[at]
  done = attempt(() => @client(name).send(Server.sessions.delete(id, Seen.of(@entry(playing)))))
  expect (done is none) == @model.is_frozen(id)
  if done is not none { @model.change(at, none) }
}

fn Trial.mark_own(edit self, which: u8, gear: Gear, by: Name?, is_marked: Bool) {
  at = pick(which, @model.sessions.size) else return
  Played { id, name, missing, .. } = copy @model.sessions[at]
  marker = by else name
  done = attempt(() => @client(marker).send(Server.marks.set(@spot_id(gear), id, is_marked)))
  expect (done is not none)
    == (marker == name and missing.has(gear) and @model.latest_charge(gear) is none)
  if done is not none { @model.set_mark(at, gear, is_marked) }
}

fn Trial.mark_all_own(edit self, gear: Gear, by: Name, is_marked: Bool) {
  done = attempt(() => @client(by).send(Server.marks.set_all(@spot_id(gear), is_marked)))
  expect (done is not none) == (@model.latest_charge(gear) is none)
  if done is none { return }
  for at in 0..@model.sessions.size {
    if @model.sessions[at].name == by and @model.sessions[at].missing.has(gear) {
      @model.set_mark(at, gear, is_marked)
    }
  }
}

// ## The kit

pub fn Trial.shown_report(self, gear: Gear) -> Break? {
  @client(:keeper).send(Server.kit.piece(@spot_id(gear))).broken
}

fn Trial.report(edit self, gear: Gear, by: Name) {
  done = attempt(() => @client(by).send(reporting(@spot_id(gear), by.name)))
  expect (done is not none) == (@model.pieces[Int(gear)].report is none)
  if done is not none { @model.pieces[Int(gear)].report = @shown_report(gear) }
}

fn Trial.withdraw_report(edit self, gear: Gear) {
  report = @model.pieces[Int(gear)].report.take() else return
  @client(:keeper).send(Server.reports.withdraw(@spot_id(gear), Seen.of(report.reported)))
}

fn Trial.describe(edit self, gear: Gear, cost: Cost, new_date: Slot?) {
  (keeper, piece) = (@client(:keeper), copy @model.pieces[Int(gear)])
  installed: Int = if new_date is some(slot) { slot } else { piece.installed }
  seen = keeper.send(Server.kit.piece(@spot_id(gear))).details
  entered = Details { ..seen, model: cost.make, price: cost.price, installed: time_of(installed) }
  saved = attempt(() => keeper.send(Server.upkeep.update(@spot_id(gear), Edit.of(seen, entered))))
  expect (saved is none)
    == (installed != piece.installed and @model.latest_charge(gear) is not none)
  if saved is none { return }
  @model.pieces[Int(gear)] = OnKit { ..piece, installed, price: cost.price, make: cost.make }
}

// ## Charges

fn Trial.replace(edit self, gear: Gear, at: Slot, cost: Cost, buyer: Name, redo: Charged?) {
  (keeper, spot_id, piece) = (@client(:keeper), @spot_id(gear), copy @model.pieces[Int(gear)])
  stakes = keeper.send(Server.replacements.preview(spot_id, time_of(at), cost.price))
  check_stakes(self, stakes, @model.divide(gear, at, cost.price))
  net_changes = keeper.send(Server.replacements.net_changes(spot_id, time_of(at)))
  check_changes(self, net_changes, @model.changes, gear, piece.installed, at)

  shown = keeper.send(Server.kit.piece(spot_id))
  recording = Server.replacements.record(
    spot_id,
    shown.piece_id,
    Seen.of(shown.details),
    Seen.of(stakes),
    redo.map(it => copy it.id),
    Replacement {
      price: cost.price,
      replaced: time_of(at),
      buyer_id: @user_id(buyer),
      model: cost.make,
    },
  )
  made = attempt(() => keeper.send(recording))
  may_buy = buyer is :keeper
    or @model.sessions.any(it => it.name == buyer)
    or @model.charges.any(it => it.buyer == buyer)
  may_redo = redo is none or redo?.piece.serial == piece.serial
  expect (made is not none) == (at > piece.installed and may_buy and may_redo)
  if made is some(id) { @model.add_charge(id, gear, at, cost, buyer, redo) }
}

fn Trial.cancel(edit self, which: u8) {
  at = pick(which, @model.charges.size) else return
  Charged { id, gear, piece, paid_by, .. } = copy @model.charges[at]
  done = attempt(() => @client(:keeper).send(Server.cancellations.cancel(id)))
  expect (done is not none) == (@model.latest_charge(gear) == id and paid_by.is_empty())
  if done is none { return }
  @model.charges[at].is_canceled = true
  @model.charges[at].new_piece = @model.pieces[Int(gear)]
  @model.pieces[Int(gear)] = piece
}

fn Trial.redo(edit self, which: u8, at: Slot, cost: Cost) {
  charge = copy @model.charges[pick(which, @model.charges.size) else return]
  @replace(charge.gear, at, cost, charge.buyer, charge)
}

fn Trial.mark_unpaid(edit self, which: u8, debtor: Name, by: Name) {
  at = pick(which, @model.charges.size) else return
  charge = copy @model.charges[at]
  done =
    attempt(() => @client(by).send(Server.paid_shares.mark_unpaid(charge.id, @user_id(debtor))))
  may_mark = by != debtor and (by == charge.buyer or by is :keeper)
  expect (done is not none) == (may_mark and charge.owed_by(debtor) > 0)
  if done is none { return }
  if charge.paid_by.has(debtor) { @model.charges[at].markings.push((debtor, false, by)) }
  @model.charges[at].paid_by.retain(name => name != debtor)
}

// ## Payments

fn Trial.pay(edit self, payer: Name, payee: Name, cost: Cost, by: Name, form: LineForm?) {
  entered = NewPayment { payer_id: @user_id(payer), payee_id: @user_id(payee), amount: cost.price }
  line = if form is none { none } else { copy @opened_line }
  made = attempt(() => @client(by).send(Server.payments.record(entered, line: line)))
  expect (made is not none)
    == (payer != payee
      and (by == payer or may_confirm(by, payer, payee))
      and @model.has_taken_part(payer)
      and @model.has_taken_part(payee)
      and not @model.is_waiting(payer, payee)
      and not (form is some(it) and @model.is_stopped(it, payer, payee)))
  if made is some(id) { @model.add_payment(id, payer, payee, cost.price.units, by) }
}

fn Trial.open_line(edit self, which: u8) {
  at = pick(which, @model.plan().size) else return
  ((payer, payee, _), line) = (@model.plan()[at], @client(:keeper).send(Server.plan.lines())[at])
  @opened_line = line.stamp
  @model.line_form = LineForm { payer, payee, payment_count: @model.payments.size }
}

fn Trial.send_line(edit self, payer: Name?, payee: Name?, cost: Cost, by: Name) {
  form = @model.line_form else return
  @pay(payer else form.payer, payee else form.payee, cost, by, form)
}

fn Trial.decide(edit self, which: u8, kind: StepKind, by: Name) {
  at = pick(which, @model.payments.size) else return
  payment = copy @model.payments[at]
  done = attempt(() => @client(by).send(Server.payments.take_step(payment.id, kind)))
  is_theirs = if kind is :withdrawn {
    by == payment.payer
  } else {
    may_confirm(by, payment.payer, payment.payee)
  }

  is_next = payment.latest() == if kind is :reversed { "confirmed" } else { "recorded" }
  expect (done is not none) == (is_theirs and (is_next or payment.latest() == kind.name))
  if is_theirs and is_next { @model.payments[at].steps.push((kind.name, by)) }
}

fn Trial.open_question(edit self) {
  @shown_dues = dues_in(@client(:keeper).send(Server.plan.lines()))
  @model.question = Question {
    lines: @model.lines_to_record(),
    payment_count: @model.payments.size,
  }
}

// The question stays open, so that it can be agreed to again.
fn Trial.agree(edit self, by: Name) {
  lines = copy @model.question.lines
  made = attempt(() => @client(by).send(Server.whole_plan.record(Seen.of(@shown_dues))))
  expect (made is not none)
    == (by is :keeper and not lines.is_empty() and not @model.has_question_changed())
  ids = made else return
  expect ids.size == lines.size
  for i, (payer, payee, cents) in lines { @model.add_payment(ids[i], payer, payee, cents, by) }
  expect @model.lines_to_record().is_empty()
}
